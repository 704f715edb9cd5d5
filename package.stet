stet 55 sha384:26ddffcae810c9e652173bd82c143449b901fbec22662ef3d37be99e9c436ea6b13803723d2f2c6d0cbd96cded67af8a

// All that this program may access. If its code needs more, stet check says what to add.
limits src/main.stet
  may listen on ($HOST or 127.0.0.1):($PORT or 8080)
  may connect to $DATABASE_URL

  // One file says which rows a statement can reach. Plain SQL can reach any (stet doc POSTGRES).
  only src/access may use server/tables
  only src/callers may use src/access.token_owner
  only src/callers, src/locks may use src/access.account_with_token
  only src/books, src/locks may use src/access.books_row
  only src/locks may use src/access.bank_lock_row
  only src/service may use src/access.whole_service, src/adjustments.add_corrections
  only src/adjustments may use src/access.corrections_for
  only src/months may use src/access.payslips_to_store, src/books.Books.close_through
  only src/payments may use src/access.payments_to_add
  nobody may use db.unchecked

  // So that each route takes one of its callers, which check the role and hold a writer's token.
  only src/callers may use server/http.SignedIn.admit
