// Starts the real server for the tests in scenes/, beside a database of its own, on a simulated
// network and clock. Each scene begins on 2027-03-01, just after 09:00 UTC.
import sql
import server/db { Schema }
import server/test_db

pub fn with_server(scene: fn()) { with_rows([], scene) }

pub fn with_rows(inserts: [Sql], scene: fn()) {
  test_db.run(main, database.Migrations.steps, inserts: inserts, scene)
}

// Builds whose data has to go on working, and how many of the migrations each of them had.
pub table OlderBuild  | steps: Size {
  before_back_pay     | 18  // Corrections named no month, and the admin could have a stored token.
  before_restored_pay | 19  // Corrections had `for_month`, but payslips had no `restored`.
  before_payments     | 41  // The next step is create_payment.
}

// Starts the server on a database that an older build left, so that it runs the other migrations.
pub fn with_rows_of(build: OlderBuild, inserts: [Sql], scene: fn()) {
  test_db.run(main, database.Migrations.steps[..build.steps], inserts: inserts, scene)
}
