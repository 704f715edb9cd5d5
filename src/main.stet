// A crewing pay service, which divides seafarers' monthly wages among their relatives. Any number
// of copies can share the database.

import cores
import keys
import settings
import system
import server/config
import server/db { Db }
import server/http
import ./access
import ./accounts
import ./adjustments
import ./allotments
import ./bank_runs
import ./callers
import ./career
import ./contracts
import ./database
import ./months
import ./payments
import ./rates
import ./recipients
import ./returns
import ./service
import ./ships

// The database can't tell that a changed contract needs a correction. So only these functions may
// write one: those in service.stet settle each change, and the others add rows with no dates.
claim never uses access.contracts_to_confirm except [service.revise]
claim never uses access.promotions_to_confirm except [service.revise]
claim never uses access.promotions_to_manage except [contracts.add_promotion]

claim never uses access.contracts_to_manage except [
  service.remove_contract,
  contracts.add_contract,
  contracts.add_promotion,
]

// A payment, a debt or a correction that was also sent from elsewhere would be counted twice.
claim never uses payments.add except [months.store]
claim never uses adjustments.carry_over except [months.store]
claim never uses adjustments.add_corrections except [service.settle]
claim never uses service.settle except [service.revise, service.remove_contract]

fn add_routes(edit router: http.Router<callers.Login>) {
  accounts.add_routes(edit router)
  ships.add_routes(edit router)
  contracts.add_routes(edit router)
  service.add_routes(edit router)
  recipients.add_routes(edit router)
  allotments.add_routes(edit router)
  rates.add_routes(edit router)
  adjustments.add_routes(edit router)
  months.add_routes(edit router)
  payments.add_routes(edit router)
  bank_runs.add_routes(edit router)
  returns.add_routes(edit router)
  router.health("/healthz", () => true)
}

// HOSTS lists the names that the server answers to, and DATABASE_URL names the database.
fn main() {
  system.private_file_modes()  // so that this machine's other users can't read what it saves
  host = settings.host("HOST") else "127.0.0.1"
  port = settings.port("PORT") else 8080
  admin_token = Keys.get("ADMIN_TOKEN") else fail config.invalid("ADMIN_TOKEN", "it isn't set")
  if not keys.has_min_size(admin_token, 16) {
    fail config.invalid("ADMIN_TOKEN", "it's under 16 bytes, so it could be guessed")
  }

  http_config = http.Config { max_body: 65_536 }

  // Check the settings first, since a migration can't be undone.
  http_config.validate(host)

  // Writes take turns by `books.lock`. Under serializable isolation, small writes could keep
  // restarting a month's close, which reads nearly everything.
  var opened = db.open_from_settings(db.all_read_committed())
  opened.migrate<database.Migrations>()

  cores.each(config.core_count(port), _ => {
    with Db = opened {
      http.serve(
        host,
        port,
        http_config,
        request => callers.sign_in(request, admin_token),
        http.json_errors,
        add_routes,
      )
    }
  })
}
