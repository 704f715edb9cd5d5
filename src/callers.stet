// Who is calling. A handler takes one of these callers first, which says what roles may use it.
import error
import keys
import server/auth
import server/db { Tx }
import server/http { SignedIn }
import server/rate
import server/verbs { NoDatabase }
import ./access { Role }

// ## Signing in

// The first migration adds this account.
pub const admin_id = 1

// An account, and the stored token that it signed in with. ADMIN_TOKEN isn't stored.
pub type Login { pub readonly account_id: Int, pub readonly token_hash: [u8; 32]? }

// The admin's token is a setting. Every other is stored, as its hash.
pub fn sign_in(request: http.SignInRequest, admin_token: keys.Key) -> auth.SignIn<Login> {
  proof = auth.verify_key("ADMIN_TOKEN", request.bearer(), admin_token) catch e {
    return auth.key_unavailable(e)
  }

  if proof is not none {
    return auth.by_proof_lookup_with_id(
      proof,
      _ => :found(Login { account_id: admin_id, token_hash: none }, Int(Role.admin)),
      login => "{login.account_id}",
    )
  }

  auth.by_hash_with_id(
    request.bearer(),
    hash => {
      (account_id, role) = access.token_owner(hash) else return :unknown
      :found(Login { account_id, token_hash: hash }, Int(role))
    },
    login => "{login.account_id}",
  )
}

// ## Letting a write in

// Fails with 403 if the caller's role isn't one of `allowed`, and with 401 if their token has ended
// since they signed in. It may still end later, until the write holds it (locks.stet).
fn admit_to_write(caller: SignedIn<Login>, edit tx: Tx, allowed: [Role]) -> Login {
  if not allowed.any(role => Int(role) == caller.role) { fail error.forbidden() }
  if caller.id.token_hash is some(hash) {
    _ = tx.one<Int>("select id from {access.account_with_token(hash)}") else fail token_ended()
  }

  caller.id
}

pub fn token_ended() -> error.Error { error.new(401, code: "token_ended") }

// Any write can store an idempotency key for a day, so callers outside the agency's office have a
// limit. The burst lets a captain change the whole crew of the largest ship.
const crew_writes = rate.Rate { name: "crew_writes", n: 1000, per: 1h, burst: 5000 }

fn limit_crew_writes(caller: SignedIn<Login>) {
  if Role.all[caller.role] is :seafarer | :captain {
    rate.enforce(crew_writes, "{caller.id.account_id}")
  }
}

// ## The kinds of caller

fn refused_roles(allowed: [Role]) -> List<Str> {
  Role.all.filter(role => not allowed.has(role)).map(role => role.name)
}

pub check Admin { pub id: Int, pub login: Login }

pub Admin is verbs.Caller<Login> {
  checks = refused_roles([:admin])
  fn admit(take by: SignedIn<Login>, _given: (), edit tx: Tx) -> Admin {
    Admin { id: by.id.account_id, login: admit_to_write(by, edit tx, [:admin]) }
  }
}

pub check PayDesk { pub id: Int, pub login: Login }

pub PayDesk is verbs.Caller<Login> {
  checks = refused_roles([:pay_desk])
  fn admit(take by: SignedIn<Login>, _given: (), edit tx: Tx) -> PayDesk {
    PayDesk { id: by.id.account_id, login: admit_to_write(by, edit tx, [:pay_desk]) }
  }
}

pub check Seafarer { pub id: Int, pub login: Login }

pub Seafarer is verbs.Caller<Login> {
  checks = refused_roles([:seafarer])
  fn enter(by: SignedIn<Login>, _request: http.Request) { limit_crew_writes(by) }
  fn admit(take by: SignedIn<Login>, _given: (), edit tx: Tx) -> Seafarer {
    Seafarer { id: by.id.account_id, login: admit_to_write(by, edit tx, [:seafarer]) }
  }
}

// A captain, or someone at the pay desk.
pub check Officer { pub id: Int, pub login: Login, pub is_captain: Bool }

pub Officer is verbs.Caller<Login> {
  checks = refused_roles([:captain, :pay_desk])
  fn enter(by: SignedIn<Login>, _request: http.Request) { limit_crew_writes(by) }
  fn admit(take by: SignedIn<Login>, _given: (), edit tx: Tx) -> Officer {
    Officer {
      id: by.id.account_id,
      login: admit_to_write(by, edit tx, [:captain, :pay_desk]),
      is_captain: by.role == Int(Role.captain),
    }
  }
}

pub fn PayDesk.as_officer(self) -> Officer { Officer { id: @id, login: @login, is_captain: false } }

// A seafarer, or someone at the pay desk.
pub check Resender { pub id: Int, pub login: Login, pub is_seafarer: Bool }

pub Resender is verbs.Caller<Login> {
  checks = refused_roles([:seafarer, :pay_desk])
  fn enter(by: SignedIn<Login>, _request: http.Request) { limit_crew_writes(by) }
  fn admit(take by: SignedIn<Login>, _given: (), edit tx: Tx) -> Resender {
    Resender {
      id: by.id.account_id,
      login: admit_to_write(by, edit tx, [:seafarer, :pay_desk]),
      is_seafarer: by.role == Int(Role.seafarer),
    }
  }
}

// Anyone who's signed in, on a route that only reads. Each `visible_` function says what their role
// may see of a table.
pub check Viewer { pub id: Int, pub role: Role }

pub Viewer is verbs.Caller<Login> {
  checks = []
  may_write = false
  fn admit(take by: SignedIn<Login>, _given: (), edit _tx: NoDatabase) -> Viewer {
    Viewer { id: by.id.account_id, role: Role.all[by.role] }
  }
}

pub fn PayDesk.as_viewer(self) -> Viewer { Viewer { id: @id, role: :pay_desk } }
