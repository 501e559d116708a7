// Who is calling, and what they may do.
import error
import json { Json }
import keys
import sql { Row }
import server/auth
import server/db { Tx }
import server/http { SignedIn, Staff }
import server/tables
import server/verbs
import ./core/network { CityCode }

// In order of rank, since the library knows a role by its number. It calls a coordinator `Staff`.
pub type Role = agent | coordinator
pub Role is Json
pub Role is Row

// The migrations add this account, which is the first coordinator.
const admin_id = 1

// Who sent a request, and with which stored token. The admin's is a setting, so it has no hash.
pub type Login { id: Int, token_hash: [u8; 32]? }

data TokenOwner is Row { id: Int, role: Role }

pub fn sign_in(request: http.SignInRequest, admin_token: keys.Key) -> auth.SignIn<Login> {
  proof = auth.verify_key("ADMIN_TOKEN", request.bearer(), admin_token) catch e {
    return auth.key_unavailable(e)
  }

  if proof is not none {
    admin = Login { id: admin_id, token_hash: none }
    return auth.by_proof_lookup_with_id(proof, _ => :found(admin, Int(Role.coordinator)), id_of)
  }

  auth.by_hash_with_id(request.bearer(), hash => {
    owner = Accounts.whole().find_by_token<TokenOwner>("token_hash", hash) else return :unknown
    :found(Login { id: owner.id, token_hash: hash }, Int(owner.role))
  }, id_of)
}

fn id_of(login: Login) -> Text { "{login.id}" }

pub type Accounts {}

Accounts is tables.OfMember {
  name = "account"
  member_column = "id"
}

data Posting is Row { id: Int, city: CityCode? }

// A token can be revoked after `sign_in`, while the request's body is still arriving. So each
// caller's is looked at again, in the handler's own transaction.
fn current_posting(edit tx: Tx, by: SignedIn<Login>) -> Posting {
  hash = by.id.token_hash
  tx.one<Posting>("""
    select id, city from {Accounts.readable(by.owner())} where {hash is none} or token_hash = {hash}
    """)
    else fail error.new(401, code: "token_revoked")
}

// A token that was issued for the admin account has its id too, but isn't ADMIN_TOKEN.
pub check Coordinator { pub readonly id: Int, has_admin_token: Bool, staff: Staff<Login> }

pub Coordinator is verbs.Caller<Login> {
  checks = ["coordinator"]
  fn admit(take by: Staff<Login>, _given: (), edit tx: Tx) -> Coordinator {
    caller = http.caller_of_staff(by)
    (id, has_admin_token) = (current_posting(edit tx, caller).id, caller.id.token_hash is none)
    Coordinator { id, has_admin_token, staff: by }
  }
}

pub fn accounts(coordinator: Coordinator) -> sql.Rows<Accounts> {
  Accounts.whole().for_staff(coordinator.staff).read_only()
}

// The only way to write to accounts. It reaches just those that have the role.
pub fn accounts_to_manage(
  coordinator: Coordinator,
  role: Role,
) -> sql.Writable<Accounts, sql.Everyone> {
  claim succeeds == (role is :agent or coordinator.has_admin_token)

  if role is :coordinator and not coordinator.has_admin_token {
    fail error.forbidden("only ADMIN_TOKEN manages coordinators")
  }

  Accounts.whole().for_staff(coordinator.staff).restrict_to("role = {role}")
}

// An agent or a coordinator. A coordinator has no city, and works in all of them.
pub check Worker { pub readonly id: Int, city: CityCode? }

pub Worker is verbs.Caller<Login> {
  checks = ["worker"]
  fn admit(take by: SignedIn<Login>, _given: (), edit tx: Tx) -> Worker {
    Posting { id, city } = current_posting(edit tx, by)
    Worker { id, city }
  }
}

// `city` is none for a crate that's between cities, which is no agent's.
pub fn Worker.check_works_in(self, city: CityCode?) {
  claim succeeds == (@city is none or @city == city)

  if @city is some(own) and city != some(own) {
    fail error.forbidden("an agent only records what happens in their own city")
  }
}

// Everyone works for one company, so the other tables' rows have no owner.
pub const plain_tables = tables.plain(["city", "lane", "journey", "crate", "crate_event", "leg"])
