// Who is calling, and what they may do.
import error
import json { Json }
import keys
import sql { Row }
import server/auth
import server/db { Tx }
import server/http { SignedIn, Staff }
import server/row
import server/tables
import server/verbs
import ./core/network { CityCode }

// In order of rank, since the library knows a role by its number. It calls a coordinator `Staff`.
pub type Role = agent | coordinator
pub Role is Json
pub Role is Row

// The migrations add this account, which is the first coordinator.
const admin_id: Str = "1"

data TokenOwner is Row { id: Int, role: Role }

// The admin's token is a setting. Every other is stored, as its hash.
pub fn sign_in(request: http.SignInRequest, admin_token: keys.Key) -> auth.SignIn<Text> {
  proof = auth.verify_key("ADMIN_TOKEN", request.bearer(), admin_token) catch e {
    return auth.key_unavailable(e)
  }

  if proof is not none {
    return auth.by_proof_lookup(proof, _ => :found(copy admin_id, Int(Role.coordinator)))
  }

  auth.by_hash(request.bearer(), hash => {
    owner = Accounts.whole().find_by_token<TokenOwner>("token_hash", hash) else return :unknown
    :found("{owner.id}", Int(owner.role))
  })
}

pub type Accounts {}

Accounts is tables.OfMember {
  name = "account"
  member_column = "id"
}

pub fn accounts(staff: Staff<Text>) -> sql.Writable<Accounts, sql.Everyone> {
  Accounts.whole().for_staff(staff)
}

// Someone who records what happens to crates. A coordinator has no city, and works in all of them.
pub check Worker { pub readonly id: Int, city: CityCode? }

data Posting is Row { id: Int, city: CityCode? }

pub Worker is verbs.Caller<Text> {
  checks = ["worker"]
  fn admit(take by: SignedIn<Text>, _given: (), edit tx: Tx) -> Worker {
    posting = row.required(tx.one<Posting>("select id, city from {Accounts.readable(by.owner())}"))
    Worker { id: posting.id, city: posting.city }
  }
}

// `city` is none for a crate that's between cities, which is no agent's.
pub fn Worker.check_works_in(self, city: CityCode?) {
  claim succeeds == (@city is none or @city == city)

  if @city is some(own) and city != some(own) {
    fail error.forbidden("an agent only records what happens in their own city")
  }
}

// Everyone works for one company, so the other tables' rows have no owner.
pub const plain_tables = tables.plain(["city", "lane", "journey", "crate", "crate_event", "leg"])
