// Who is calling, and what they may do.
import json { Json }
import keys
import sql { Row }
import server/auth
import server/http { Staff }
import server/tables

// In order of rank, since the library knows a role by its number. It calls a coordinator `Staff`.
pub type Role = agent | coordinator
pub Role is Json
pub Role is Row

// The migrations add this account, which is the first coordinator.
const admin_id: Str = "1"

data TokenOwner is Row { id: Int, role: Role }

// The admin's token is a setting. Every other is stored, as its hash.
pub fn sign_in(request: http.SignInRequest, admin_token: keys.Key) -> auth.SignIn<Text> {
  proof = auth.verify_key("ADMIN_TOKEN", request.bearer(), admin_token) catch e {
    return auth.key_unavailable(e)
  }

  if proof is not none {
    return auth.by_proof_lookup(proof, _ => :found(copy admin_id, Int(Role.coordinator)))
  }

  auth.by_hash(request.bearer(), hash => {
    owner = Accounts.whole().find_by_token<TokenOwner>("token_hash", hash) else return :unknown
    :found("{owner.id}", Int(owner.role))
  })
}

pub type Accounts {}

Accounts is tables.OfMember {
  name = "account"
  member_column = "id"
}

pub fn accounts(staff: Staff<Text>) -> sql.Writable<Accounts, sql.Everyone> {
  Accounts.whole().for_staff(staff)
}

// Everyone works for one company, so the other tables' rows have no owner.
pub const plain_tables = tables.plain(["city", "lane", "journey"])
