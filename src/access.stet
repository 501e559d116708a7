// Who is calling, and what they may do.
import json { Json }
import keys
import sql { Row }
import server/auth
import server/http

// In order of rank, since the library knows a role by its number. It calls a coordinator `Staff`.
pub type Role = agent | coordinator
pub Role is Json
pub Role is Row

// The first coordinator.
const admin_id: Str = "1"

// The admin's token is a setting.
pub fn sign_in(request: http.SignInRequest, admin_token: keys.Key) -> auth.SignIn<Text> {
  proof = auth.verify_key("ADMIN_TOKEN", request.bearer(), admin_token) catch e {
    return auth.key_unavailable(e)
  }

  auth.by_proof_lookup(proof, _ => :found(copy admin_id, Int(Role.coordinator)))
}
