// Coordinators add agents and hand out their tokens. Only ADMIN_TOKEN does that for a coordinator.
import error
import json { Json }
import sql { Row }
import server/auth
import server/db { Page, Tx }
import server/http { Created }
import server/row
import server/verbs { Verbs }
import ../access { Accounts, Coordinator, Login, Role }
import ../core/network { CityCode }
import ../store/places
import ./common { Added, Name, Paging }

pub fn add_routes(edit router: http.Router<Login>) {
  router.query("GET /accounts", list_accounts)
  router.change("POST /accounts", add_account)

  // A token is never stored, so a retry can't be sent the same one. It gets a new one.
  router.change("POST /accounts/:id/token", replace_token, key: :ignored)
  router.change("DELETE /accounts/:id/token", revoke_token)
}

data Account is Json, Row { id: Int, name: Text, role: Role, city: CityCode? }

fn list_accounts(coordinator: Coordinator, edit tx: Tx, paging: Paging) -> Page<Account> {
  tx.page<Account>(access.accounts(coordinator), "id", paging.page())
}

data NewAccount is Json { name: Name, role: Role, city: CityCode? }

fn add_account(coordinator: Coordinator, edit tx: Tx, new: NewAccount) -> Created<Added> {
  managed = access.accounts_to_manage(coordinator, new.role)
  if (new.role is :agent) != (new.city is not none) {
    fail error.bad_request("an agent has a city, and a coordinator has none")
  }

  if new.city is some(code) { _ = places.named_city(edit tx, "city", code) }
  Created(row.required(tx.execute_one<Added>("""
    insert into {managed} (name, role, city)
    values ({new.name}, {new.role}, {new.city}) returning id
    """)))
}

// The account's last token stops working.
fn replace_token(coordinator: Coordinator, edit tx: Tx, id: Int) -> http.Response {
  managed = managed_with(coordinator, edit tx, id)
  token = auth.new_token()
  tx.must_change("update {managed} set token_hash = {token.hash} where id = {id}")
  http.json_with_token(201, "token", token)
}

fn revoke_token(coordinator: Coordinator, edit tx: Tx, id: Int) {
  managed = managed_with(coordinator, edit tx, id)
  tx.must_change("update {managed} set token_hash = null where id = {id}")
}

// The accounts that have the same role as this one, if the coordinator may manage them.
fn managed_with(
  coordinator: Coordinator,
  edit tx: Tx,
  id: Int,
) -> sql.Writable<Accounts, sql.Everyone> {
  account = error.found(tx.find<Account>(access.accounts(coordinator), id))
  access.accounts_to_manage(coordinator, account.role)
}
