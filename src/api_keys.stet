// Operators issue and revoke the keys that machines sign in with. A key is shown once.
import error
import json { Json }
import server/account { Password }
import server/api_keys_sql
import server/auth
import server/db { Tx }
import server/http { Request, Response }
import server/members
import server/verbs { Verbs }
import ./access { Operator, accounts }
import ./locks
import ./stations { Station }

pub fn add_routes(edit router: http.Router<Text>) {
  router.with(members.slow, group => {
    group.write("POST /stations/:id/key", issue_station_key)
    group.write("POST /dashboard/key", issue_dashboard_key)
  })

  router.change("DELETE /stations/:id/key", revoke_station_key)
  router.change("DELETE /dashboard/key", revoke_dashboard_key)
}

// A key outlasts the session that issues it, so a stolen session mustn't be enough.
data Confirmation is Json { password: Password }

// A station has one key, so its last one stops working.
fn issue_station_key(
  operator: Operator,
  request: Request,
  id: Int,
  confirmation: Confirmation,
) -> Response {
  members.confirm_caller(request, operator.caller, confirmation.password, accounts)
  db.transaction(tx => {
    revoke_station_key(operator, edit tx, id)
    issue(operator, edit tx, "station {id}", api_keys_sql.device_key_rights("{id}"))
  })
}

fn revoke_station_key(operator: Operator, edit tx: Tx, id: Int) {
  // The lock keeps two requests from each leaving a key.
  station = error.found(tx.find_for_update<Station>(access.stations_for(operator), id))
  api_keys_sql.revoke_device_keys(edit tx, "{station.id}")
}

// This lets a dashboard read without holding an operator's password. As with a station, there's one
// key, whichever operator issues it.
fn issue_dashboard_key(
  operator: Operator,
  request: Request,
  confirmation: Confirmation,
) -> Response {
  members.confirm_caller(request, operator.caller, confirmation.password, accounts)
  db.transaction(tx => {
    revoke_dashboard_key(operator, edit tx)
    issue(operator, edit tx, "dashboard", :member)
  })
}

// The key is saved as its issuer's, so that it ends with their password, and that may be anyone.
fn revoke_dashboard_key(operator: Operator, edit tx: Tx) {
  locks.take_dashboard_key(edit tx, operator)
  for issuer in tx.all<Text>("select id from {access.operators_for(operator)}") {
    api_keys_sql.revoke_member_keys(edit tx, issuer)
  }
}

fn issue(operator: Operator, edit tx: Tx, label: Str, rights: api_keys_sql.Rights) -> Response {
  token = auth.new_prefixed_token("key_")
  options = api_keys_sql.Options { sessions: accounts.sessions() }
  _ = api_keys_sql.add(edit tx, operator.caller, label, token, options, rights)
  http.json_with_token(201, "key", token)
}
