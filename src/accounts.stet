// How operators log in. The first one comes from the server's settings.
import json { Json }
import server/account { Password }
import server/http { Anyone, NoLimit, Request, Response }
import server/members
import server/verbs { Verbs }
import ./access { Operator, accounts }

pub fn add_routes(edit router: http.Router<Text>) {
  router.with(members.slow, group => {
    group.write("POST /login", log_in)
    group.write("PUT /password", change_password)
  })

  router.write("POST /logout", log_out)
}

// server/members slows a guesser down by itself.
fn log_in(_: Anyone<NoLimit>, request: Request) -> Response {
  members.log_in_by_name(request, accounts)
}

fn log_out(operator: Operator, request: Request) -> Response {
  members.log_out(request, operator.caller, accounts)
}

data PasswordChange is Json { password: Password, new_password: Password }

// This ends the operator's sessions, and the dashboard's key if they issued it. The reply has a new
// session's token.
fn change_password(operator: Operator, request: Request, change: PasswordChange) -> Response {
  members.new_password(
    request,
    operator.caller,
    change.password,
    change.new_password,
    accounts,
    (_, member) => member.to_response(),
  )
}
