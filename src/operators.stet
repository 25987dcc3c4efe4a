// How one operator shuts another out.
import error
import json { Json }
import server/account { Password }
import server/db
import server/http { Request }
import server/members
import server/members_sql
import server/verbs { Verbs }
import ./access { Operator, accounts }

pub fn add_routes(edit router: http.Router<Text>) {
  router.with(members.slow, group => group.write("POST /operators/remove", remove))
}

// The password is the caller's own, so a stolen session isn't enough.
data Removal is Json { name: Text, password: Password }

// One operator always remains, because nobody removes themselves, and a transaction holds its
// caller's account until it ends. If two remove each other at once, the database finds the deadlock
// and runs one of them again, which then gets 401.
fn remove(operator: Operator, request: Request, removal: Removal) {
  members.confirm_caller(request, operator.caller, removal.password, accounts)
  id = error.found(members_sql.by_name(removal.name)).id
  if id == operator.caller.id {
    fail error.conflict("You can't remove yourself.", code: "own_name")
  }

  db.transaction(tx => {
    // Only the first removal adds this row, even if several arrive at once.
    _ = error.found(tx.execute_one<Text>("""
      insert into {access.removals_for(operator)} (operator_id) values ({id})
      on conflict (operator_id) do nothing returning operator_id
      """))

    // This ends their sessions and their dashboard key, and leaves stations' keys. Deleting the
    // account would free its name, and ADMIN_NAME=ölaf could then bring Ölaf back.
    members.disable(edit tx, id, members.allowed_by_app(), accounts)
  })
}
