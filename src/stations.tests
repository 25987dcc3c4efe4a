import server/scenarios { anonymous }
import ./main { operator, try_login, with_server }

with scenarios

test "only an operator adds a station" {
  with_server(() => {
    expect try_login("a wrong guess").status() == 401
    expect anonymous().post("/stations", `{"name":"Bay 1"}`).status() == 401
    added = operator().post("/stations", `{"name":"Bay 1"}`)
    expect added.status() == 201 and added.body == `{"id":1,"name":"Bay 1"}`
  })
}

test "a station needs a name of its own" {
  with_server(() => {
    olga = operator()
    expect olga.post("/stations", `{"name":"Bay 1"}`).status() == 201
    expect olga.post("/stations", `{"name":"Bay 1"}`).text_at("code") == "name_taken"
    expect olga.post("/stations", `{"name":""}`).status() == 400
    expect olga.post("/stations", `{"name":"a\u0000b"}`).status() == 400
  })
}
