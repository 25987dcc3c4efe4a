// Scenes run the real server beside an empty database, on a simulated network and clock. The other
// files' scenes start it with these helpers.
import server/db { Schema }
import server/scenarios { Reply, TestClient, anonymous, as_user }
import server/test_db

pub fn with_server(scene: fn()) {
  settings: [Str] = ["ADMIN_NAME=olga", "ADMIN_PASSWORD=the first password"]
  test_db.run(main, database.Migrations.steps, settings: settings, scene)
}

pub fn try_login(password: Str) -> Reply {
  anonymous().post("/login", `{"name":"olga","password":"` + password + `"}`)
}

pub fn operator() -> TestClient { as_user("olga").with_login(try_login("the first password")) }
