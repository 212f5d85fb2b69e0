// Starts the real server for the scenes in scenes/, and has the two tests that cover every route.
import server/access_test { Customer }
import server/request_search
import server/scenarios
import ./scenes/steps { choices, hire, hired, log_in, mark, retired, undo, upload_all }

with scenarios

const first_admin: [Str] = ["ADMIN_NAME=amina", "ADMIN_PASSWORD=amina password"]

pub fn with_server(scene: fn()) { scenarios.run(main, settings: first_admin, scene) }

pub fn with_room_for(max_files: Int, scene: fn()) {
  scenarios.run(() => {
    serve(max_files)
    0
  }, settings: first_admin, scene)
}

// The next two tests find each route by themselves. If one of them can't make a request work, send
// that route one here.
fn set_up_office(name: Str) -> Customer {
  (manager, clerk) = (hired(name, "manager"), hired("{name}_clerk", "clerk"))
  _ = hire(log_in("amina"), "{name}_admin", "admin")
  leaver = hire(manager, "{name}_leaver", "clerk").text_at("id")
  _ = manager.delete("/staff/{leaver}")
  upload_all(clerk, "{name}/loans/a={name}_a {name}/backup/a={name}_a")
  _ = clerk.get("/files/{name}/loans/a")
  _ = manager.post("/retirements/preview", choices([("{name}/backup", "{name}/loans")]))
  upload_all(clerk, "{name}/old/a={name}_a {name}/old/b={name}_b")
  _ = manager.post("/retirements/{retired(manager, "{name}/old", "{name}/loans")}/restore", "")
  upload_all(clerk, "{name}/old/c={name}_c")
  _ = manager.post("/retirements/{retired(manager, "{name}/old", "{name}/loans")}/{undo}", "")
  upload_all(clerk, "{name}/tmp/d={name}_d")
  _ = manager.post(
    "/retirements/{retired(manager, "{name}/tmp", "{name}/loans")}/{undo}&to={name}/back",
    "",
  )
  id = retired(manager, "{name}/old", "{name}/loans")
  _ = clerk.get("/retirements/{id}/files/{name}/old/a")
  _ = mark(manager, "{name}/backup")
  _ = manager.delete("/masters/{name}/backup")
  _ = mark(manager, "{name}/loans")
  Customer {
    people: [manager, clerk],
    refused: [
      (clerk, "/staff/*"),
      (clerk, "POST /retirements/*"),
      (clerk, "PUT /masters/*"),
      (clerk, "DELETE /masters/*"),
      (clerk, "GET /plan"),
    ],
  }
}

test "strangers are refused everywhere, and clerks on managers' routes" {
  set_time_limit(5m)
  access_test.run(with_server, set_up_office, [:shared("/*")])
}

test "no sequence of requests breaks a rule" (seed: request_search.Seed) {
  request_search.run(with_server, seed, set_up_office)
}
