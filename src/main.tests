// These tests run the real server on a simulated network, disk and clock.
import tasks
import server/scenarios { Reply, TestClient, anonymous, as_user, kill, start }

with scenarios

fn with_server(scene: fn()) {
  scenarios.run(main, settings: ["ADMIN_NAME=amina", "ADMIN_PASSWORD=amina password"], scene)
}

fn log_in(name: Str) -> TestClient {
  as_user(name)
    .with_login(anonymous().post("/login", "name={name}&password={name}+password", :form))
}

fn upload(client: TestClient, path: Str, content: Str) -> Reply {
  client.call_with_bytes("PUT", "/files/{path}", content)
}

test "an upload survives a crash, and sending it again changes nothing" {
  with_server(() => {
    amina = log_in("amina")
    first = upload(amina, "copy%20of%20backup/50%25%20%E2%80%93%20a%5Cb%23.txt", "abc")
    expect first.status() == 201 and first.int_at("bytes") == 3
    expect first.text_at("path") == "copy of backup/50% – a\\b#.txt"
    expect first.text_at("sha256").starts_with("ba7816bf8f01cfea")

    kill()
    start([])
    again = upload(amina, "copy%20of%20backup/50%25%20%E2%80%93%20a%5Cb%23.txt", "abc")
    expect again.status() == 200 and again.body == first.body
  })
}

test "an upload never replaces a file or a folder" {
  with_server(() => {
    amina = log_in("amina")
    expect upload(amina, "old/a", "a").status() == 201
    for path in ["old/a", "old", "old/a/b"] {
      expect upload(amina, path, "b").text_at("error") == "path_taken"
    }

    statuses =
      simulate(only: [], () => tasks.map_index(2, i => upload(amina, "old/b", "{i}").status()))
    expect statuses.sorted() == [201, 409]
  })
}

test "an upload needs a login and a valid path" {
  with_server(() => {
    amina = log_in("amina")
    expect upload(anonymous(), "old/a", "a").status() == 401
    for path in ["old/", "old//a", "old/../a", "a/".repeat(32) + "a", "a".repeat(1025)] {
      expect upload(amina, path, "a").status() == 400
    }
  })
}

test "files are listed in pages, and come back as they were sent" {
  with_server(() => {
    amina = log_in("amina")
    for path in ["old/b/c", "old/a", "older/a"] { _ = upload(amina, path, "text of {path}") }
    _ = upload(amina, "empty", "")

    expect amina.get("/files").int_at("files.size") == 4
    first = amina.get("/files?under=old&limit=1")
    expect first.text_at("files.0.path") == "old/a"
    rest = amina.get("/files?under=old&from={first.text_at("next")}")
    expect rest.int_at("files.size") == 1 and rest.text_at("files.0.path") == "old/b/c"

    expect amina.get("/files/old/b/c").body == "text of old/b/c"
    expect amina.get("/files/empty").status() == 200 and amina.get("/files/empty").body == ""
    expect amina.get("/files/old/b").status() == 404
  })
}
