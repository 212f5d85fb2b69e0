// Starts the real server for the scenes in scenes/, and has the two tests that cover every route.
import tasks
import server/access_test { Customer }
import server/request_search
import server/scenarios { Reply, TestClient, anonymous, kill, power_loss, start }
import ./scenes/steps {
  choices, download, hire, hired, live_paths, log_in, mark, removed_by, rescued_paths, retired,
  undo, upload, upload_all, upload_letters,
}

with scenarios

const first_admin: [Str] = ["ADMIN_NAME=amina", "ADMIN_PASSWORD=amina password"]

pub fn with_server(scene: fn()) { scenarios.run(main, settings: first_admin, scene) }

pub fn with_room_for(max_files: Int, scene: fn()) {
  scenarios.run(() => {
    serve(max_files)
    0
  }, settings: first_admin, scene)
}

test "a clerk can find and download a retired file after a power loss" {
  with_server(() => {
    (manager, clerk) = (hired("wanjiku", "manager"), hired("otieno", "clerk"))
    upload_all(clerk, "loans/a=ledger old/a=ledger old/b=deed backup/a=ledger")
    id = retired(manager, "old", "loans")
    other_id = retired(manager, "backup", "loans")
    power_loss()
    start([])

    listed = clerk.get("/retirements")
    expect listed.text_at("retirements.0.folder") == "backup"
      and listed.text_at("retirements.1.id") == id
    files = clerk.get("/retirements/{id}/files")
    expect files.int_at("files.size") == 2 and files.text_at("files.1.path") == "old/b"
    expect files.text_at("files.1.rescued_to") == "loans/rescued from old/b"
    expect clerk.get("/retirements/{id}/files/old/a").body == "ledger"
    for path in ["/files/old/a", "/retirements/{other_id}/files/old/a", "/retirements/z/files"] {
      expect clerk.get(path).status() == 404
    }
  })
}

test "a manager restores a folder once, and its rescued files stay" {
  with_server(() => {
    manager = hired("wanjiku", "manager")
    upload_all(manager, "loans/a=ledger old/a=ledger old/b=deed")
    restore = "/retirements/{retired(manager, "old", "loans")}/restore"
    expect hired("otieno", "clerk").post(restore, "").status() == 403

    statuses = simulate(only: [], () => tasks.map_index(2, _ => manager.post(restore, "").status()))
    expect statuses.sorted() == [200, 409]
    expect live_paths(manager) == ["loans/a", "loans/rescued from old/b", "old/a", "old/b"]
    expect manager.get("/retirements").text_at("retirements.0.restored.by") == "wanjiku"

    kill()
    start([])
    expect download(manager, "old/a") == "ledger" and download(manager, "old/b") == "deed"
  })
}

test "a restore that would overwrite a file is refused, and can go elsewhere" {
  with_server(() => {
    manager = hired("wanjiku", "manager")
    upload_all(manager, "loans/a=ledger old/a=ledger old/b=ledger")
    restore = "/retirements/{retired(manager, "old", "loans")}/restore"
    upload_all(manager, "old/b=newer")
    expect manager.post(restore, "").text_at("error") == "path_taken"
    expect manager.post("{restore}?to=loans/a", "").text_at("error") == "path_taken"
    expect manager.post("{restore}?to={"n".repeat(1023)}", "").text_at("error") == "path_too_long"
    expect manager.post("{restore}?to=back/again", "").text_at("restored.to") == "back/again"
    expect live_paths(manager) == ["back/again/a", "back/again/b", "loans/a", "old/b"]
    expect download(manager, "old/b") == "newer"
  })
}

test "a restore is refused if its files couldn't be downloaded from that folder" {
  with_server(() => {
    manager = log_in("amina")
    upload_all(manager, "loans/a=ledger old/a=ledger")
    id = retired(manager, "old", "loans")
    for to in ["back\r", "..\\back"] {
      expect manager.post("/retirements/{id}/restore?to={to.percent_encode()}", "").status() == 400
    }

    expect manager.get("/retirements/{id}/files/old/a").body == "ledger"
  })
}

// The pieces of a name, with more weight on those that mean something in a URL.
type NamePiece = dot | dots | slash | backslash | semicolon | ascii(u8) | other(Char)
type DrawnName = List<NamePiece> where 1 <= it.size <= 4

fn spell(name: DrawnName) -> Text {
  name
    .map(piece => match piece {
      :dot => "."
      :dots => ".."
      :slash => "/"
      :backslash => "\\"
      :semicolon => ";"
      :ascii(byte) => "{Char(byte % 128)}"
      :other(char) => "{char}"
    })
    .join("")
}

test "a restore takes just the folders that an upload does, and its files can be downloaded" (
  names: [DrawnName; 8],
) {
  with_server(() => {
    manager = log_in("amina")
    upload_all(manager, "loans/a=ledger")
    for at, name in names {
      upload_all(manager, "old/a=ledger")
      id = retired(manager, "old", "loans")
      to = "{at}/{spell(name)}".percent_encode()
      in_path = to.replace("%2F", "/")
      restored = manager.post("/retirements/{id}/restore?to={to}", "")
      if upload(manager, "{in_path}/b", "minutes").status() == 201 {
        expect restored.status() == 200 and download(manager, "{in_path}/a") == "ledger"
      } else {
        expect restored.status() == 400
        expect manager.get("/retirements/{id}/files/old/a").body == "ledger"
      }
    }
  })
}

const copy_of_y = "loans/rescued from old/2019/y"
const copy_of_x = "loans/rescued from old/x"
const copy_of_z = "loans/rescued from tmp/z"

// Retires "old" and "tmp" together, which rescues those three copies. Returns a manager, and the
// two retirements' URLs.
fn set_up_mistake() -> (TestClient, Text, Text) {
  manager = hired("wanjiku", "manager")
  upload_letters(manager, "loans:ab old/2019:y old:ax tmp:xz")
  done = manager.post("/retirements", choices([("old", "loans"), ("tmp", "loans")]))
  expect rescued_paths(manager) == [copy_of_y, copy_of_x, copy_of_z]
  (old_id, tmp_id) = (done.text_at("retirements.0.id"), done.text_at("retirements.1.id"))
  (manager, "/retirements/{old_id}", "/retirements/{tmp_id}")
}

test "an undo takes back its own rescued copies, and lasts" {
  with_server(() => {
    (manager, old_url, _) = set_up_mistake()
    done = manager.post("{old_url}/{undo}", "")
    expect done.status() == 200 and done.int_at("rescued") == 2 and done.int_at("removed") == 2
    paths = live_paths(manager)
    expect paths == ["loans/a", "loans/b", copy_of_z, "old/2019/y", "old/a", "old/x"]

    kill()
    start([])
    scenarios.wait(48h)  // The store has now deleted any bytes that it thinks are unused.
    expect live_paths(manager) == paths and download(manager, "old/x") == "x"

    // Only the restore's own reply has `removed`.
    listed = manager.get("/retirements")
    expect listed.int_at("retirements.size") == 2
    expect listed.json_at("retirements.1") == done.body.replace(`,"removed":2`, "")
  })
}

test "undoing a whole batch leaves just what was uploaded" {
  with_server(() => {
    (manager, old_url, tmp_url) = set_up_mistake()
    expect removed_by(manager, "{tmp_url}/{undo}") == 1
    expect rescued_paths(manager) == [copy_of_y, copy_of_x]
    expect removed_by(manager, "{old_url}/{undo}") == 2
    expect live_paths(manager)
      == ["loans/a", "loans/b", "old/2019/y", "old/a", "old/x", "tmp/x", "tmp/z"]
  })
}

test "a restore keeps the rescued copies by default, and can't be undone afterwards" {
  with_server(() => {
    (manager, old_url, _) = set_up_mistake()
    expect removed_by(manager, "{old_url}/restore{each("", "?rescued=keep")}") == 0
    refused = manager.post("{old_url}/{undo}", "")
    expect refused.status() == 409 and refused.text_at("error") == "already_restored"
    expect rescued_paths(manager) == [copy_of_y, copy_of_x, copy_of_z]
  })
}

test "an undo needs a manager and the exact word, and can go to another folder" {
  with_server(() => {
    (manager, old_url, _) = set_up_mistake()
    for word in ["yes", "", "Remove", "1"] {
      expect manager.post("{old_url}/restore?rescued={word}", "").status() == 400
    }

    expect hired("otieno", "clerk").post("{old_url}/{undo}", "").status() == 403
    expect removed_by(manager, "{old_url}/{undo}&to=back") == 2
    expect live_paths(manager)
      == ["back/2019/y", "back/a", "back/x", "loans/a", "loans/b", copy_of_z]
  })
}

test "a misplaced or misspelled option doesn't use up the restore" {
  with_server(() => {
    (manager, clerk) = (log_in("amina"), hired("otieno", "clerk"))
    upload_letters(manager, "loans:a old:x")
    restore = "/retirements/{retired(manager, "old", "loans")}/restore"
    for (query, body, body_type) in [
      ("", "rescued=remove", scenarios.BodyType.form),
      ("", "to=back", :form),
      ("", `{"rescued":"remove"}`, :json),
      ("?rescue=remove", "", :form),
      ("?rescued=remove&too=back", "", :form),
    ] {
      expect_options_refused(manager.post(restore + query, body, body_type))
      expect clerk.post(restore + query, body, body_type).status() == 403
      expect anonymous().post(restore + query, body, body_type).status() == 401
    }

    expect removed_by(manager, "{restore}?rescued=remove") == 1
  })
}

fn expect_options_refused(reply: Reply) {
  expect reply.status() == 400
  expect reply.text_at("message")
    == "a restore takes just `to` and `rescued`, in the query, and no body"
}

// Something that a restore doesn't take. A huge body is over the server's limit.
type Extra = parameter(DrawnName) | misspelled(u8) | body(DrawnName) | huge_body

const misspellings: List<Text> = ["To=back", "rescued%20=remove", "to[]=back", "remove", "=back"]

test "a restore with anything but its own options is refused, and changes nothing" (
  extras: [Extra; 8],
  spelling: u8,
) {
  with_server(() => {
    (manager, old_url, _) = set_up_mistake()
    clerk = hired("otieno", "clerk")
    queries: List<Text> = ["", "to=", "rescued=remove", "&%74o=a%26b%3Dc&&rescued=keep&"]
    query = queries[Int(spelling) % queries.size]
    lists: List<Text> = ["/files", "/retirements", "{old_url}/files"]
    before = lists.map(list => manager.get(list).body)
    for extra in extras {
      sent: (Text, Text) = match extra {
        :parameter(name) => ("{spell(name).percent_encode()}_=1&{query}", "")
        :misspelled(at) => ("{query}&{misspellings[Int(at) % misspellings.size]}", "")
        :body(text) => (query, spell(text))
        :huge_body => (query, " ".repeat(70_000))
      }

      (url, body) = ("{old_url}/restore?{sent.0}", sent.1)
      expect_options_refused(manager.post(url, body))
      expect clerk.post(url, body).status() == 403 and anonymous().post(url, body).status() == 401
    }

    expect lists.map(list => manager.get(list).body) == before
    expect manager.post("{old_url}/restore?{query}", "").status() == 200
  })
}

test "an undo leaves the files that were added beside its copies" {
  with_server(() => {
    (manager, old_url, _) = set_up_mistake()
    upload_letters(manager, "loans/rescued%20from%20old:n loans/rescued%20from%20old/more:x")
    expect removed_by(manager, "{old_url}/{undo}") == 2
    expect rescued_paths(manager)
      == ["loans/rescued from old/more/x", "loans/rescued from old/n", copy_of_z]
  })
}

test "an undo is refused just as a restore is, and then changes nothing" {
  with_server(() => {
    (manager, old_url, _) = set_up_mistake()
    upload_all(manager, "old/x=q")
    lists: List<Text> = ["/files", "/retirements", "{old_url}/files"]
    before = lists.map(list => manager.get(list).body)
    for (to, code) in [
      ("", "path_taken"),
      ("&to=loans/rescued%20from%20old/x", "path_taken"),  // Only its own copy is in the way.
      ("&to={"n".repeat(1023)}", "path_too_long"),
    ] {
      refused = manager.post("{old_url}/{undo}{to}", "")
      expect refused.status() == 409 and refused.text_at("error") == code
      expect refused.body == manager.post("{old_url}/restore?rescued=keep{to}", "").body
    }

    expect manager.post("/retirements/nope/{undo}", "").status() == 404
    expect lists.map(list => manager.get(list).body) == before
    expect manager.get("{old_url}/files").int_at("files.size") == 3
  })
}

test "an undo doesn't follow a copy that was rescued again, or take a file that replaced it" {
  with_server(() => {
    (manager, old_url, _) = set_up_mistake()
    id = retired(manager, "loans/rescued from old/2019", "loans")
    (is_replaced, in_url) = (each(false, true), copy_of_y.replace(" ", "%20"))
    if is_replaced { upload_all(manager, "{in_url}=q") }

    expect removed_by(manager, "{old_url}/{undo}") == 1
    expect download(manager, "loans/rescued from 2019/y") == "y"
    expect manager.get("/retirements/{id}/files/{in_url}").body == "y"
    if is_replaced { expect download(manager, copy_of_y) == "q" }
  })
}

test "an undo never removes a file that it has just restored" {
  with_server(() => {
    (manager, old_url, _) = set_up_mistake()
    upload_letters(manager, "hr:x")
    expect removed_by(manager, "{old_url}/{undo}&to=loans/rescued%20from%20old") == 0
    expect rescued_paths(manager) == [copy_of_y, "loans/rescued from old/a", copy_of_x, copy_of_z]
  })
}

test "an undo leaves a master's last copy of a content, even if another master has one" {
  with_server(() => {
    (manager, old_url, _) = set_up_mistake()
    master = each("loans", "loans/rescued%20from%20old")
    upload_letters(manager, "{master}/spare:x hr:y")
    for path in [master, "hr"] { expect mark(manager, path).status() == 201 }

    expect removed_by(manager, "{old_url}/{undo}") == 1
    paths = live_paths(manager)
    expect paths.has(copy_of_y) and paths.has("old/2019/y") and not paths.has(copy_of_x)
  })
}

test "an undo takes its copies from a master that gets the originals, or is unmarked first" {
  with_server(() => {
    (manager, old_url, tmp_url) = set_up_mistake()
    expect mark(manager, "loans").status() == 201
    expect removed_by(manager, "{old_url}/{undo}&to=loans/was") == 2

    expect manager.delete("/masters/loans").status() == 204
    expect removed_by(manager, "{tmp_url}/{undo}") == 1 and rescued_paths(manager).is_empty()
  })
}

test "of an undo, a restore and a retirement of its copies at the same moment, none loses a file" {
  with_server(() => {
    (manager, old_url, _) = set_up_mistake()
    replies = simulate(only: [], () => tasks.map_index(3, i => match i {
      0 => manager.post("{old_url}/{undo}", "")
      1 => manager.post("{old_url}/restore", "")
      else => manager.post("/retirements", choices([("loans/rescued from old", "loans")]))
    }))

    statuses = replies.map(reply => reply.status())
    expect statuses is [200, 409, 404] | [200, 409, 201] | [409, 200, 201]
    if statuses[0] == 200 {
      expect replies[0].int_at("removed") == if statuses[2] == 404 { 2 } else { 0 }
    }

    expect download(manager, "old/x") == "x" and download(manager, "old/2019/y") == "y"
  })
}

test "whatever fails, an undo is done whole or not at all" {
  set_time_limit(120s)
  with_server(() => {
    manager = log_in("amina")
    upload_letters(manager, "loans:a old:x")
    url = "/retirements/{retired(manager, "old", "loans")}/{undo}"
    once = manager.with_header("idempotency-key", "undo")
    _ = simulate(() => once.post(url, ""))
    paths = live_paths(manager)
    expect paths == ["loans/a", copy_of_x] or paths == ["loans/a", "old/x"]

    expect removed_by(once, url) == 1
    expect live_paths(manager) == ["loans/a", "old/x"] and download(manager, "old/x") == "x"
  })
}

// The next two tests find each route by themselves. If one of them can't make a request work, send
// that route one here.
fn set_up_office(name: Str) -> Customer {
  (manager, clerk) = (hired(name, "manager"), hired("{name}_clerk", "clerk"))
  _ = hire(log_in("amina"), "{name}_admin", "admin")
  leaver = hire(manager, "{name}_leaver", "clerk").text_at("id")
  _ = manager.delete("/staff/{leaver}")
  upload_all(clerk, "{name}/loans/a={name}_a {name}/backup/a={name}_a")
  _ = clerk.get("/files/{name}/loans/a")
  _ = manager.post("/retirements/preview", choices([("{name}/backup", "{name}/loans")]))
  upload_all(clerk, "{name}/old/a={name}_a {name}/old/b={name}_b")
  _ = manager.post("/retirements/{retired(manager, "{name}/old", "{name}/loans")}/restore", "")
  upload_all(clerk, "{name}/old/c={name}_c")
  _ = manager.post("/retirements/{retired(manager, "{name}/old", "{name}/loans")}/{undo}", "")
  upload_all(clerk, "{name}/tmp/d={name}_d")
  _ = manager.post(
    "/retirements/{retired(manager, "{name}/tmp", "{name}/loans")}/{undo}&to={name}/back",
    "",
  )
  id = retired(manager, "{name}/old", "{name}/loans")
  _ = clerk.get("/retirements/{id}/files/{name}/old/a")
  _ = mark(manager, "{name}/backup")
  _ = manager.delete("/masters/{name}/backup")
  _ = mark(manager, "{name}/loans")
  Customer {
    people: [manager, clerk],
    refused: [
      (clerk, "/staff/*"),
      (clerk, "POST /retirements/*"),
      (clerk, "PUT /masters/*"),
      (clerk, "DELETE /masters/*"),
      (clerk, "GET /plan"),
    ],
  }
}

test "strangers are refused everywhere, and clerks on managers' routes" {
  set_time_limit(5m)
  access_test.run(with_server, set_up_office, [:shared("/*")])
}

test "no sequence of requests breaks a rule" (seed: request_search.Seed) {
  request_search.run(with_server, seed, set_up_office)
}
