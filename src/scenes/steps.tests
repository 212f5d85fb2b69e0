// The steps that the scenes share. A scene runs the real server on a simulated network, disk and
// clock. A step that a single file needs is at the top of that file.
import json
import server/scenarios { Reply, TestClient, anonymous, as_user }
import /src/retire { Choice }

// Accounts.

pub fn try_log_in(name: Str) -> Reply {
  anonymous().post("/login", "name={name}&password={name}+password", :form)
}

pub fn log_in(name: Str) -> TestClient { as_user(name).with_login(try_log_in(name)) }

pub fn hire(boss: TestClient, name: Str, role: Str) -> Reply {
  account = json.object().put("name", name).put("password", "{name} password").put("role", role)
  boss.post("/staff", account.finish())
}

pub fn hired(name: Str, role: Str) -> TestClient {
  expect hire(log_in("amina"), name, role).status() == 201
  log_in(name)
}

// Files.

// Every step takes a plain path, and escapes it with this.
pub fn in_url(path: Str) -> Text { path.percent_encode().replace("%2F", "/") }

pub fn upload(client: TestClient, path: Str, content: Str) -> Reply {
  client.call_with_bytes("PUT", "/files/{in_url(path)}", content)
}

pub fn upload_new(client: TestClient, path: Str, content: Str) {
  expect upload(client, path, content).status() == 201
}

// Takes words such as "old/a=text", each a file's path and its content.
pub fn upload_all(client: TestClient, listing: Str) {
  for word in listing.words() {
    (path, content) = word.cut('=')
    upload_new(client, path, content else "")
  }
}

// Takes words such as "old:ab", each a folder and its files. A file is named by one letter, and
// holds just that letter.
pub fn upload_letters(client: TestClient, listing: Str) {
  for word in listing.words() {
    (folder, letters) = word.cut(':')
    for letter in (letters else "").chars { upload_new(client, "{folder}/{letter}", "{letter}") }
  }
}

pub fn download(client: TestClient, path: Str) -> Text { client.get("/files/{in_url(path)}").body }

// Lists.

fn listed_paths(client: TestClient, list: Str) -> List<Text> {
  listed = client.get("/{list}")
  List.filled_by(listed.int_at("{list}.size"), i => listed.text_at("{list}.{i}.path"))
}

pub fn live_paths(client: TestClient) -> List<Text> { listed_paths(client, "files") }

pub fn master_paths(client: TestClient) -> List<Text> { listed_paths(client, "masters") }

pub fn rescued_paths(client: TestClient) -> List<Text> {
  live_paths(client).filter(path => path.contains("/rescued from "))
}

// The lists of live files, of retirements, and of each retirement's files.
fn all_lists(client: TestClient) -> List<Text> {
  retirements = client.get("/retirements")
  var lists: List<Text> = [client.get("/files").body, retirements.body]
  for i in 0..retirements.int_at("retirements.size") {
    id = retirements.text_at("retirements.{i}.id")
    lists.push(client.get("/retirements/{id}/files").body)
  }

  lists
}

// Checks that these requests change none of those lists, and returns their result.
pub fn expect_no_change<T>(client: TestClient, requests: fn() -> T) -> T {
  before = all_lists(client)
  replies = requests()
  expect all_lists(client) == before
  replies
}

// Retirements.

// Each pair is the folder to retire and the one to keep.
pub fn choices(pairs: [(Str, Str)]) -> Text {
  json.object().put("retirements", pairs.map(((retire, keep)) => Choice { retire, keep })).finish()
}

// Previews one retirement, and returns the body that applies just what was shown.
pub fn previewed(manager: TestClient, retire: Str, keep: Str) -> Text {
  fingerprint =
    manager.post("/retirements/preview", choices([(retire, keep)])).text_at("fingerprint")
  json.object()
    .put("retirements", [Choice { retire, keep }])
    .put("fingerprint", fingerprint)
    .finish()
}

// Checks that a preview and a real request get the same refusal, and that nothing changes. Returns
// its status, code, field and file.
pub fn refusal_of(manager: TestClient, pairs: [(Str, Str)]) -> (Int, Text, Text, Text?) {
  (preview, real) = expect_no_change(manager, () => {
    body = choices(pairs)
    (manager.post("/retirements/preview", body), manager.post("/retirements", body))
  })

  expect real.status() == preview.status() and real.body == preview.body
  file = json.parse(real.body).at("file").opt_text()
  (real.status(), real.text_at("error"), real.text_at("field"), file)
}

// Returns the retirement's id.
pub fn retired(manager: TestClient, retire: Str, keep: Str) -> Text {
  manager.post("/retirements", choices([(retire, keep)])).text_at("retirements.0.id")
}

pub const undo = "restore?rescued=remove"

// Returns how many files this restore says that it removed.
pub fn removed_by(manager: TestClient, url: Str) -> Int {
  restored = manager.post(url, "")
  expect restored.status() == 200
  restored.int_at("removed")
}

// Masters.

pub fn mark(client: TestClient, path: Str) -> Reply { client.put("/masters/{in_url(path)}", "") }

// Stores that several files start from.

// Sets up a store with two masters and several copies, and returns a manager.
pub fn set_up_masters() -> TestClient {
  manager = hired("wanjiku", "manager")
  upload_letters(manager, "loans/2019:abcd loans/2020:ef loans/old:emx office/members:mn")
  upload_letters(manager, "backup/loans:abcdef backup/members:mn old:abcdy tmp:mxyz")
  for path in ["office/members", "loans"] { expect mark(manager, path).status() == 201 }
  manager
}

pub const copy_of_y = "loans/rescued from old/2019/y"
pub const copy_of_x = "loans/rescued from old/x"
pub const copy_of_z = "loans/rescued from tmp/z"

// Retires "old" and "tmp" together, which rescues those three copies. Returns a manager, and the
// two retirements' URLs.
pub fn set_up_mistake() -> (TestClient, Text, Text) {
  manager = hired("wanjiku", "manager")
  upload_letters(manager, "loans:ab old/2019:y old:ax tmp:xz")
  done = manager.post("/retirements", choices([("old", "loans"), ("tmp", "loans")]))
  expect rescued_paths(manager) == [copy_of_y, copy_of_x, copy_of_z]
  (old_id, tmp_id) = (done.text_at("retirements.0.id"), done.text_at("retirements.1.id"))
  (manager, "/retirements/{old_id}", "/retirements/{tmp_id}")
}
