// Starts the real server for the scenes in scenes/, and has the two tests that cover every route.
import json
import tasks
import server/access_test { Customer }
import server/request_search
import server/scenarios { Reply, TestClient, anonymous, kill, power_loss, start }
import /src/retire { Choice }
import ./scenes/steps {
  choices, download, hire, hired, live_paths, log_in, mark, master_paths, previewed, refusal_of,
  removed_by, rescued_paths, retired, set_up_masters, undo, upload, upload_all, upload_letters,
}

with scenarios

const first_admin: [Str] = ["ADMIN_NAME=amina", "ADMIN_PASSWORD=amina password"]

pub fn with_server(scene: fn()) { scenarios.run(main, settings: first_admin, scene) }

pub fn with_room_for(max_files: Int, scene: fn()) {
  scenarios.run(() => {
    serve(max_files)
    0
  }, settings: first_admin, scene)
}

test "the report describes the largest identical pairs" {
  with_server(() => {
    clerk = hired("otieno", "clerk")
    upload_all(clerk, "loans/a=ledger loans/b=ledger old/c=ledger hr/x/1=cv hr/y/1=cv")
    report = clerk.get("/matches")
    expect report.int_at("identical.size") == 2
    expect report.json_at("identical.0.folder") == `{"path":"old","files":1,"contents":1,"bytes":6}`
    expect report.json_at("identical.0.other")
      == `{"path":"loans","files":2,"contents":1,"bytes":6}`
    expect report.json_at("identical.0.shared") == `{"contents":1,"bytes":6}`
    expect clerk.get("/matches?limit=1").int_at("identical.size") == 1
    expect clerk.get("/matches?under=hr").text_at("identical.0.folder.path") == "hr/y"
  })
}

test "the report finds a backup inside the folder that it was made from" {
  with_server(() => {
    clerk = hired("otieno", "clerk")
    upload_all(clerk, "loans/a=ledger loans/b=minutes loans/backup/c=ledger")
    report = clerk.get("/matches")
    expect report.int_at("identical.size") == 0 and report.int_at("contained.size") == 1
    expect report.text_at("contained.0.folder.path") == "loans/backup"
    expect report.text_at("contained.0.other.path") == "loans"
  })
}

test "the report finds folders that are 80% alike, unless it's asked for another share" {
  with_server(() => {
    clerk = hired("otieno", "clerk")
    for i in 0..9 { upload_all(clerk, "loans/{i}={i} old/{i}={i + 1}") }
    expect clerk.get("/matches").int_at("near.0.shared.contents") == 8
    expect clerk.get("/matches?similarity=81").int_at("near.size") == 0
    expect clerk.get("/matches?similarity=0").status() == 400
  })
}

test "a preview lists what the kept folder lacks, and changes nothing" {
  with_server(() => {
    manager = hired("wanjiku", "manager")
    upload_all(manager, "loans/a=ledger hr/b=cv old/a=ledger old/b=cv old/2019/c=deed")
    before = manager.get("/files")
    preview = manager.post("/retirements/preview", choices([("old", "loans")]))
    expect preview.int_at("retirements.0.files") == 3
    expect preview.json_at("retirements.0.rescued")
      == `[{"path":"old/2019/c","bytes":4,"live_copy":"loans/rescued from old/2019/c"}]`
    expect preview.json_at("retirements.0.elsewhere")
      == `[{"path":"old/b","bytes":2,"live_copy":"hr/b"}]`
    expect manager.get("/files").body == before.body
  })
}

test "a retirement carries the unique files over, and says who made it" {
  with_server(() => {
    manager = hired("wanjiku", "manager")
    upload_all(manager, "loans/a=ledger old/a=ledger old/b=deed")
    expect hired("otieno", "clerk").post("/retirements", choices([("old", "loans")])).status()
      == 403

    done = manager.post("/retirements", choices([("old", "loans")]))
    expect done.status() == 201 and done.text_at("retirements.0.retired.by") == "wanjiku"
    expect done.int_at("retirements.0.files") == 2 and done.int_at("retirements.0.rescued") == 1
    expect live_paths(manager) == ["loans/a", "loans/rescued from old/b"]
    expect manager.get("/files/loans/rescued%20from%20old/b").body == "deed"
  })
}

test "a retirement that names a preview is refused once that's out of date" {
  with_server(() => {
    manager = hired("wanjiku", "manager")
    upload_all(manager, "loans/a=ledger old/a=ledger")
    stale = previewed(manager, "old", "loans")
    upload_all(manager, "old/b=deed")
    expect manager.post("/retirements", stale).text_at("error") == "stale_preview"
    expect live_paths(manager) == ["loans/a", "old/a", "old/b"]

    fresh = previewed(manager, "old", "loans")
    upload_all(manager, "loans/unrelated=minutes")
    expect manager.post("/retirements", fresh).status() == 201
  })
}

test "a preview goes out of date by changes outside the retired folder too" {
  with_server(() => {
    manager = log_in("amina")
    upload_all(manager, "loans/a=ledger hr/b=cv audit/c=report old/b=cv old/d=deed")
    stale = previewed(manager, "old", "loans")
    match each("kept", "third", "shelter", "moved") {
      "kept" => upload_all(manager, "loans/b=cv")
      "third" => upload_all(manager, "audit/d=deed")
      "shelter" => upload_all(manager, "loans/rescued%20from%20old/e=minutes")
      else => _ = retired(manager, "hr", "audit")
    }

    before = live_paths(manager)
    expect manager.post("/retirements", stale).text_at("error") == "stale_preview"
    expect live_paths(manager) == before
  })
}

test "an upload that races a previewed retirement is never retired unseen" {
  with_server(() => {
    manager = log_in("amina")
    upload_all(manager, "loans/a=ledger old/a=ledger")
    order = previewed(manager, "old", "loans")
    statuses = simulate(only: [], () => tasks.map_index(2, i => match i {
      0 => upload(manager, "old/b", "deed").status()
      else => manager.post("/retirements", order).status()
    }))

    if statuses == [201, 201] {
      expect live_paths(manager) == ["loans/a", "old/b"]
    } else {
      expect statuses == [201, 409] and live_paths(manager) == ["loans/a", "old/a", "old/b"]
    }
  })
}

test "if one of several retirements is refused, none is applied" {
  with_server(() => {
    manager = hired("wanjiku", "manager")
    upload_all(manager, "a/1=x b/1=x c/1=x")
    for (second, code) in [
      (("b", "a"), "kept_folder_retired"),
      (("z", "b"), "no_such_folder"),
      (("a", "c"), "retired_twice"),
    ] {
      expect manager.post("/retirements", choices([("a", "b"), second])).text_at("error") == code
    }

    expect manager.post("/retirements", choices([])).status() == 400
    expect live_paths(manager) == ["a/1", "b/1", "c/1"]
  })
}

test "a refused batch says which retirement to correct" {
  with_server(() => {
    manager = hired("wanjiku", "manager")
    deep = "old{"/d".repeat(30)}"
    upload_all(manager, "a/1=x a/sub/4=w b/1=x b/2=y c/1=x c/2=y c/3=z")
    upload_all(manager, "{deep}/again=x {deep}/deed=deed {deep}/map=map")

    expect refusal_of(manager, [("a", "c"), ("b", "nope")])
      == (404, "no_such_folder", "retirements[1].keep", none)
    expect refusal_of(manager, [("a", "c"), ("gone", "nope")])
      == (404, "no_such_folder", "retirements[1].retire", none)
    expect refusal_of(manager, [("a", "c"), ("b", "c"), ("a/sub", "c")])
      == (400, "retired_twice", "retirements[2].retire", none)
    expect refusal_of(manager, [("b", "c"), ("a", "b")])
      == (409, "kept_folder_retired", "retirements[1].keep", none)
    expect refusal_of(manager, [("a", "c"), ("old", "c")])
      == (409, "path_too_long", "retirements[1].retire", some("{deep}/deed"))
    expect refusal_of(manager, [("old", "c"), ("a", "a")])
      == (409, "kept_folder_retired", "retirements[1].keep", none)

    // An overlap is found before a later retirement's missing folder, but not before its own.
    expect refusal_of(manager, [("a", "c"), ("a", "c"), ("gone", "c")])
      == (400, "retired_twice", "retirements[1].retire", none)
    expect refusal_of(manager, [("a", "c"), ("a", "nope")])
      == (404, "no_such_folder", "retirements[1].keep", none)
  })
}

test "a refused batch gives the whole of the longest path, whatever is in it" {
  with_server(() => {
    manager = log_in("amina")
    path = "old/\"50%\" \{a}\\{"é".repeat(505)}"
    expect path.size == 1024
    upload_all(manager, "new/a=ledger {path.percent_encode().replace("%2F", "/")}=deed")
    expect refusal_of(manager, [("old", "new")])
      == (409, "path_too_long", "retirements[0].retire", some(path))
  })
}

test "two managers who each retire the other's choice don't both succeed" {
  with_server(() => {
    managers = [hired("wanjiku", "manager"), hired("kamau", "manager")]
    upload_all(managers[0], "a/1=x b/1=x")
    bodies = [choices([("a", "b")]), choices([("b", "a")])]
    statuses = simulate(
      only: [],
      () => tasks.map_index(2, i => managers[i].post("/retirements", bodies[i]).status()),
    )
    expect statuses.sorted() == [201, 404] and live_paths(managers[0]).size == 1
  })
}

// Each fault is tried at each write: a crash, a power loss, a full disk and a failed sync.
test "whatever fails, retiring the last two copies at once leaves one" {
  with_server(() => {
    manager = log_in("amina")
    upload_all(manager, "a/1=deed b/1=deed keep/1=ledger")
    _ = simulate(() => tasks.map(["a", "b"], folder => retire_once(manager, folder)))
    expect live_paths(manager).any(path => download(manager, path) == "deed")

    expect ["a", "b"].all(folder => retire_once(manager, folder).status() == 201)
    expect live_paths(manager).map(path => download(manager, path)) == ["ledger", "deed"]
  })
}

fn retire_once(manager: TestClient, folder: Str) -> Reply {
  manager.with_header("idempotency-key", folder).post("/retirements", choices([(folder, "keep")]))
}

test "a clerk can find and download a retired file after a power loss" {
  with_server(() => {
    (manager, clerk) = (hired("wanjiku", "manager"), hired("otieno", "clerk"))
    upload_all(clerk, "loans/a=ledger old/a=ledger old/b=deed backup/a=ledger")
    id = retired(manager, "old", "loans")
    other_id = retired(manager, "backup", "loans")
    power_loss()
    start([])

    listed = clerk.get("/retirements")
    expect listed.text_at("retirements.0.folder") == "backup"
      and listed.text_at("retirements.1.id") == id
    files = clerk.get("/retirements/{id}/files")
    expect files.int_at("files.size") == 2 and files.text_at("files.1.path") == "old/b"
    expect files.text_at("files.1.rescued_to") == "loans/rescued from old/b"
    expect clerk.get("/retirements/{id}/files/old/a").body == "ledger"
    for path in ["/files/old/a", "/retirements/{other_id}/files/old/a", "/retirements/z/files"] {
      expect clerk.get(path).status() == 404
    }
  })
}

test "a manager restores a folder once, and its rescued files stay" {
  with_server(() => {
    manager = hired("wanjiku", "manager")
    upload_all(manager, "loans/a=ledger old/a=ledger old/b=deed")
    restore = "/retirements/{retired(manager, "old", "loans")}/restore"
    expect hired("otieno", "clerk").post(restore, "").status() == 403

    statuses = simulate(only: [], () => tasks.map_index(2, _ => manager.post(restore, "").status()))
    expect statuses.sorted() == [200, 409]
    expect live_paths(manager) == ["loans/a", "loans/rescued from old/b", "old/a", "old/b"]
    expect manager.get("/retirements").text_at("retirements.0.restored.by") == "wanjiku"

    kill()
    start([])
    expect download(manager, "old/a") == "ledger" and download(manager, "old/b") == "deed"
  })
}

test "a restore that would overwrite a file is refused, and can go elsewhere" {
  with_server(() => {
    manager = hired("wanjiku", "manager")
    upload_all(manager, "loans/a=ledger old/a=ledger old/b=ledger")
    restore = "/retirements/{retired(manager, "old", "loans")}/restore"
    upload_all(manager, "old/b=newer")
    expect manager.post(restore, "").text_at("error") == "path_taken"
    expect manager.post("{restore}?to=loans/a", "").text_at("error") == "path_taken"
    expect manager.post("{restore}?to={"n".repeat(1023)}", "").text_at("error") == "path_too_long"
    expect manager.post("{restore}?to=back/again", "").text_at("restored.to") == "back/again"
    expect live_paths(manager) == ["back/again/a", "back/again/b", "loans/a", "old/b"]
    expect download(manager, "old/b") == "newer"
  })
}

test "a restore is refused if its files couldn't be downloaded from that folder" {
  with_server(() => {
    manager = log_in("amina")
    upload_all(manager, "loans/a=ledger old/a=ledger")
    id = retired(manager, "old", "loans")
    for to in ["back\r", "..\\back"] {
      expect manager.post("/retirements/{id}/restore?to={to.percent_encode()}", "").status() == 400
    }

    expect manager.get("/retirements/{id}/files/old/a").body == "ledger"
  })
}

// The pieces of a name, with more weight on those that mean something in a URL.
type NamePiece = dot | dots | slash | backslash | semicolon | ascii(u8) | other(Char)
type DrawnName = List<NamePiece> where 1 <= it.size <= 4

fn spell(name: DrawnName) -> Text {
  name
    .map(piece => match piece {
      :dot => "."
      :dots => ".."
      :slash => "/"
      :backslash => "\\"
      :semicolon => ";"
      :ascii(byte) => "{Char(byte % 128)}"
      :other(char) => "{char}"
    })
    .join("")
}

test "a restore takes just the folders that an upload does, and its files can be downloaded" (
  names: [DrawnName; 8],
) {
  with_server(() => {
    manager = log_in("amina")
    upload_all(manager, "loans/a=ledger")
    for at, name in names {
      upload_all(manager, "old/a=ledger")
      id = retired(manager, "old", "loans")
      to = "{at}/{spell(name)}".percent_encode()
      in_path = to.replace("%2F", "/")
      restored = manager.post("/retirements/{id}/restore?to={to}", "")
      if upload(manager, "{in_path}/b", "minutes").status() == 201 {
        expect restored.status() == 200 and download(manager, "{in_path}/a") == "ledger"
      } else {
        expect restored.status() == 400
        expect manager.get("/retirements/{id}/files/old/a").body == "ledger"
      }
    }
  })
}

test "a manager marks live folders that don't overlap, and the marks last" {
  with_server(() => {
    (manager, clerk) = (set_up_masters(), hired("otieno", "clerk"))
    listed = clerk.get("/masters")
    expect listed.text_at("masters.0.marked.by") == "wanjiku"
    expect listed.text_at("masters.0.marked.at").starts_with("2027-03-01T09:")

    scenarios.wait(1m)
    again = mark(log_in("amina"), "loans")
    expect again.status() == 200 and again.body == listed.json_at("masters.0")
    for path in ["loans/2019", "office"] {
      refused = mark(manager, path)
      expect refused.status() == 409 and refused.text_at("error") == "masters_overlap"
    }

    for path in ["nope", "old/a", "loans/nope", "old/", "n".repeat(1025)] {
      refused = mark(manager, path)
      expect refused.status() == 404 and refused.text_at("error") == "no_such_folder"
    }

    for path in ["old", "loans/2019", "office", "n".repeat(1025)] {
      expect manager.delete("/masters/{path}").status() == 404
    }

    expect mark(clerk, "old").status() == 403 and clerk.delete("/masters/loans").status() == 403

    power_loss()
    start([])
    expect master_paths(clerk) == ["loans", "office/members"]
    expect clerk.get("/masters").body == listed.body
    expect manager.delete("/masters/loans").status() == 204
    expect master_paths(clerk) == ["office/members"]
  })
}

test "masters are listed in the order of their files" {
  with_server(() => {
    manager = log_in("amina")
    for folder in ["old", "old%20(2)", "older"] {
      upload_letters(manager, "{folder}:a")
      expect mark(manager, folder).status() == 201
    }

    expect master_paths(manager) == ["old (2)", "old", "older"]
  })
}

test "there can be 100 masters, and no more" {
  with_server(() => {
    manager = log_in("amina")
    for i in 0..=100 { upload_letters(manager, "{i}/sub:a") }
    for i in 0..100 { expect mark(manager, "{i}").status() == 201 }

    refused = mark(manager, "100")
    expect refused.status() == 409 and refused.text_at("error") == "too_many_masters"
    expect mark(manager, "0").status() == 200 and mark(manager, "nope").status() == 404
    expect mark(manager, "0/sub").text_at("error") == "masters_overlap"
    expect manager.delete("/masters/0").status() == 204 and mark(manager, "100").status() == 201
  })
}

test "of two overlapping folders that are marked at the same moment, one becomes a master" {
  with_server(() => {
    manager = log_in("amina")
    upload_letters(manager, "loans/2019:a")
    statuses = simulate(
      only: [],
      () => tasks.map(["loans", "loans/2019"], path => mark(manager, path).status()),
    )
    expect statuses.sorted() == [201, 409] and master_paths(manager).size == 1
  })
}

test "a batch that would take files out of a master is refused until it's unmarked" {
  with_server(() => {
    manager = set_up_masters()
    expect refusal_of(manager, [("old", "loans"), ("loans", "backup")])
      == (409, "master_protected", "retirements[1].retire", none)
    expect refusal_of(manager, [("office", "backup")])
      == (409, "master_protected", "retirements[0].retire", none)
    expect refusal_of(manager, [("loans/old", "office/members")])
      == (409, "master_protected", "retirements[0].keep", none)

    expect manager.delete("/masters/office/members").status() == 204
    expect manager.post("/retirements", choices([("office", "backup")])).status() == 201
  })
}

test "a folder that's marked and retired at the same moment ends up as just one of those" {
  with_server(() => {
    manager = log_in("amina")
    upload_letters(manager, "loans:a backup:a")
    statuses = simulate(only: [], () => tasks.map_index(2, i => match i {
      0 => mark(manager, "loans").status()
      else => manager.post("/retirements", choices([("loans", "backup")])).status()
    }))

    if statuses == [201, 409] {
      expect master_paths(manager) == ["loans"] and live_paths(manager) == ["backup/a", "loans/a"]
    } else {
      expect statuses == [404, 201] and master_paths(manager).is_empty()
    }
  })
}

// Lists a preview's `rescued` or `elsewhere` files, each as "PATH > LIVE_COPY".
fn previewed_files(manager: TestClient, pairs: [(Str, Str)], list: Str) -> List<Text> {
  preview = json.parse(manager.post("/retirements/preview", choices(pairs)).body)
  var files = List<Text>()
  for retirement in preview.at("retirements").items() {
    for file in retirement.at(list).items() {
      files.push("{file.at("path").text()} > {file.at("live_copy").text()}")
    }
  }

  files
}

test "when a master is kept, only a copy in a master spares a file from rescue" {
  with_server(() => {
    manager = set_up_masters()
    expect previewed_files(manager, [("tmp", "loans/2019")], "rescued")
      == ["tmp/y > loans/2019/rescued from tmp/y", "tmp/z > loans/2019/rescued from tmp/z"]
    expect previewed_files(manager, [("tmp", "loans/2019")], "elsewhere")
      == ["tmp/m > loans/old/m", "tmp/x > loans/old/x"]

    order = previewed(manager, "tmp", "loans/2019")
    expect manager.delete("/masters/loans").status() == 204
    refused = manager.post("/retirements", order)
    expect refused.status() == 409 and refused.text_at("error") == "stale_preview"
  })
}

test "a copy counts by where it is, even one that the same batch rescued" {
  with_server(() => {
    manager = set_up_masters()
    expect previewed_files(manager, [("loans/old", "loans")], "rescued")
      == ["loans/old/m > loans/rescued from old/m", "loans/old/x > loans/rescued from old/x"]

    (y, z) = ("old/y > loans/rescued from old/y", "tmp/z > backup/rescued from tmp/z")
    expect previewed_files(manager, [("tmp", "backup"), ("old", "loans")], "rescued")
      == ["tmp/y > backup/rescued from tmp/y", z, y]
    expect previewed_files(manager, [("old", "loans"), ("tmp", "backup")], "rescued") == [y, z]
  })
}

test "a master keeps a content whose last two copies there are retired at the same moment" {
  with_server(() => {
    manager = log_in("amina")
    upload_letters(manager, "loans:a loans/old:x loans/older:x backup:x")
    expect mark(manager, "loans").status() == 201
    _ = simulate(
      only: [],
      () => tasks.map(["loans/old", "loans/older"], folder => retired(manager, folder, "loans")),
    )
    expect live_paths(manager).map(path => download(manager, path)) == ["x", "a", "x"]
  })
}

// The report's first identical and contained pairs.
fn first_pairs(client: TestClient) -> List<Text> {
  report = client.get("/matches")
  ["identical.0", "contained.0"].map(pair => {
    "{report.text_at("{pair}.folder.path")} > {report.text_at("{pair}.other.path")}"
  })
}

test "the report prefers a master as the other folder" {
  with_server(() => {
    manager = log_in("amina")
    upload_letters(manager, "backup:abc office/loans:abc office/hr:h part:a tmp:az")
    expect first_pairs(manager) == ["office/loans > backup", "part > tmp"]
    expect mark(manager, "office/loans").status() == 201
    expect first_pairs(manager) == ["backup > office/loans", "part > office/loans"]
  })
}

// The plan's retirements, each as "RETIRE for KEEP".
fn planned(manager: TestClient, query: Str) -> List<Text> {
  retirements = json.decode<List<Choice>>(manager.get("/plan?{query}").json_at("retirements"))
  retirements.map(choice => "{choice.retire} for {choice.keep}")
}

test "a plan changes nothing, is accepted as it stands, and leaves nothing more to plan" {
  with_server(() => {
    manager = set_up_masters()
    before = manager.get("/files").body
    expect planned(manager, "")
      == ["backup/loans for loans", "old for loans/2019", "backup/members for office/members"]
    plan = manager.get("/plan")
    expect plan.json_at("skipped") == "[]" and plan.int_at("remaining") == 0
    expect manager.get("/files").body == before

    expect manager.post("/retirements", "\{\"retirements\":{plan.json_at("retirements")}}").status()
      == 201
    expect live_paths(manager).filter(path => path.contains("rescued"))
      == ["loans/2019/rescued from old/y"]
    expect manager.get("/plan").body == `{"retirements":[],"skipped":[],"remaining":0}`
  })
}

test "a manager chooses a plan's coverage, folder and limit" {
  with_server(() => {
    manager = set_up_masters()
    (first, last) = ("backup/loans for loans", "backup/members for office/members")
    for query in ["coverage=81", "under=backup"] { expect planned(manager, query) == [first, last] }
    expect planned(manager, "coverage=50")
      == [first, "old for loans/2019", "tmp for loans/old", last]
    expect planned(manager, "limit=1") == [first]
    expect manager.get("/plan?limit=1").int_at("remaining") == 2

    for query in ["coverage=0", "coverage=101", "limit=0", "limit=1001", "under=backup/"] {
      expect manager.get("/plan?{query}").status() == 400
    }

    expect hired("otieno", "clerk").get("/plan").status() == 403
  })
}

test "a plan leaves someone's own work alone, and skips a folder that can't be rescued" {
  with_server(() => {
    manager = log_in("amina")
    upload_letters(manager, "loans:abcdefgh staff/copy:abcdefgh staff/letters:z old:ab")
    upload_letters(manager, "deep:abcd deep{"/sub".repeat(30)}:y")
    expect planned(manager, "").is_empty()

    expect mark(manager, "loans").status() == 201
    expect planned(manager, "") == ["staff/copy for loans", "old for loans"]
    plan = manager.get("/plan")
    expect plan.json_at("skipped") == `["deep"]` and plan.int_at("remaining") == 0
  })
}

test "an empty file that a master also has doesn't put someone's own work in the plan" {
  with_server(() => {
    manager = log_in("amina")
    upload_letters(manager, "loans/2019:abcd jane/copy:abcd jane/work:x")
    upload_all(manager, "jane/work/empty= loans/empty= todo/empty=")
    expect mark(manager, "loans").status() == 201
    expect planned(manager, "") == ["jane/copy for loans/2019"]
  })
}

test "an empty file doesn't keep a copy out of the plan, and is still rescued" {
  with_server(() => {
    manager = log_in("amina")
    upload_letters(manager, "loans/2019:abcd old:a")
    upload_all(manager, "old/empty=")
    expect mark(manager, "loans").status() == 201
    expect planned(manager, "") == ["old for loans/2019"]

    _ = retired(manager, "old", "loans/2019")
    expect rescued_paths(manager) == ["loans/2019/rescued from old/empty"]
  })
}

const copy_of_y = "loans/rescued from old/2019/y"
const copy_of_x = "loans/rescued from old/x"
const copy_of_z = "loans/rescued from tmp/z"

// Retires "old" and "tmp" together, which rescues those three copies. Returns a manager, and the
// two retirements' URLs.
fn set_up_mistake() -> (TestClient, Text, Text) {
  manager = hired("wanjiku", "manager")
  upload_letters(manager, "loans:ab old/2019:y old:ax tmp:xz")
  done = manager.post("/retirements", choices([("old", "loans"), ("tmp", "loans")]))
  expect rescued_paths(manager) == [copy_of_y, copy_of_x, copy_of_z]
  (old_id, tmp_id) = (done.text_at("retirements.0.id"), done.text_at("retirements.1.id"))
  (manager, "/retirements/{old_id}", "/retirements/{tmp_id}")
}

test "an undo takes back its own rescued copies, and lasts" {
  with_server(() => {
    (manager, old_url, _) = set_up_mistake()
    done = manager.post("{old_url}/{undo}", "")
    expect done.status() == 200 and done.int_at("rescued") == 2 and done.int_at("removed") == 2
    paths = live_paths(manager)
    expect paths == ["loans/a", "loans/b", copy_of_z, "old/2019/y", "old/a", "old/x"]

    kill()
    start([])
    scenarios.wait(48h)  // The store has now deleted any bytes that it thinks are unused.
    expect live_paths(manager) == paths and download(manager, "old/x") == "x"

    // Only the restore's own reply has `removed`.
    listed = manager.get("/retirements")
    expect listed.int_at("retirements.size") == 2
    expect listed.json_at("retirements.1") == done.body.replace(`,"removed":2`, "")
  })
}

test "undoing a whole batch leaves just what was uploaded" {
  with_server(() => {
    (manager, old_url, tmp_url) = set_up_mistake()
    expect removed_by(manager, "{tmp_url}/{undo}") == 1
    expect rescued_paths(manager) == [copy_of_y, copy_of_x]
    expect removed_by(manager, "{old_url}/{undo}") == 2
    expect live_paths(manager)
      == ["loans/a", "loans/b", "old/2019/y", "old/a", "old/x", "tmp/x", "tmp/z"]
  })
}

test "a restore keeps the rescued copies by default, and can't be undone afterwards" {
  with_server(() => {
    (manager, old_url, _) = set_up_mistake()
    expect removed_by(manager, "{old_url}/restore{each("", "?rescued=keep")}") == 0
    refused = manager.post("{old_url}/{undo}", "")
    expect refused.status() == 409 and refused.text_at("error") == "already_restored"
    expect rescued_paths(manager) == [copy_of_y, copy_of_x, copy_of_z]
  })
}

test "an undo needs a manager and the exact word, and can go to another folder" {
  with_server(() => {
    (manager, old_url, _) = set_up_mistake()
    for word in ["yes", "", "Remove", "1"] {
      expect manager.post("{old_url}/restore?rescued={word}", "").status() == 400
    }

    expect hired("otieno", "clerk").post("{old_url}/{undo}", "").status() == 403
    expect removed_by(manager, "{old_url}/{undo}&to=back") == 2
    expect live_paths(manager)
      == ["back/2019/y", "back/a", "back/x", "loans/a", "loans/b", copy_of_z]
  })
}

test "a misplaced or misspelled option doesn't use up the restore" {
  with_server(() => {
    (manager, clerk) = (log_in("amina"), hired("otieno", "clerk"))
    upload_letters(manager, "loans:a old:x")
    restore = "/retirements/{retired(manager, "old", "loans")}/restore"
    for (query, body, body_type) in [
      ("", "rescued=remove", scenarios.BodyType.form),
      ("", "to=back", :form),
      ("", `{"rescued":"remove"}`, :json),
      ("?rescue=remove", "", :form),
      ("?rescued=remove&too=back", "", :form),
    ] {
      expect_options_refused(manager.post(restore + query, body, body_type))
      expect clerk.post(restore + query, body, body_type).status() == 403
      expect anonymous().post(restore + query, body, body_type).status() == 401
    }

    expect removed_by(manager, "{restore}?rescued=remove") == 1
  })
}

fn expect_options_refused(reply: Reply) {
  expect reply.status() == 400
  expect reply.text_at("message")
    == "a restore takes just `to` and `rescued`, in the query, and no body"
}

// Something that a restore doesn't take. A huge body is over the server's limit.
type Extra = parameter(DrawnName) | misspelled(u8) | body(DrawnName) | huge_body

const misspellings: List<Text> = ["To=back", "rescued%20=remove", "to[]=back", "remove", "=back"]

test "a restore with anything but its own options is refused, and changes nothing" (
  extras: [Extra; 8],
  spelling: u8,
) {
  with_server(() => {
    (manager, old_url, _) = set_up_mistake()
    clerk = hired("otieno", "clerk")
    queries: List<Text> = ["", "to=", "rescued=remove", "&%74o=a%26b%3Dc&&rescued=keep&"]
    query = queries[Int(spelling) % queries.size]
    lists: List<Text> = ["/files", "/retirements", "{old_url}/files"]
    before = lists.map(list => manager.get(list).body)
    for extra in extras {
      sent: (Text, Text) = match extra {
        :parameter(name) => ("{spell(name).percent_encode()}_=1&{query}", "")
        :misspelled(at) => ("{query}&{misspellings[Int(at) % misspellings.size]}", "")
        :body(text) => (query, spell(text))
        :huge_body => (query, " ".repeat(70_000))
      }

      (url, body) = ("{old_url}/restore?{sent.0}", sent.1)
      expect_options_refused(manager.post(url, body))
      expect clerk.post(url, body).status() == 403 and anonymous().post(url, body).status() == 401
    }

    expect lists.map(list => manager.get(list).body) == before
    expect manager.post("{old_url}/restore?{query}", "").status() == 200
  })
}

test "an undo leaves the files that were added beside its copies" {
  with_server(() => {
    (manager, old_url, _) = set_up_mistake()
    upload_letters(manager, "loans/rescued%20from%20old:n loans/rescued%20from%20old/more:x")
    expect removed_by(manager, "{old_url}/{undo}") == 2
    expect rescued_paths(manager)
      == ["loans/rescued from old/more/x", "loans/rescued from old/n", copy_of_z]
  })
}

test "an undo is refused just as a restore is, and then changes nothing" {
  with_server(() => {
    (manager, old_url, _) = set_up_mistake()
    upload_all(manager, "old/x=q")
    lists: List<Text> = ["/files", "/retirements", "{old_url}/files"]
    before = lists.map(list => manager.get(list).body)
    for (to, code) in [
      ("", "path_taken"),
      ("&to=loans/rescued%20from%20old/x", "path_taken"),  // Only its own copy is in the way.
      ("&to={"n".repeat(1023)}", "path_too_long"),
    ] {
      refused = manager.post("{old_url}/{undo}{to}", "")
      expect refused.status() == 409 and refused.text_at("error") == code
      expect refused.body == manager.post("{old_url}/restore?rescued=keep{to}", "").body
    }

    expect manager.post("/retirements/nope/{undo}", "").status() == 404
    expect lists.map(list => manager.get(list).body) == before
    expect manager.get("{old_url}/files").int_at("files.size") == 3
  })
}

test "an undo doesn't follow a copy that was rescued again, or take a file that replaced it" {
  with_server(() => {
    (manager, old_url, _) = set_up_mistake()
    id = retired(manager, "loans/rescued from old/2019", "loans")
    (is_replaced, in_url) = (each(false, true), copy_of_y.replace(" ", "%20"))
    if is_replaced { upload_all(manager, "{in_url}=q") }

    expect removed_by(manager, "{old_url}/{undo}") == 1
    expect download(manager, "loans/rescued from 2019/y") == "y"
    expect manager.get("/retirements/{id}/files/{in_url}").body == "y"
    if is_replaced { expect download(manager, copy_of_y) == "q" }
  })
}

test "an undo never removes a file that it has just restored" {
  with_server(() => {
    (manager, old_url, _) = set_up_mistake()
    upload_letters(manager, "hr:x")
    expect removed_by(manager, "{old_url}/{undo}&to=loans/rescued%20from%20old") == 0
    expect rescued_paths(manager) == [copy_of_y, "loans/rescued from old/a", copy_of_x, copy_of_z]
  })
}

test "an undo leaves a master's last copy of a content, even if another master has one" {
  with_server(() => {
    (manager, old_url, _) = set_up_mistake()
    master = each("loans", "loans/rescued%20from%20old")
    upload_letters(manager, "{master}/spare:x hr:y")
    for path in [master, "hr"] { expect mark(manager, path).status() == 201 }

    expect removed_by(manager, "{old_url}/{undo}") == 1
    paths = live_paths(manager)
    expect paths.has(copy_of_y) and paths.has("old/2019/y") and not paths.has(copy_of_x)
  })
}

test "an undo takes its copies from a master that gets the originals, or is unmarked first" {
  with_server(() => {
    (manager, old_url, tmp_url) = set_up_mistake()
    expect mark(manager, "loans").status() == 201
    expect removed_by(manager, "{old_url}/{undo}&to=loans/was") == 2

    expect manager.delete("/masters/loans").status() == 204
    expect removed_by(manager, "{tmp_url}/{undo}") == 1 and rescued_paths(manager).is_empty()
  })
}

test "of an undo, a restore and a retirement of its copies at the same moment, none loses a file" {
  with_server(() => {
    (manager, old_url, _) = set_up_mistake()
    replies = simulate(only: [], () => tasks.map_index(3, i => match i {
      0 => manager.post("{old_url}/{undo}", "")
      1 => manager.post("{old_url}/restore", "")
      else => manager.post("/retirements", choices([("loans/rescued from old", "loans")]))
    }))

    statuses = replies.map(reply => reply.status())
    expect statuses is [200, 409, 404] | [200, 409, 201] | [409, 200, 201]
    if statuses[0] == 200 {
      expect replies[0].int_at("removed") == if statuses[2] == 404 { 2 } else { 0 }
    }

    expect download(manager, "old/x") == "x" and download(manager, "old/2019/y") == "y"
  })
}

test "whatever fails, an undo is done whole or not at all" {
  set_time_limit(120s)
  with_server(() => {
    manager = log_in("amina")
    upload_letters(manager, "loans:a old:x")
    url = "/retirements/{retired(manager, "old", "loans")}/{undo}"
    once = manager.with_header("idempotency-key", "undo")
    _ = simulate(() => once.post(url, ""))
    paths = live_paths(manager)
    expect paths == ["loans/a", copy_of_x] or paths == ["loans/a", "old/x"]

    expect removed_by(once, url) == 1
    expect live_paths(manager) == ["loans/a", "old/x"] and download(manager, "old/x") == "x"
  })
}

// The next two tests find each route by themselves. If one of them can't make a request work, send
// that route one here.
fn set_up_office(name: Str) -> Customer {
  (manager, clerk) = (hired(name, "manager"), hired("{name}_clerk", "clerk"))
  _ = hire(log_in("amina"), "{name}_admin", "admin")
  leaver = hire(manager, "{name}_leaver", "clerk").text_at("id")
  _ = manager.delete("/staff/{leaver}")
  upload_all(clerk, "{name}/loans/a={name}_a {name}/backup/a={name}_a")
  _ = clerk.get("/files/{name}/loans/a")
  _ = manager.post("/retirements/preview", choices([("{name}/backup", "{name}/loans")]))
  upload_all(clerk, "{name}/old/a={name}_a {name}/old/b={name}_b")
  _ = manager.post("/retirements/{retired(manager, "{name}/old", "{name}/loans")}/restore", "")
  upload_all(clerk, "{name}/old/c={name}_c")
  _ = manager.post("/retirements/{retired(manager, "{name}/old", "{name}/loans")}/{undo}", "")
  upload_all(clerk, "{name}/tmp/d={name}_d")
  _ = manager.post(
    "/retirements/{retired(manager, "{name}/tmp", "{name}/loans")}/{undo}&to={name}/back",
    "",
  )
  id = retired(manager, "{name}/old", "{name}/loans")
  _ = clerk.get("/retirements/{id}/files/{name}/old/a")
  _ = mark(manager, "{name}/backup")
  _ = manager.delete("/masters/{name}/backup")
  _ = mark(manager, "{name}/loans")
  Customer {
    people: [manager, clerk],
    refused: [
      (clerk, "/staff/*"),
      (clerk, "POST /retirements/*"),
      (clerk, "PUT /masters/*"),
      (clerk, "DELETE /masters/*"),
      (clerk, "GET /plan"),
    ],
  }
}

test "strangers are refused everywhere, and clerks on managers' routes" {
  set_time_limit(5m)
  access_test.run(with_server, set_up_office, [:shared("/*")])
}

test "no sequence of requests breaks a rule" (seed: request_search.Seed) {
  request_search.run(with_server, seed, set_up_office)
}
