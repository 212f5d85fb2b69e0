// Previewing and applying retirements.
import tasks
import server/scenarios { Reply, TestClient }
import /src/main { with_server }
import ./steps {
  choices, download, hired, live_paths, log_in, previewed, refusal_of, retired, upload, upload_all,
  upload_new,
}

with scenarios

fn retire_once(manager: TestClient, folder: Str) -> Reply {
  manager.with_header("idempotency-key", folder).post("/retirements", choices([(folder, "keep")]))
}

test "a preview lists what the kept folder lacks, and changes nothing" {
  with_server(() => {
    manager = hired("wanjiku", "manager")
    upload_all(manager, "loans/a=ledger hr/b=cv old/a=ledger old/b=cv old/2019/c=deed")
    before = manager.get("/files")
    preview = manager.post("/retirements/preview", choices([("old", "loans")]))
    expect preview.int_at("retirements.0.files") == 3
    expect preview.json_at("retirements.0.rescued")
      == `[{"path":"old/2019/c","bytes":4,"live_copy":"loans/rescued from old/2019/c"}]`
    expect preview.json_at("retirements.0.elsewhere")
      == `[{"path":"old/b","bytes":2,"live_copy":"hr/b"}]`
    expect manager.get("/files").body == before.body
  })
}

test "a retirement carries the unique files over, and says who made it" {
  with_server(() => {
    manager = hired("wanjiku", "manager")
    upload_all(manager, "loans/a=ledger old/a=ledger old/b=deed")
    expect hired("otieno", "clerk").post("/retirements", choices([("old", "loans")])).status()
      == 403

    done = manager.post("/retirements", choices([("old", "loans")]))
    expect done.status() == 201 and done.text_at("retirements.0.retired.by") == "wanjiku"
    expect done.int_at("retirements.0.files") == 2 and done.int_at("retirements.0.rescued") == 1
    expect live_paths(manager) == ["loans/a", "loans/rescued from old/b"]
    expect download(manager, "loans/rescued from old/b") == "deed"
  })
}

test "a retirement that names a preview is refused once that's out of date" {
  with_server(() => {
    manager = hired("wanjiku", "manager")
    upload_all(manager, "loans/a=ledger old/a=ledger")
    stale = previewed(manager, "old", "loans")
    upload_all(manager, "old/b=deed")
    expect manager.post("/retirements", stale).text_at("error") == "stale_preview"
    expect live_paths(manager) == ["loans/a", "old/a", "old/b"]

    fresh = previewed(manager, "old", "loans")
    upload_all(manager, "loans/unrelated=minutes")
    expect manager.post("/retirements", fresh).status() == 201
  })
}

test "a preview goes out of date by changes outside the retired folder too" {
  with_server(() => {
    manager = log_in("amina")
    upload_all(manager, "loans/a=ledger hr/b=cv audit/c=report old/b=cv old/d=deed")
    stale = previewed(manager, "old", "loans")
    match each("kept", "third", "shelter", "moved") {
      "kept" => upload_all(manager, "loans/b=cv")
      "third" => upload_all(manager, "audit/d=deed")
      "shelter" => upload_new(manager, "loans/rescued from old/e", "minutes")
      else => _ = retired(manager, "hr", "audit")
    }

    before = live_paths(manager)
    expect manager.post("/retirements", stale).text_at("error") == "stale_preview"
    expect live_paths(manager) == before
  })
}

test "an upload that races a previewed retirement is never retired unseen" {
  with_server(() => {
    manager = log_in("amina")
    upload_all(manager, "loans/a=ledger old/a=ledger")
    order = previewed(manager, "old", "loans")
    statuses = simulate(only: [], () => tasks.map_index(2, i => match i {
      0 => upload(manager, "old/b", "deed").status()
      else => manager.post("/retirements", order).status()
    }))

    if statuses == [201, 201] {
      expect live_paths(manager) == ["loans/a", "old/b"]
    } else {
      expect statuses == [201, 409] and live_paths(manager) == ["loans/a", "old/a", "old/b"]
    }
  })
}

test "if one of several retirements is refused, none is applied" {
  with_server(() => {
    manager = hired("wanjiku", "manager")
    upload_all(manager, "a/1=x b/1=x c/1=x")
    for (second, code) in [
      (("b", "a"), "kept_folder_retired"),
      (("z", "b"), "no_such_folder"),
      (("a", "c"), "retired_twice"),
    ] {
      expect manager.post("/retirements", choices([("a", "b"), second])).text_at("error") == code
    }

    expect manager.post("/retirements", choices([])).status() == 400
    expect live_paths(manager) == ["a/1", "b/1", "c/1"]
  })
}

test "a refused batch says which retirement to correct" {
  with_server(() => {
    manager = hired("wanjiku", "manager")
    deep = "old{"/d".repeat(30)}"
    upload_all(manager, "a/1=x a/sub/4=w b/1=x b/2=y c/1=x c/2=y c/3=z")
    upload_all(manager, "{deep}/again=x {deep}/deed=deed {deep}/map=map")

    expect refusal_of(manager, [("a", "c"), ("b", "nope")])
      == (404, "no_such_folder", "retirements[1].keep", none)
    expect refusal_of(manager, [("a", "c"), ("gone", "nope")])
      == (404, "no_such_folder", "retirements[1].retire", none)
    expect refusal_of(manager, [("a", "c"), ("b", "c"), ("a/sub", "c")])
      == (400, "retired_twice", "retirements[2].retire", none)
    expect refusal_of(manager, [("b", "c"), ("a", "b")])
      == (409, "kept_folder_retired", "retirements[1].keep", none)
    expect refusal_of(manager, [("a", "c"), ("old", "c")])
      == (409, "path_too_long", "retirements[1].retire", some("{deep}/deed"))
    expect refusal_of(manager, [("old", "c"), ("a", "a")])
      == (409, "kept_folder_retired", "retirements[1].keep", none)

    // An overlap is found before a later retirement's missing folder, but not before its own.
    expect refusal_of(manager, [("a", "c"), ("a", "c"), ("gone", "c")])
      == (400, "retired_twice", "retirements[1].retire", none)
    expect refusal_of(manager, [("a", "c"), ("a", "nope")])
      == (404, "no_such_folder", "retirements[1].keep", none)
  })
}

test "a refused batch gives the whole of the longest path, whatever is in it" {
  with_server(() => {
    manager = log_in("amina")
    path = "old/\"50%\" \{a}\\{"é".repeat(505)}"
    expect path.size == 1024
    upload_all(manager, "new/a=ledger")
    upload_new(manager, path, "deed")
    expect refusal_of(manager, [("old", "new")])
      == (409, "path_too_long", "retirements[0].retire", some(path))
  })
}

test "two managers who each retire the other's choice don't both succeed" {
  with_server(() => {
    managers = [hired("wanjiku", "manager"), hired("kamau", "manager")]
    upload_all(managers[0], "a/1=x b/1=x")
    bodies = [choices([("a", "b")]), choices([("b", "a")])]
    statuses = simulate(
      only: [],
      () => tasks.map_index(2, i => managers[i].post("/retirements", bodies[i]).status()),
    )
    expect statuses.sorted() == [201, 404] and live_paths(managers[0]).size == 1
  })
}

// Each fault is tried at each write: a crash, a power loss, a full disk and a failed sync.
test "whatever fails, retiring the last two copies at once leaves one" {
  with_server(() => {
    manager = log_in("amina")
    upload_all(manager, "a/1=deed b/1=deed keep/1=ledger")
    _ = simulate(() => tasks.map(["a", "b"], folder => retire_once(manager, folder)))
    expect live_paths(manager).any(path => download(manager, path) == "deed")

    expect ["a", "b"].all(folder => retire_once(manager, folder).status() == 201)
    expect live_paths(manager).map(path => download(manager, path)) == ["ledger", "deed"]
  })
}
