// The plan for cleaning up around the masters.
import json
import server/scenarios { TestClient }
import /src/main { with_server }
import /src/retire { Choice }
import ./steps {
  hired, live_paths, log_in, mark, rescued_paths, retired, set_up_masters, upload_all,
  upload_letters,
}

with scenarios

// The plan's retirements, each as "RETIRE for KEEP".
fn planned(manager: TestClient, query: Str) -> List<Text> {
  retirements = json.decode<List<Choice>>(manager.get("/plan?{query}").json_at("retirements"))
  retirements.map(choice => "{choice.retire} for {choice.keep}")
}

test "a plan changes nothing, is accepted as it stands, and leaves nothing more to plan" {
  with_server(() => {
    manager = set_up_masters()
    before = manager.get("/files").body
    expect planned(manager, "")
      == ["backup/loans for loans", "old for loans/2019", "backup/members for office/members"]
    plan = manager.get("/plan")
    expect plan.json_at("skipped") == "[]" and plan.int_at("remaining") == 0
    expect manager.get("/files").body == before

    expect manager.post("/retirements", "\{\"retirements\":{plan.json_at("retirements")}}").status()
      == 201
    expect live_paths(manager).filter(path => path.contains("rescued"))
      == ["loans/2019/rescued from old/y"]
    expect manager.get("/plan").body == `{"retirements":[],"skipped":[],"remaining":0}`
  })
}

test "a manager chooses a plan's coverage, folder and limit" {
  with_server(() => {
    manager = set_up_masters()
    (first, last) = ("backup/loans for loans", "backup/members for office/members")
    for query in ["coverage=81", "under=backup"] { expect planned(manager, query) == [first, last] }
    expect planned(manager, "coverage=50")
      == [first, "old for loans/2019", "tmp for loans/old", last]
    expect planned(manager, "limit=1") == [first]
    expect manager.get("/plan?limit=1").int_at("remaining") == 2

    for query in ["coverage=0", "coverage=101", "limit=0", "limit=1001", "under=backup/"] {
      expect manager.get("/plan?{query}").status() == 400
    }

    expect hired("otieno", "clerk").get("/plan").status() == 403
  })
}

test "a plan leaves someone's own work alone, and skips a folder that can't be rescued" {
  with_server(() => {
    manager = log_in("amina")
    upload_letters(manager, "loans:abcdefgh staff/copy:abcdefgh staff/letters:z old:ab")
    upload_letters(manager, "deep:abcd deep{"/sub".repeat(30)}:y")
    expect planned(manager, "").is_empty()

    expect mark(manager, "loans").status() == 201
    expect planned(manager, "") == ["staff/copy for loans", "old for loans"]
    plan = manager.get("/plan")
    expect plan.json_at("skipped") == `["deep"]` and plan.int_at("remaining") == 0
  })
}

test "an empty file that a master also has doesn't put someone's own work in the plan" {
  with_server(() => {
    manager = log_in("amina")
    upload_letters(manager, "loans/2019:abcd jane/copy:abcd jane/work:x")
    upload_all(manager, "jane/work/empty= loans/empty= todo/empty=")
    expect mark(manager, "loans").status() == 201
    expect planned(manager, "") == ["jane/copy for loans/2019"]
  })
}

test "an empty file doesn't keep a copy out of the plan, and is still rescued" {
  with_server(() => {
    manager = log_in("amina")
    upload_letters(manager, "loans/2019:abcd old:a")
    upload_all(manager, "old/empty=")
    expect mark(manager, "loans").status() == 201
    expect planned(manager, "") == ["old for loans/2019"]

    _ = retired(manager, "old", "loans/2019")
    expect rescued_paths(manager) == ["loans/2019/rescued from old/empty"]
  })
}

// README.md warns of this.
test "a desktop.ini that a master also has puts someone's own work in the plan" {
  with_server(() => {
    manager = log_in("amina")
    upload_letters(manager, "loans/2019:abcd jane/copy:abcd jane/work:x")
    upload_all(manager, "loans/desktop.ini=ini jane/work/desktop.ini=ini")
    expect mark(manager, "loans").status() == 201
    expect planned(manager, "") == ["jane for loans"]
  })
}
