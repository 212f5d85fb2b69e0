// Marking masters, and what they change about retiring.
import json
import tasks
import server/scenarios { TestClient, power_loss, start }
import /src/main { with_server }
import ./steps {
  choices, download, hired, live_paths, log_in, mark, master_paths, previewed, refusal_of, retired,
  set_up_masters, upload_letters, upload_new,
}

with scenarios

// Lists a preview's `rescued` or `elsewhere` files, each as "PATH > LIVE_COPY".
fn previewed_files(manager: TestClient, pairs: [(Str, Str)], list: Str) -> List<Text> {
  preview = json.parse(manager.post("/retirements/preview", choices(pairs)).body)
  var files = List<Text>()
  for retirement in preview.at("retirements").items() {
    for file in retirement.at(list).items() {
      files.push("{file.at("path").text()} > {file.at("live_copy").text()}")
    }
  }

  files
}

test "a manager marks live folders that don't overlap, and the marks last" {
  with_server(() => {
    (manager, clerk) = (set_up_masters(), hired("otieno", "clerk"))
    listed = clerk.get("/masters")
    expect listed.text_at("masters.0.marked.by") == "wanjiku"
    expect listed.text_at("masters.0.marked.at").starts_with("2027-03-01T09:")

    scenarios.wait(1m)
    again = mark(log_in("amina"), "loans")
    expect again.status() == 200 and again.body == listed.json_at("masters.0")
    for path in ["loans/2019", "office"] {
      refused = mark(manager, path)
      expect refused.status() == 409 and refused.text_at("error") == "masters_overlap"
    }

    for path in ["nope", "old/a", "loans/nope", "old/", "n".repeat(1025)] {
      refused = mark(manager, path)
      expect refused.status() == 404 and refused.text_at("error") == "no_such_folder"
    }

    for path in ["old", "loans/2019", "office", "n".repeat(1025)] {
      expect manager.delete("/masters/{path}").status() == 404
    }

    expect mark(clerk, "old").status() == 403 and clerk.delete("/masters/loans").status() == 403

    power_loss()
    start([])
    expect master_paths(clerk) == ["loans", "office/members"]
    expect clerk.get("/masters").body == listed.body
    expect manager.delete("/masters/loans").status() == 204
    expect master_paths(clerk) == ["office/members"]
  })
}

test "masters are listed in the order of their files" {
  with_server(() => {
    manager = log_in("amina")
    for folder in ["old", "old (2)", "older"] {
      upload_new(manager, "{folder}/a", "a")
      expect mark(manager, folder).status() == 201
    }

    expect master_paths(manager) == ["old (2)", "old", "older"]
  })
}

test "there can be 100 masters, and no more" {
  with_server(() => {
    manager = log_in("amina")
    for i in 0..=100 { upload_letters(manager, "{i}/sub:a") }
    for i in 0..100 { expect mark(manager, "{i}").status() == 201 }

    refused = mark(manager, "100")
    expect refused.status() == 409 and refused.text_at("error") == "too_many_masters"
    expect mark(manager, "0").status() == 200 and mark(manager, "nope").status() == 404
    expect mark(manager, "0/sub").text_at("error") == "masters_overlap"
    expect manager.delete("/masters/0").status() == 204 and mark(manager, "100").status() == 201
  })
}

test "of two overlapping folders that are marked at the same moment, one becomes a master" {
  with_server(() => {
    manager = log_in("amina")
    upload_letters(manager, "loans/2019:a")
    statuses = simulate(
      only: [],
      () => tasks.map(["loans", "loans/2019"], path => mark(manager, path).status()),
    )
    expect statuses.sorted() == [201, 409] and master_paths(manager).size == 1
  })
}

test "a batch that would take files out of a master is refused until it's unmarked" {
  with_server(() => {
    manager = set_up_masters()
    expect refusal_of(manager, [("old", "loans"), ("loans", "backup")])
      == (409, "master_protected", "retirements[1].retire", none)
    expect refusal_of(manager, [("office", "backup")])
      == (409, "master_protected", "retirements[0].retire", none)
    expect refusal_of(manager, [("loans/old", "office/members")])
      == (409, "master_protected", "retirements[0].keep", none)

    expect manager.delete("/masters/office/members").status() == 204
    expect manager.post("/retirements", choices([("office", "backup")])).status() == 201
  })
}

test "a folder that's marked and retired at the same moment ends up as just one of those" {
  with_server(() => {
    manager = log_in("amina")
    upload_letters(manager, "loans:a backup:a")
    statuses = simulate(only: [], () => tasks.map_index(2, i => match i {
      0 => mark(manager, "loans").status()
      else => manager.post("/retirements", choices([("loans", "backup")])).status()
    }))

    if statuses == [201, 409] {
      expect master_paths(manager) == ["loans"] and live_paths(manager) == ["backup/a", "loans/a"]
    } else {
      expect statuses == [404, 201] and master_paths(manager).is_empty()
    }
  })
}

test "when a master is kept, only a copy in a master spares a file from rescue" {
  with_server(() => {
    manager = set_up_masters()
    expect previewed_files(manager, [("tmp", "loans/2019")], "rescued")
      == ["tmp/y > loans/2019/rescued from tmp/y", "tmp/z > loans/2019/rescued from tmp/z"]
    expect previewed_files(manager, [("tmp", "loans/2019")], "elsewhere")
      == ["tmp/m > loans/old/m", "tmp/x > loans/old/x"]

    order = previewed(manager, "tmp", "loans/2019")
    expect manager.delete("/masters/loans").status() == 204
    refused = manager.post("/retirements", order)
    expect refused.status() == 409 and refused.text_at("error") == "stale_preview"
  })
}

test "marking doesn't put a preview out of date if the batch would still do the same" {
  with_server(() => {
    manager = log_in("amina")
    upload_letters(manager, "loans:a old:ax hr:h")
    order = previewed(manager, "old", "loans")
    for path in ["hr", "loans"] { expect mark(manager, path).status() == 201 }
    expect manager.post("/retirements", order).status() == 201
  })
}

test "a copy counts by where it is, even one that the same batch rescued" {
  with_server(() => {
    manager = set_up_masters()
    expect previewed_files(manager, [("loans/old", "loans")], "rescued")
      == ["loans/old/m > loans/rescued from old/m", "loans/old/x > loans/rescued from old/x"]

    (y, z) = ("old/y > loans/rescued from old/y", "tmp/z > backup/rescued from tmp/z")
    expect previewed_files(manager, [("tmp", "backup"), ("old", "loans")], "rescued")
      == ["tmp/y > backup/rescued from tmp/y", z, y]
    expect previewed_files(manager, [("old", "loans"), ("tmp", "backup")], "rescued") == [y, z]
  })
}

test "a master keeps a content whose last two copies there are retired at the same moment" {
  with_server(() => {
    manager = log_in("amina")
    upload_letters(manager, "loans:a loans/old:x loans/older:x backup:x")
    expect mark(manager, "loans").status() == 201
    _ = simulate(
      only: [],
      () => tasks.map(["loans/old", "loans/older"], folder => retired(manager, folder, "loans")),
    )
    expect live_paths(manager).map(path => download(manager, path)) == ["x", "a", "x"]
  })
}
