// The report of matching folders.
import server/scenarios { Reply, TestClient }
import /src/main { with_server }
import ./steps { hired, log_in, mark, upload_all, upload_letters }

with scenarios

// The pairs of one kind, each as "FOLDER > OTHER".
fn pairs(report: Reply, kind: Str) -> List<Text> {
  List.filled_by(report.int_at("{kind}.size"), i => {
    "{report.text_at("{kind}.{i}.folder.path")} > {report.text_at("{kind}.{i}.other.path")}"
  })
}

// The report's first identical and contained pairs.
fn first_pairs(client: TestClient) -> List<Text> {
  report = client.get("/matches")
  [pairs(report, "identical")[0], pairs(report, "contained")[0]]
}

test "the report describes the largest identical pairs" {
  with_server(() => {
    clerk = hired("otieno", "clerk")
    upload_all(clerk, "loans/a=ledger loans/b=ledger old/c=ledger hr/x/1=cv hr/y/1=cv")
    report = clerk.get("/matches")
    expect report.int_at("identical.size") == 2
    expect report.json_at("identical.0.folder") == `{"path":"old","files":1,"contents":1,"bytes":6}`
    expect report.json_at("identical.0.other")
      == `{"path":"loans","files":2,"contents":1,"bytes":6}`
    expect report.json_at("identical.0.shared") == `{"contents":1,"bytes":6}`
    expect clerk.get("/matches?limit=1").int_at("identical.size") == 1
    expect clerk.get("/matches?under=hr").text_at("identical.0.folder.path") == "hr/y"
  })
}

test "the report finds a backup inside the folder that it was made from" {
  with_server(() => {
    clerk = hired("otieno", "clerk")
    upload_all(clerk, "loans/a=ledger loans/b=minutes loans/backup/c=ledger")
    report = clerk.get("/matches")
    expect report.int_at("identical.size") == 0 and report.int_at("contained.size") == 1
    expect report.text_at("contained.0.folder.path") == "loans/backup"
    expect report.text_at("contained.0.other.path") == "loans"
  })
}

test "the report finds folders that are 80% alike, unless it's asked for another share" {
  with_server(() => {
    clerk = hired("otieno", "clerk")
    for i in 0..9 { upload_all(clerk, "loans/{i}={i} old/{i}={i + 1}") }
    expect clerk.get("/matches").int_at("near.0.shared.contents") == 8
    expect clerk.get("/matches?similarity=81").int_at("near.size") == 0
    expect clerk.get("/matches?similarity=0").status() == 400
  })
}

test "the report prefers a master as the other folder" {
  with_server(() => {
    manager = log_in("amina")
    upload_letters(manager, "backup:abc office/loans:abc office/hr:h part:a tmp:az")
    expect first_pairs(manager) == ["office/loans > backup", "part > tmp"]
    expect mark(manager, "office/loans").status() == 201
    expect first_pairs(manager) == ["backup > office/loans", "part > office/loans"]
  })
}

test "names that differ only in case are two folders" {
  with_server(() => {
    amina = log_in("amina")
    upload_letters(amina, "Old:a old:a")
    expect pairs(amina.get("/matches"), "identical") == ["old > Old"]
  })
}

test "near pairs that tie are in the same order, whatever the limit" {
  with_server(() => {
    amina = log_in("amina")
    upload_letters(amina, "p:abcd q:cdx r:aby")
    expect pairs(amina.get("/matches?similarity=40"), "near") == ["r > p", "q > p"]
    expect pairs(amina.get("/matches?similarity=40&limit=1"), "near") == ["r > p"]
  })
}
