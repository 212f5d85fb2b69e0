// Uploading, listing and downloading files, and the limit on how many there are.
import tasks
import server/scenarios { TestClient, anonymous, kill, start }
import /src/main { with_room_for, with_server }
import ./steps { download, hired, live_paths, log_in, retired, upload, upload_all }

with scenarios

fn expect_full(client: TestClient) {
  refused = upload(client, "new/a", "minutes")
  expect refused.status() == 507 and refused.text_at("error") == "too_many_files"
  expect client.get("/files/new/a").status() == 404
}

test "an upload survives a crash, and sending it again changes nothing" {
  with_server(() => {
    amina = log_in("amina")
    path = "copy of backup/50% – a\\b#.txt"
    first = upload(amina, path, "abc")
    expect first.status() == 201 and first.int_at("bytes") == 3
    expect first.text_at("path") == path
    expect first.text_at("sha256").starts_with("ba7816bf8f01cfea")

    kill()
    start([])
    again = upload(amina, path, "abc")
    expect again.status() == 200 and again.body == first.body
  })
}

test "an upload never replaces a file or a folder" {
  with_server(() => {
    amina = log_in("amina")
    expect upload(amina, "old/a", "a").status() == 201
    for path in ["old/a", "old", "old/a/b"] {
      expect upload(amina, path, "b").text_at("error") == "path_taken"
    }

    statuses =
      simulate(only: [], () => tasks.map_index(2, i => upload(amina, "old/b", "{i}").status()))
    expect statuses.sorted() == [201, 409]
  })
}

test "an upload needs a login and a valid path" {
  with_server(() => {
    amina = log_in("amina")
    expect upload(anonymous(), "old/a", "a").status() == 401
    for path in ["old/", "old//a", "old/../a", "a/".repeat(32) + "a", "a".repeat(1025)] {
      expect upload(amina, path, "a").status() == 400
    }
  })
}

test "files are listed in pages, and come back as they were sent" {
  with_server(() => {
    amina = log_in("amina")
    for path in ["old/b/c", "old/a", "older/a"] { _ = upload(amina, path, "text of {path}") }
    _ = upload(amina, "empty", "")

    expect amina.get("/files").int_at("files.size") == 4
    first = amina.get("/files?under=old&limit=1")
    expect first.text_at("files.0.path") == "old/a"
    rest = amina.get("/files?under=old&from={first.text_at("next")}")
    expect rest.int_at("files.size") == 1 and rest.text_at("files.0.path") == "old/b/c"
    expect amina.get("/files?under=old&limit=1&from=old/b/c").text_at("files.0.path") == "old/a"

    expect amina.get("/files/old/b/c").body == "text of old/b/c"
    expect amina.get("/files/empty").status() == 200 and amina.get("/files/empty").body == ""
    expect amina.get("/files/old/b").status() == 404
  })
}

// slow/full_size.sh does this at the real limit.
test "a full store refuses new files, and still retires and restores" {
  with_room_for(4, () => {
    (manager, clerk) = (log_in("amina"), hired("otieno", "clerk"))
    upload_all(manager, "loans/a=ledger old/a=ledger")
    upload_all(clerk, "old/b=deed old/c=cv")
    expect_full(clerk)
    expect upload(clerk, "old/b", "deed").status() == 200

    id = retired(manager, "old", "loans")
    expect live_paths(clerk) == ["loans/a", "loans/rescued from old/b", "loans/rescued from old/c"]
    expect_full(clerk)
    kill()
    start([])
    expect_full(clerk)

    expect manager.post("/retirements/{id}/restore", "").status() == 200
    expect live_paths(clerk).map(path => download(clerk, path))
      == ["ledger", "deed", "cv", "ledger", "deed", "cv"]
    expect_full(manager)
  })
}

test "of the uploads that race for the last place in the store, one gets it" {
  with_room_for(2, () => {
    amina = log_in("amina")
    upload_all(amina, "old/a=ledger")
    statuses =
      simulate(only: [], () => tasks.map_index(3, i => upload(amina, "old/{i}", "{i}").status()))
    expect statuses.sorted() == [201, 507, 507] and live_paths(amina).size == 2
  })
}

test "a stranger can ask whether the server is up" {
  with_server(() => { expect anonymous().get("/healthz").status() == 200 })
}

test "a compressed upload is refused" {
  with_server(() => {
    amina = log_in("amina")
    gzipped_a: List<u8> = [
      0x1f, 0x8b, 0x08, 0x00, 0x00, 0x00, 0x00, 0x00, 0x02, 0x03, 0x4b, 0x04, 0x00, 0x43, 0xbe,
      0xb7, 0xe8, 0x01, 0x00, 0x00, 0x00,
    ]
    sender = amina.with_header("content-encoding", "gzip")
    expect sender.call_with_bytes("PUT", "/files/loans/a", gzipped_a).status() == 415
    expect live_paths(amina).is_empty()
  })
}
