// Sending a file again, which mends it if it was damaged.
import tasks
import server/scenarios { TestClient, kill, power_loss, start }
import /src/main { with_room_for, with_server }
import ./steps {
  download, hired, live_paths, log_in, mark, removed_by, retired, undo, upload, upload_all,
  upload_letters, upload_new,
}

with scenarios

type Damage = cut_short(at: u32) | altered(at: u32) | lengthened | deleted

// Where the files that begin with this content are on the server's disk.
fn stored_files(content: Str) -> List<Text> {
  scenarios.main_host().edit_disk(disk => disk.files.keys().filter(name => {
    name.starts_with("data/blobs/")
      and name != "data/blobs/-kit"
      and disk.files[name].starts_with(content)
  }))
}

// Uploads a store's first file, and returns where it is on the server's disk.
fn upload_first(client: TestClient, path: Str, content: Str) -> Text {
  upload_new(client, path, content)
  [stored] = stored_files(content) else panic("it's the only upload")
  stored
}

// Stops the server, damages a file on its disk, and starts it again.
fn damage(path: Str, how: Damage) {
  kill()
  scenarios.main_host().edit_disk(disk => {
    size = disk.files[path].size
    match how {
      :cut_short(at) => disk.files[path].truncate(Int(at) % size)
      :altered(at) => disk.files[path][Int(at) % size] ^= 1
      :lengthened => disk.files[path].push(0)
      :deleted => _ = disk.files.swap_remove(path)
    }
  })

  start([])
}

const ledger = "ledger".repeat(1000)

// What has become of "old/a". In the last four, its stored file also serves a second path.
type History = untouched | undone | rescued | restored | copy_retired | copy_moved

// Returns the file's live path.
fn History.act_out(self, manager: TestClient) -> Text {
  if self is :untouched { return "old/a" }
  url = "/retirements/{retired(manager, "old", "loans")}"
  if self is :rescued { return "loans/rescued from old/a" }
  _ = removed_by(manager, if self is :undone { "{url}/{undo}" } else { "{url}/restore" })
  if self is :copy_retired | :copy_moved {
    id = retired(manager, "loans/rescued from old", "old")
    if self is :copy_moved {
      _ = removed_by(manager, "/retirements/{id}/restore?to=moved")
    }
  }

  "old/a"
}

const file_sizes: List<Int> = [0, 1, 6000, 300_000]

test "sending a damaged file again mends it" {
  with_server(() => {
    clerk = hired("otieno", "clerk")
    stored = upload_first(clerk, "loans/a", ledger)
    if each(false, true) { expect mark(log_in("amina"), "loans").status() == 201 }
    damage(stored, each(Damage.cut_short(3000), :altered(3000), :deleted))
    expect clerk.get("/files/loans/a").status() == 503

    expect upload(clerk, "loans/a", "minutes").status() == 409
    expect upload(clerk, "loans/a", ledger).status() == 200
    expect download(clerk, "loans/a") == ledger
    power_loss()
    start([])
    expect download(clerk, "loans/a") == ledger
  })
}

test "when an upload succeeds, its path downloads as it was sent" (
  size: u8,
  harm: Damage?,
  is_full: Bool,
  has_key: Bool,
) {
  history = each(History.all)
  with_room_for(if is_full { 2 } else { 3 }, () => {
    manager = log_in("amina")
    sender = hired("otieno", "clerk").with_header("idempotency-key", if has_key { "a" } else { "" })
    content = "x".repeat(file_sizes[Int(size) % file_sizes.size])
    stored = upload_first(sender, "old/a", content)
    upload_letters(manager, "loans:b")
    path = history.act_out(manager)
    if harm is some(how) { damage(stored, how) }

    expect upload(sender, path, content).status() == 200
    expect download(manager, path) == content

    // It's mended wherever it was shared, and takes no new place in the store.
    if history is :rescued {
      id = manager.get("/retirements").text_at("retirements.0.id")
      expect removed_by(manager, "/retirements/{id}/{undo}") == 1
    }

    expect live_paths(manager).all(live => live == "loans/b" or download(manager, live) == content)
    expect upload(manager, "loans/c", "c").status() == if is_full { 507 } else { 201 }
  })
}

test "whatever fails as a file is mended, it's whole once an upload gets 200" {
  set_time_limit(120s)
  with_server(() => {
    amina = log_in("amina")
    damage(upload_first(amina, "loans/a", "ledger"), :altered(0))
    reply = simulate(() => upload(amina, "loans/a", "ledger"))
    if reply.end is not :status(200) { expect upload(amina, "loans/a", "ledger").status() == 200 }
    expect download(amina, "loans/a") == "ledger"
  })
}

test "whatever fails as a good file is sent again, it still downloads" {
  set_time_limit(120s)
  with_server(() => {
    amina = log_in("amina")
    upload_all(amina, "loans/a=ledger")
    _ = simulate(() => upload(amina, "loans/a", "ledger"))
    expect download(amina, "loans/a") == "ledger"
  })
}

test "uploads mend a damaged file that's restored to their path at the same moment" {
  with_server(() => {
    manager = log_in("amina")
    damage(upload_first(manager, "old/a", "ledger"), :deleted)
    upload_letters(manager, "loans:b")
    restore = "/retirements/{retired(manager, "old", "loans")}/restore"
    statuses = simulate(only: [], () => tasks.map_index(3, i => match i {
      0 | 1 => upload(manager.with_slow_body(1s), "old/a", "ledger").status()
      else => manager.post(restore, "").status()
    }))

    expect statuses == [200, 200, 200] and download(manager, "old/a") == "ledger"
  })
}

test "a file downloads while it's being sent again" {
  with_server(() => {
    amina = log_in("amina")
    upload_all(amina, "loans/a=ledger")
    replies = simulate(only: [], () => tasks.map_index(3, i => match i {
      0 | 1 => upload(amina, "loans/a", "ledger")
      else => amina.get("/files/loans/a")
    }))

    expect replies.all(reply => reply.status() == 200) and replies[2].body == "ledger"
  })
}

test "mending a rescued copy mends its retired original, but not a separate upload" {
  with_server(() => {
    manager = log_in("amina")
    upload_all(manager, "loans/a=a old/deed={ledger}")
    id = retired(manager, "old", "loans")
    upload_new(manager, "hr/deed", ledger)
    both = stored_files(ledger)
    expect both.size == 2
    for stored in both { damage(stored, :deleted) }

    expect upload(manager, "loans/rescued from old/deed", ledger).status() == 200
    expect manager.get("/retirements/{id}/files/old/deed").body == ledger
    expect manager.get("/files/hr/deed").status() == 503
  })
}

test "a download that's resumed starts from the beginning if the file was sent again" {
  with_server(() => {
    amina = log_in("amina")
    upload_new(amina, "loans/ledger", "abcdef")
    etag = amina.get("/files/loans/ledger").header("etag")
    resumer = amina.with_header("range", "bytes=2-").with_header("if-range", etag)
    rest = resumer.get("/files/loans/ledger")
    expect rest.status() == 206 and rest.body == "cdef"

    expect upload(amina, "loans/ledger", "abcdef").status() == 200
    whole = resumer.get("/files/loans/ledger")
    expect whole.status() == 200 and whole.body == "abcdef"
  })
}
