// Undoing a retirement, which is a restore that also removes the rescued copies.
import tasks
import server/scenarios { kill, start }
import /src/main { with_server }
import ./steps {
  choices, copy_of_x, copy_of_y, copy_of_z, download, expect_no_change, hired, in_url, live_paths,
  log_in, mark, removed_by, rescued_paths, retired, set_up_mistake, undo, upload_all,
  upload_letters, upload_new,
}

with scenarios

test "an undo takes back its own rescued copies, and lasts" {
  with_server(() => {
    (manager, old_url, _) = set_up_mistake()
    done = manager.post("{old_url}/{undo}", "")
    expect done.status() == 200 and done.int_at("rescued") == 2 and done.int_at("removed") == 2
    paths = live_paths(manager)
    expect paths == ["loans/a", "loans/b", copy_of_z, "old/2019/y", "old/a", "old/x"]

    kill()
    start([])
    scenarios.wait(48h)  // The store has now deleted any bytes that it thinks are unused.
    expect live_paths(manager) == paths and download(manager, "old/x") == "x"

    // Only the restore's own reply has `removed`.
    listed = manager.get("/retirements")
    expect listed.int_at("retirements.size") == 2
    expect listed.json_at("retirements.1") == done.body.replace(`,"removed":2`, "")
  })
}

test "undoing a whole batch leaves just what was uploaded" {
  with_server(() => {
    (manager, old_url, tmp_url) = set_up_mistake()
    expect removed_by(manager, "{tmp_url}/{undo}") == 1
    expect rescued_paths(manager) == [copy_of_y, copy_of_x]
    expect removed_by(manager, "{old_url}/{undo}") == 2
    expect live_paths(manager)
      == ["loans/a", "loans/b", "old/2019/y", "old/a", "old/x", "tmp/x", "tmp/z"]
  })
}

test "a restore keeps the rescued copies by default, and can't be undone afterwards" {
  with_server(() => {
    (manager, old_url, _) = set_up_mistake()
    expect removed_by(manager, "{old_url}/restore{each("", "?rescued=keep")}") == 0
    refused = manager.post("{old_url}/{undo}", "")
    expect refused.status() == 409 and refused.text_at("error") == "already_restored"
    expect rescued_paths(manager) == [copy_of_y, copy_of_x, copy_of_z]
  })
}

test "an undo needs a manager and the exact word, and can go to another folder" {
  with_server(() => {
    (manager, old_url, _) = set_up_mistake()
    for word in ["yes", "", "Remove", "1"] {
      expect manager.post("{old_url}/restore?rescued={word}", "").status() == 400
    }

    expect hired("otieno", "clerk").post("{old_url}/{undo}", "").status() == 403
    expect removed_by(manager, "{old_url}/{undo}&to=back") == 2
    expect live_paths(manager)
      == ["back/2019/y", "back/a", "back/x", "loans/a", "loans/b", copy_of_z]
  })
}

test "an undo leaves the files that were added beside its copies" {
  with_server(() => {
    (manager, old_url, _) = set_up_mistake()
    upload_new(manager, "loans/rescued from old/n", "n")
    upload_new(manager, "loans/rescued from old/more/x", "x")
    expect removed_by(manager, "{old_url}/{undo}") == 2
    expect rescued_paths(manager)
      == ["loans/rescued from old/more/x", "loans/rescued from old/n", copy_of_z]
  })
}

test "an undo is refused just as a restore is, and then changes nothing" {
  with_server(() => {
    (manager, old_url, _) = set_up_mistake()
    upload_all(manager, "old/x=q")
    expect_no_change(manager, () => {
      for (to, code) in [
        ("", "path_taken"),
        ("&to=loans/rescued%20from%20old/x", "path_taken"),  // Only its own copy is in the way.
        ("&to={"n".repeat(1023)}", "path_too_long"),
      ] {
        refused = manager.post("{old_url}/{undo}{to}", "")
        expect refused.status() == 409 and refused.text_at("error") == code
        expect refused.body == manager.post("{old_url}/restore?rescued=keep{to}", "").body
      }

      expect manager.post("/retirements/nope/{undo}", "").status() == 404
    })

    expect manager.get("{old_url}/files").int_at("files.size") == 3
  })
}

test "an undo doesn't follow a copy that was rescued again, or take a file that replaced it" {
  with_server(() => {
    (manager, old_url, _) = set_up_mistake()
    id = retired(manager, "loans/rescued from old/2019", "loans")
    is_replaced = each(false, true)
    if is_replaced { upload_new(manager, copy_of_y, "q") }

    expect removed_by(manager, "{old_url}/{undo}") == 1
    expect download(manager, "loans/rescued from 2019/y") == "y"
    expect manager.get("/retirements/{id}/files/{in_url(copy_of_y)}").body == "y"
    if is_replaced { expect download(manager, copy_of_y) == "q" }
  })
}

test "an undo never removes a file that it has just restored" {
  with_server(() => {
    (manager, old_url, _) = set_up_mistake()
    upload_letters(manager, "hr:x")
    expect removed_by(manager, "{old_url}/{undo}&to=loans/rescued%20from%20old") == 0
    expect rescued_paths(manager) == [copy_of_y, "loans/rescued from old/a", copy_of_x, copy_of_z]
  })
}

test "an undo leaves a master's last copy of a content, even if another master has one" {
  with_server(() => {
    (manager, old_url, _) = set_up_mistake()
    master = each("loans", "loans/rescued from old")
    upload_new(manager, "{master}/spare/x", "x")
    upload_letters(manager, "hr:y")
    for path in [master, "hr"] { expect mark(manager, path).status() == 201 }

    expect removed_by(manager, "{old_url}/{undo}") == 1
    paths = live_paths(manager)
    expect paths.has(copy_of_y) and paths.has("old/2019/y") and not paths.has(copy_of_x)
  })
}

test "an undo takes its copies from a master that gets the originals, or is unmarked first" {
  with_server(() => {
    (manager, old_url, tmp_url) = set_up_mistake()
    expect mark(manager, "loans").status() == 201
    expect removed_by(manager, "{old_url}/{undo}&to=loans/was") == 2

    expect manager.delete("/masters/loans").status() == 204
    expect removed_by(manager, "{tmp_url}/{undo}") == 1 and rescued_paths(manager).is_empty()
  })
}

test "of an undo, a restore and a retirement of its copies at the same moment, none loses a file" {
  with_server(() => {
    (manager, old_url, _) = set_up_mistake()
    replies = simulate(only: [], () => tasks.map_index(3, i => match i {
      0 => manager.post("{old_url}/{undo}", "")
      1 => manager.post("{old_url}/restore", "")
      else => manager.post("/retirements", choices([("loans/rescued from old", "loans")]))
    }))

    statuses = replies.map(reply => reply.status())
    expect statuses is [200, 409, 404] | [200, 409, 201] | [409, 200, 201]
    if statuses[0] == 200 {
      expect replies[0].int_at("removed") == if statuses[2] == 404 { 2 } else { 0 }
    }

    expect download(manager, "old/x") == "x" and download(manager, "old/2019/y") == "y"
  })
}

test "whatever fails, an undo is done whole or not at all" {
  set_time_limit(120s)
  with_server(() => {
    manager = log_in("amina")
    upload_letters(manager, "loans:a old:x")
    url = "/retirements/{retired(manager, "old", "loans")}/{undo}"
    once = manager.with_header("idempotency-key", "undo")
    _ = simulate(() => once.post(url, ""))
    paths = live_paths(manager)
    expect paths == ["loans/a", copy_of_x] or paths == ["loans/a", "old/x"]

    expect removed_by(once, url) == 1
    expect live_paths(manager) == ["loans/a", "old/x"] and download(manager, "old/x") == "x"
  })
}
