// Looking in the recoverable area, and restoring from it.
import json
import tasks
import server/scenarios { Reply, TestClient, anonymous, kill, power_loss, start }
import /src/main { with_server }
import ./steps {
  download, expect_no_change, hired, live_paths, log_in, removed_by, retired, set_up_mistake,
  upload, upload_all, upload_letters,
}

with scenarios

// The pieces of a name, with more weight on those that mean something in a URL.
type NamePiece = dot | dots | slash | backslash | semicolon | ascii(u8) | other(Char)

type DrawnName = List<NamePiece> where 1 <= it.size <= 4

fn spell(name: DrawnName) -> Text {
  name
    .map(piece => match piece {
      :dot => "."
      :dots => ".."
      :slash => "/"
      :backslash => "\\"
      :semicolon => ";"
      :ascii(byte) => "{Char(byte % 128)}"
      :other(char) => "{char}"
    })
    .join("")
}

fn expect_options_refused(reply: Reply) {
  expect reply.status() == 400
  expect reply.text_at("message")
    == "a restore takes just `to` and `rescued`, in the query, and no body"
}

// Something that a restore doesn't take. A huge body is over the server's limit.
type Extra = parameter(DrawnName) | misspelled(u8) | body(DrawnName) | huge_body

const misspellings: List<Text> = ["To=back", "rescued%20=remove", "to[]=back", "remove", "=back"]

// Follows a list's `next` until there's none. Returns each page as this field of its items.
fn pages(client: TestClient, url: Str, list: Str, field: Str) -> List<Text> {
  var found = List<Text>(), page = client.get(url)
  loop {
    items = List.filled_by(page.int_at("{list}.size"), i => page.text_at("{list}.{i}.{field}"))
    found.push(items.join(" "))
    next = json.parse(page.body).at("next").opt_text() else return found
    page = client.get("{url}&from={next}")
  }
}

test "a clerk can find and download a retired file after a power loss" {
  with_server(() => {
    (manager, clerk) = (hired("wanjiku", "manager"), hired("otieno", "clerk"))
    upload_all(clerk, "loans/a=ledger old/a=ledger old/b=deed backup/a=ledger")
    id = retired(manager, "old", "loans")
    other_id = retired(manager, "backup", "loans")
    power_loss()
    start([])

    listed = clerk.get("/retirements")
    expect listed.text_at("retirements.0.folder") == "backup"
      and listed.text_at("retirements.1.id") == id
    files = clerk.get("/retirements/{id}/files")
    expect files.int_at("files.size") == 2 and files.text_at("files.1.path") == "old/b"
    expect files.text_at("files.1.rescued_to") == "loans/rescued from old/b"
    expect clerk.get("/retirements/{id}/files/old/a").body == "ledger"
    for path in ["/files/old/a", "/retirements/{other_id}/files/old/a", "/retirements/z/files"] {
      expect clerk.get(path).status() == 404
    }
  })
}

test "retirements and their files are listed in pages" {
  with_server(() => {
    manager = log_in("amina")
    upload_letters(manager, "loans:a tmp:a old:abc")
    id = retired(manager, "old", "loans")
    _ = retired(manager, "tmp", "loans")
    expect pages(manager, "/retirements?limit=1", "retirements", "folder") == ["tmp", "old"]
    expect pages(manager, "/retirements/{id}/files?limit=2", "files", "path")
      == ["old/a old/b", "old/c"]
  })
}

test "a manager restores a folder once, and its rescued files stay" {
  with_server(() => {
    manager = hired("wanjiku", "manager")
    upload_all(manager, "loans/a=ledger old/a=ledger old/b=deed")
    restore = "/retirements/{retired(manager, "old", "loans")}/restore"
    expect hired("otieno", "clerk").post(restore, "").status() == 403

    statuses = simulate(only: [], () => tasks.map_index(2, _ => manager.post(restore, "").status()))
    expect statuses.sorted() == [200, 409]
    expect live_paths(manager) == ["loans/a", "loans/rescued from old/b", "old/a", "old/b"]
    expect manager.get("/retirements").text_at("retirements.0.restored.by") == "wanjiku"

    kill()
    start([])
    expect download(manager, "old/a") == "ledger" and download(manager, "old/b") == "deed"
  })
}

test "a restore that would overwrite a file is refused, and can go elsewhere" {
  with_server(() => {
    manager = hired("wanjiku", "manager")
    upload_all(manager, "loans/a=ledger old/a=ledger old/b=ledger")
    restore = "/retirements/{retired(manager, "old", "loans")}/restore"
    upload_all(manager, "old/b=newer")
    expect manager.post(restore, "").text_at("error") == "path_taken"
    expect manager.post("{restore}?to=loans/a", "").text_at("error") == "path_taken"
    expect manager.post("{restore}?to={"n".repeat(1023)}", "").text_at("error") == "path_too_long"
    expect manager.post("{restore}?to=back/again", "").text_at("restored.to") == "back/again"
    expect live_paths(manager) == ["back/again/a", "back/again/b", "loans/a", "old/b"]
    expect download(manager, "old/b") == "newer"
  })
}

test "a restore is refused if its files couldn't be downloaded from that folder" {
  with_server(() => {
    manager = log_in("amina")
    upload_all(manager, "loans/a=ledger old/a=ledger")
    id = retired(manager, "old", "loans")
    for to in ["back\r", "..\\back"] {
      expect manager.post("/retirements/{id}/restore?to={to.percent_encode()}", "").status() == 400
    }

    expect manager.get("/retirements/{id}/files/old/a").body == "ledger"
  })
}

test "a restore takes just the folders that an upload does, and its files can be downloaded" (
  names: [DrawnName; 8],
) {
  with_server(() => {
    manager = log_in("amina")
    upload_all(manager, "loans/a=ledger")
    for at, name in names {
      upload_all(manager, "old/a=ledger")
      id = retired(manager, "old", "loans")
      to = "{at}/{spell(name)}"
      restored = manager.post("/retirements/{id}/restore?to={to.percent_encode()}", "")
      if upload(manager, "{to}/b", "minutes").status() == 201 {
        expect restored.status() == 200 and download(manager, "{to}/a") == "ledger"
      } else {
        expect restored.status() == 400
        expect manager.get("/retirements/{id}/files/old/a").body == "ledger"
      }
    }
  })
}

test "a misplaced or misspelled option doesn't use up the restore" {
  with_server(() => {
    (manager, clerk) = (log_in("amina"), hired("otieno", "clerk"))
    upload_letters(manager, "loans:a old:x")
    restore = "/retirements/{retired(manager, "old", "loans")}/restore"
    for (query, body, body_type) in [
      ("", "rescued=remove", scenarios.BodyType.form),
      ("", "to=back", :form),
      ("", `{"rescued":"remove"}`, :json),
      ("?rescue=remove", "", :form),
      ("?rescued=remove&too=back", "", :form),
    ] {
      expect_options_refused(manager.post(restore + query, body, body_type))
      expect clerk.post(restore + query, body, body_type).status() == 403
      expect anonymous().post(restore + query, body, body_type).status() == 401
    }

    expect removed_by(manager, "{restore}?rescued=remove") == 1
  })
}

test "a restore with anything but its own options is refused, and changes nothing" (
  extras: [Extra; 8],
  spelling: u8,
) {
  with_server(() => {
    (manager, old_url, _) = set_up_mistake()
    clerk = hired("otieno", "clerk")
    queries: List<Text> = ["", "to=", "rescued=remove", "&%74o=a%26b%3Dc&&rescued=keep&"]
    query = queries[Int(spelling) % queries.size]
    expect_no_change(manager, () => {
      for extra in extras {
        sent: (Text, Text) = match extra {
          :parameter(name) => ("{spell(name).percent_encode()}_=1&{query}", "")
          :misspelled(at) => ("{query}&{misspellings[Int(at) % misspellings.size]}", "")
          :body(text) => (query, spell(text))
          :huge_body => (query, " ".repeat(70_000))
        }

        (url, body) = ("{old_url}/restore?{sent.0}", sent.1)
        expect_options_refused(manager.post(url, body))
        expect clerk.post(url, body).status() == 403 and anonymous().post(url, body).status() == 401
      }
    })

    expect manager.post("{old_url}/restore?{query}", "").status() == 200
  })
}
