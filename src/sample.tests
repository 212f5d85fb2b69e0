// Builds small stores for tests.
import server/attachments { fake_file }
import server/store
import ./live

// Takes words such as "old/a=text", each a file's path and its content.
pub fn files(listing: Str) -> live.Files {
  var all: live.Files = store.Table()
  for word in listing.words() {
    (path, content) = word.cut('=')
    _ = live.add(edit all, path, fake_file(content else "")) catch _ { panic("two paths clash") }
  }

  all
}

// There are few names and contents, so that generated folders often match. "a.b" sorts between "a"
// and "a/b".
const names: List<Text> = ["a", "a.b", "b"]

pub data DrawnFolder { top: u8, middle: u8?, bottom: u8? }
pub data DrawnFile { folder: DrawnFolder, name: u8, content: u8 }

pub fn DrawnFolder.path(self) -> Text {
  [some(@top), @middle, @bottom]
    .filter_map(part => copy names[Int(try part) % names.size])
    .join("/")
}

pub fn drawn_files(drawn: [DrawnFile]) -> live.Files {
  var all: live.Files = store.Table()
  for file in drawn {
    all.put("{file.folder.path()}/{file.name % 4}", fake_file("x".repeat(file.content % 7)))
  }

  all
}
