// Builds small stores for tests.
import server/attachments { File, fake_file }
import server/store
import ./archive { Stamp }
import ./live
import ./marks { Marks }
import ./masters { Masters }
import ./retire { Choice }

// Takes words such as "old/a=text", each a file's path and its content.
pub fn files(listing: Str) -> live.Files {
  var all: live.Files = store.Table()
  for word in listing.words() {
    (path, content) = word.cut('=')
    live.add(edit all, path, fake_file(content else "")) catch _ { panic("two paths clash") }
  }

  all
}

pub const stamp = Stamp { by: "wanjiku", at: Moment.epoch() }

// Takes their paths as words.
pub fn masters(listing: Str) -> Masters {
  var marked: Marks = store.Table()
  for path in listing.words() { marked.put(path, stamp) }

  Masters(marked)
}

pub fn no_masters() -> Masters { masters("") }

// There are few names and contents, so that generated folders often match. "a.b" sorts between "a"
// and "a/b".
const names: List<Text> = ["a", "a.b", "b"]

// Some have the same size, and some add up to the size of another, so that a size never stands in
// for a content, and folders often tie.
const contents: List<Text> = ["x", "y", "", "xx", "yy", "xxx", "xxxxxxx"]

pub data DrawnFolder { top: u8, middle: u8?, bottom: u8? }
pub data DrawnFile { folder: DrawnFolder, name: u8, content: u8 }

pub fn DrawnFolder.path(self) -> Text {
  [some(@top), @middle, @bottom]
    .filter_map(part => copy names[Int(try part) % names.size])
    .join("/")
}

pub fn DrawnFile.path(self) -> Text { "{@folder.path()}/{@name % 4}" }

pub fn DrawnFile.file(self) -> File { fake_file(contents[Int(@content) % contents.size]) }

pub fn drawn_files(drawn: [DrawnFile]) -> live.Files {
  var all: live.Files = store.Table()
  for file in drawn { all.put(file.path(), file.file()) }

  all
}

// A file in one of four chains of folders, which are five deep. Most files are at the bottom, and
// a level above often adds little or nothing.
pub data DrawnDeepFile { top: u8, depth: u8, content: u8 }

pub fn drawn_deep_files(drawn: [DrawnDeepFile]) -> live.Files {
  var all: live.Files = store.Table()
  for at, file in drawn {
    folder = "{file.top % 4}{"/sub".repeat(min(Int(file.depth) % 10, 4))}"
    all.put("{folder}/{at}", fake_file("{file.content % 12}"))
  }

  all
}

// Brings a path close to the limit on its bytes or its names.
pub type Stretch = longer(u8) | deeper(u8)

pub fn Stretch.applied_to(self, path: Str) -> Text {
  match self {
    :longer(spare) => path.pad_end(1024 - Int(spare) % 32, 'n')
    :deeper(spare) => path + "d{"/d".repeat(30 - Int(spare) % 3 - path.count("/"))}/file"
  }
}

pub fn all_folders(files: live.Files) -> List<Text> {
  var folders = Set<Text>()
  for path in files.all().keys() {
    for at, byte in path.bytes {
      if byte == '/' { folders.add(path[..at]) }
    }
  }

  folders.keys()
}

// Up to three of a store's own folders.
pub type DrawnMasters = [u8?; 3]

// Leaves out each one that overlaps an earlier one.
pub fn drawn_masters(files: live.Files, drawn: DrawnMasters) -> Masters {
  folders = all_folders(files)
  if folders.is_empty() { return no_masters() }
  var marked: Marks = store.Table()
  for number in drawn {
    path = folders[Int(number else continue) % folders.size]
    _ = marks.add(edit marked, files, path, stamp) catch _ { continue }
  }

  Masters(marked)
}

// A retirement of one of a store's own folders for another. Far fewer of these are refused than of
// two folders that are drawn by name.
pub data DrawnChoice { retire: u8, keep: u8 }

pub fn drawn_choices(files: live.Files, drawn: [DrawnChoice]) -> List<Choice> {
  folders = all_folders(files)
  if folders.is_empty() { return [] }
  drawn.map(choice => Choice {
    retire: folders[Int(choice.retire) % folders.size],
    keep: folders[Int(choice.keep) % folders.size],
  })
}

// The terms of the plain models.

pub fn is_within(path: Str, folder: Str) -> Bool { "{path}/".starts_with("{folder}/") }

pub fn are_unrelated(a: Str, b: Str) -> Bool { not is_within(a, b) and not is_within(b, a) }

// The contents of a folder, or of the whole store.
pub fn hashes(files: live.Files, folder: Str? = none) -> Set<Text> {
  prefix = folder.map(path => "{path}/") else ""
  Set.of(files.all().with_prefix(prefix).values().map(file => copy file.sha256))
}

pub fn bytes_of(files: live.Files, wanted: Set<Text>) -> Int {
  sizes = Map.of(files.all().values(), file => (copy file.sha256, file.blob.size))
  wanted.keys().sum(hash => sizes[hash])
}
