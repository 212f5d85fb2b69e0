// The live files, which are all those that haven't been retired. A folder isn't stored. It exists
// for as long as a live file is inside it.
import server/attachments { File }
import server/store
import ./shelters
import ./tree_path { TreePath }

// Two files have the same content if they have the same SHA-256. `sheltered` is for
// `shelters.may_be_shared`.
pub data Indexes { content: store.Index<Text>, sheltered: store.Index<Text> }

pub Indexes is store.Indexes<Text, File> {
  fn add_keys(edit self, path: Text, file: File) {
    @content.add(file.sha256)
    if shelters.is_sheltered(path) { @sheltered.add(file.sha256) }
  }
}

// Each file under its path.
pub type Files = store.Table<Text, File, store.InMemory, Indexes>

pub data PathTaken {}

pub spec fn has_content(files: Files, sha256: Text) -> Bool {
  any path: Text { files.row(path) is some(file) and file.sha256 == sha256 }
}

pub spec fn has_no_copy(files: Files, sha256: Str, prefix: Str) -> Bool {
  every path: Text {
    not (path.starts_with(prefix) and files.row(path)?.sha256 == sha256)
  }
}

pub spec fn has_folder(files: Files, folder: Str) -> Bool {
  any path: Text {
    files.row(path) is not none and path.starts_with("{folder}/")
  }
}

// Whether each file of `before` is still there, under the same path.
pub spec fn keeps_all(files: Files, before: Files) -> Bool {
  every path: Text {
    before.row(path) is none or identical(files.row(path), before.row(path))
  }
}

// Whether each content of `before` still has a copy, under any path.
pub spec fn keeps_contents(files: Files, before: Files) -> Bool {
  every path: Text {
    if before.row(path) is some(file) { has_content(files, file.sha256) }
  }
}

// Whether each content that was inside `folder` still has a copy there.
pub spec fn keeps_contents_in(folder: Text, files: Files, before: Files) -> Bool {
  every path: Text {
    if path.starts_with("{folder}/") and before.row(path) is some(file) {
      any twin: Text {
        twin.starts_with("{folder}/") and files.row(twin)?.sha256 == file.sha256
      }
    }
  }
}

// `State.rules` asks the index whether a content is live.
pub proof fn index_has_every_content(files: Files) {
  claim every sha256: Text {
    if has_content(files, sha256) { files.count_by(it => it.content, sha256) > 0 }
  }
}

pub spec fn is_new(path: Text, files: Files, before: Files) -> Bool {
  before.row(path) is none and files.row(path) is not none
}

pub fn is_folder(files: Files, path: Str) -> Bool {
  claim result == has_folder(files, path)

  first = files.all().with_prefix("{path}/").limit(1).keys().first()
  prove if first is some(inner) {
    files.row(inner) is not none and inner.starts_with("{path}/")
  }

  first is not none
}

// Whether nothing has this path, and no file is where one of its folders would be.
pub fn is_vacant(files: Files, path: Str) -> Bool {
  claim if result { files.row(path) is none and not has_folder(files, path) }

  for at, byte in path.bytes {
    if byte == '/' and files.has(path[..at]) { return false }
  }

  not files.has(path) and not is_folder(files, path)
}

// The first path that starts with `prefix` and has this content.
pub fn first_copy(files: Files, sha256: Str, prefix: Str) -> Text? {
  claim if result is some(path) {
    path.starts_with(prefix) and files.row(path)?.sha256 == sha256
  }

  claim if result is none {
    every path: Text {
      not (path.starts_with(prefix) and files.row(path)?.sha256 == sha256)
    }
  }

  files.all_with_key(it => it.content, sha256).with_prefix(prefix).limit(1).keys().first()
}

// Whether any path but this one starts with `prefix` and has this content.
pub fn has_other_copy(files: Files, sha256: Str, prefix: Str, path: Str) -> Bool {
  claim result == any other: Text {
    other != path and other.starts_with(prefix) and files.row(other)?.sha256 == sha256
  }

  for row in files.all_with_key(it => it.content, sha256).with_prefix(prefix) {
    if row.key() != path { return true }
  }

  false
}

// The first path that starts with any of the prefixes and has this content.
pub fn first_copy_among(files: Files, sha256: Str, prefixes: [Text]) -> Text? {
  proved require prefixes.is_sorted()
  claim if result is some(path) {
    files.row(path)?.sha256 == sha256 and any prefix in prefixes { path.starts_with(prefix) }
  }

  claim if result is none {
    every prefix in prefixes { has_no_copy(files, sha256, prefix) }
  }

  // One lookup settles all the prefixes up to the copy that it finds.
  var at = 0
  while at < prefixes.size {
    invariant every prefix in prefixes[..at] { has_no_copy(files, sha256, prefix) }

    path = try next_copy(files, sha256, prefixes[at])
    while at < prefixes.size and prefixes[at] <= path {
      invariant every prefix in prefixes[..at] { has_no_copy(files, sha256, prefix) }

      if path.starts_with(prefixes[at]) { return path }
      at += 1
    }
  }

  none
}

// The first path from `start` on that has this content.
fn next_copy(files: Files, sha256: Str, start: Str) -> Text? {
  claim if result is some(path) { files.row(path)?.sha256 == sha256 }
  claim every other: Text {
    if start <= other and files.row(other)?.sha256 == sha256 {
      result is some(path) and path <= other
    }
  }

  files.all_with_key(it => it.content, sha256).from(start).limit(1).keys().first()
}

pub fn has_at(files: Files, path: Str, sha256: Str) -> Bool { files.get(path)?.sha256 == sha256 }

// Fails if anything is in the way, even a file with the same content.
pub fn add(edit files: Files, path: TreePath, file: File) {
  claim keeps_all(files, old files) and files.differs_only_at(old files, path)
  claim if succeeds {
    files.row(path) is some(saved) and saved.sha256 == file.sha256
  }

  if not is_vacant(files, path) { fail PathTaken {} }
  files.insert(path, file)
}
