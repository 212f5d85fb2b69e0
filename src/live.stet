// The live files, which are all those that haven't been retired. A folder isn't stored. It exists
// for as long as a live file is inside it.
import server/attachments { File }
import server/store
import ./tree_path { TreePath }

// Two files have the same content if they have the same SHA-256.
pub data Indexes { content: store.Index<Text> }

pub Indexes is store.Indexes<Text, File> {
  fn add_keys(edit self, _path: Text, file: File) { @content.add(file.sha256) }
}

// Each file under its path.
pub type Files = store.Table<Text, File, store.InMemory, Indexes>

pub data PathTaken {}

pub fn is_folder(files: Files, path: Str) -> Bool { files.count_prefix("{path}/") > 0 }

// Whether nothing has this path, and no file is where one of its folders would be.
pub fn is_vacant(files: Files, path: Str) -> Bool {
  for at, byte in path.bytes {
    if byte == '/' and files.has(path[..at]) { return false }
  }

  not files.has(path) and not is_folder(files, path)
}

// The first path that starts with `prefix` and has this content.
pub fn first_copy(files: Files, sha256: Str, prefix: Str) -> Text? {
  files.all_with_key(it => it.content, sha256).with_prefix(prefix).limit(1).keys().first()
}

// Returns false, and changes nothing, if the path already has this content.
pub fn add(edit files: Files, path: TreePath, file: File) -> Bool {
  if files.get(path) is some(there) and there.sha256 == file.sha256 { return false }
  if not is_vacant(files, path) { fail PathTaken {} }
  files.insert(path, file)
  true
}
