// Why rescuing one folder leaves what was said of the others true.
part of retire

// Whether no content of `before` has gained a copy.
spec fn adds_only_new_contents(files: live.Files, before: live.Files) -> Bool {
  every path: Text {
    if before.row(path) is none and files.row(path) is some(file) {
      not live.has_content(before, file.sha256)
    }
  }
}

// Whether no file had this path, and of the folders around it, just `keep` and its ancestors
// existed.
spec fn is_in_new_folder(path: Text, before: live.Files, keep: Text) -> Bool {
  before.row(path) is none and every folder: Text {
    if path.starts_with("{folder}/") and live.has_folder(before, folder) {
      "{keep}/".starts_with("{folder}/")
    }
  }
}

// A folder around `path` is the shelter, inside it or around it. The first two didn't exist, and
// the last is `keep` or an ancestor.
proof fn is_new_below(path: Text, shelter: Text, before: live.Files, keep: Text) {
  require path.starts_with("{shelter}/") and is_subfolder(shelter, keep)
  require not live.has_folder(before, shelter)
  claim is_in_new_folder(path, before, keep)
}

spec fn is_subfolder(path: Text, parent: Text) -> Bool {
  path.starts_with("{parent}/") and every at in parent.size + 1..path.size { path[at] != '/' }
}
