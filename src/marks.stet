// The marks by which a manager says that a folder is a master: the real one, and not a copy.
import server/store
import ./archive { Stamp }
import ./live
import ./tree_path

const max_masters = 100

// Who marked each master and when, under its path.
pub type Marks = store.Table<Text, Stamp>

pub type Refusal = no_such_folder | masters_overlap | too_many_masters

// Returns false, and changes nothing, if the folder is marked already.
pub fn add(edit marked: Marks, files: live.Files, path: Str, stamp: Stamp) -> Bool {
  claim if succeeds and result {
    marked.differs_only_at(old marked, path)
      and marked.row(path) == stamp
      and live.has_folder(files, path)
      and marked.size() <= 100
      and every other: Text {
        if (old marked).row(other) is not none { not tree_path.overlap(other, path) }
      }
  } else {
    identical(marked, old marked)
  }

  if marked.has(path) { return false }
  if not live.is_folder(files, path) { fail Refusal.no_such_folder }
  if marked.all().keys().any(master => tree_path.overlap(master, path)) {
    fail Refusal.masters_overlap
  }

  if marked.size() >= max_masters { fail Refusal.too_many_masters }
  marked.insert(path, stamp)
  true
}

// In the order that their files are listed, so "old (2)" comes before "old".
pub fn paths(marked: Marks) -> List<Text> { marked.all().keys().sorted_by(path => "{path}/") }
