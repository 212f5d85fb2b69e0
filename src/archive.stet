// The recoverable area, which holds every file of each retired folder.
import json { Json }
import server/attachments { File }
import server/store
import ./live
import ./retire { Outcome }
import ./tree_path { TreePath }

// Who did something, by name, and when.
pub data Stamp { by: Text, at: Moment }
pub Stamp is Json

pub data Restoration { to: Text, by: Text, at: Moment }
pub Restoration is Json

pub data Retirement {
  folder: Text,
  kept: Text,
  files: Int,
  rescued: Int,
  retired: Stamp,
  restored: Restoration? = none,
}

pub data RetiredFile { file: File, rescued_to: Text? }

// Finds a retired file by the path and the SHA-256 that it had while it was live.
pub data Indexes { original: store.Index<(Text, Text)> }

pub Indexes is store.Indexes<(Text, Text), RetiredFile> {
  fn add_keys(edit self, key: (Text, Text), row: RetiredFile) {
    @original.add((key.1, row.file.sha256))
  }
}

pub data Archive {
  retirements: store.Table<Text, Retirement> = store.Table(),
  // A file's key is its retirement's id, and the path that it had while it was live.
  files: store.Table<(Text, Text), RetiredFile, store.InMemory, Indexes> = store.Table(),
}

pub Archive is store.Tables

pub fn Archive.add(edit self, id: Str, outcome: Outcome, stamp: Stamp) -> Retirement {
  for gone in outcome.departures {
    rescued_to = if gone.fate is :rescued { some(gone.live_copy) } else { none }
    @files.insert((id, gone.path), RetiredFile { file: gone.file, rescued_to })
  }

  retirement = Retirement {
    folder: outcome.choice.retire,
    kept: outcome.choice.keep,
    files: outcome.departures.size,
    rescued: outcome.departures.count(gone => gone.fate is :rescued),
    retired: stamp,
  }

  @retirements.insert(id, retirement)
  retirement
}

pub type Refusal = no_such_retirement | already_restored | path_taken | path_too_long

// Makes a retired folder live again, where it was or else as `to`. The files that were rescued from
// it stay where they are. If it fails, what it has changed so far has to be discarded.
pub fn Archive.restore(
  edit self,
  edit live_files: live.Files,
  id: Str,
  to: TreePath?,
  stamp: Stamp,
) -> Retirement {
  claim live.keeps_all(live_files, old live_files)

  var retirement = @retirements.get(id) else fail Refusal.no_such_retirement
  if retirement.restored is not none { fail Refusal.already_restored }

  folder: Text = to else retirement.folder
  for (key, row) in @files.all().under(id).to_list() {
    path = tree_path.moved(key.1, retirement.folder, folder) else fail Refusal.path_too_long
    _ = live.add(edit live_files, path, row.file) catch live.PathTaken(_) {
      fail Refusal.path_taken
    }

    @files.remove(key)
  }

  retirement.restored = Restoration { to: folder, by: stamp.by, at: stamp.at }
  @retirements.put(id, retirement)
  retirement
}
