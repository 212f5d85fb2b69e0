// The recoverable area, which holds every file of each retired folder.
import json { Json }
import server/attachments { File }
import server/store
import ./retire { Outcome }

// Who did something, by name, and when.
pub data Stamp { by: Text, at: Moment }
pub Stamp is Json

pub data Retirement { folder: Text, kept: Text, files: Int, rescued: Int, retired: Stamp }

pub data RetiredFile { file: File, rescued_to: Text? }

// Finds a retired file by the path and the SHA-256 that it had while it was live.
pub data Indexes { original: store.Index<(Text, Text)> }

pub Indexes is store.Indexes<(Text, Text), RetiredFile> {
  fn add_keys(edit self, key: (Text, Text), row: RetiredFile) {
    @original.add((key.1, row.file.sha256))
  }
}

pub data Archive {
  retirements: store.Table<Text, Retirement> = store.Table(),
  // A file's key is its retirement's id, and the path that it had while it was live.
  files: store.Table<(Text, Text), RetiredFile, store.InMemory, Indexes> = store.Table(),
}

pub Archive is store.Tables

pub fn Archive.add(edit self, id: Str, outcome: Outcome, stamp: Stamp) -> Retirement {
  for gone in outcome.departures {
    rescued_to = if gone.fate is :rescued { some(gone.live_copy) } else { none }
    @files.insert((id, gone.path), RetiredFile { file: gone.file, rescued_to })
  }

  retirement = Retirement {
    folder: outcome.choice.retire,
    kept: outcome.choice.keep,
    files: outcome.departures.size,
    rescued: outcome.departures.count(gone => gone.fate is :rescued),
    retired: stamp,
  }

  @retirements.insert(id, retirement)
  retirement
}
