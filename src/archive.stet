// The recoverable area, which holds every file of each retired folder.
part proofs/archive

import json { Json }
import server/attachments { File }
import server/store
import ./live
import ./masters { Masters }
import ./retire { Outcome }
import ./shelters
import ./tree_path { TreePath }

// Who did something, by name, and when.
pub data Stamp { by: Text, at: Moment }
pub Stamp is Json

pub data Restoration { to: Text, by: Text, at: Moment }
pub Restoration is Json

pub data Retirement {
  folder: Text,
  kept: Text,
  files: Int,
  rescued: Int,
  retired: Stamp,
  restored: Restoration? = none,
}

pub data RetiredFile { file: File, rescued_to: Text? }

// Finds a retired file by its SHA-256, and the path that it had while it was live.
// `sheltered` is for `shelters.may_be_shared`.
pub data Indexes { original: store.Index<(Text, Text)>, sheltered: store.Index<Text> }

pub Indexes is store.Indexes<(Text, Text), RetiredFile> {
  fn add_keys(edit self, key: (Text, Text), row: RetiredFile) {
    @original.add((row.file.sha256, key.1))
    if shelters.is_sheltered(key.1) { @sheltered.add(row.file.sha256) }
  }
}

// This is for `shelters.may_be_shared` too.
pub data RetirementIndexes { left_shelter: store.Index<Bool> }

pub RetirementIndexes is store.Indexes<Text, Retirement> {
  fn add_keys(edit self, _id: Text, retirement: Retirement) {
    @left_shelter.add(shelters.has_left_shelter(retirement))
  }
}

pub data Archive {
  retirements: store.Table<Text, Retirement, store.InMemory, RetirementIndexes> = store.Table(),
  // A file's key is its retirement's id, and the path that it had while it was live.
  files: store.Table<(Text, Text), RetiredFile, store.InMemory, Indexes> = store.Table(),
}

pub Archive is store.Tables

// Whether this file is kept under this retirement, by the path that it had.
pub spec fn Archive.holds(self, id: Text, path: Text, file: File) -> Bool {
  @files.row((id, path)) is some(row) and identical(row.file, file)
}

// Whether each retirement of `before`, and each of its files, is still there.
pub spec fn Archive.keeps_all(self, before: Archive) -> Bool {
  (every id: Text {
    before.retirements.row(id) is none
      or identical(@retirements.row(id), before.retirements.row(id))
  })
    and every key: (Text, Text) {
      before.files.row(key) is none or identical(@files.row(key), before.files.row(key))
    }
}

pub fn Archive.add(edit self, id: Str, outcome: Outcome, stamp: Stamp) -> Retirement {
  claim @keeps_all(old self)
  claim every gone in outcome.departures { @holds(id, gone.path, gone.file) }
  claim every key: (Text, Text) {
    if (old @files).row(key) is none and @files.row(key) is not none {
      key.0 == id and any gone in outcome.departures { gone.path == key.1 }
    }
  }

  claim @retirements.row(id) == result
    and result.folder == outcome.choice.retire
    and result.restored is none

  for gone in outcome.departures {
    rescued_to = if gone.fate is :rescued { some(gone.live_copy) } else { none }
    @files.insert((id, gone.path), RetiredFile { file: gone.file, rescued_to })
  }

  retirement = Retirement {
    folder: outcome.choice.retire,
    kept: outcome.choice.keep,
    files: outcome.departures.size,
    rescued: outcome.departures.count(gone => gone.fate is :rescued),
    retired: stamp,
  }

  @retirements.insert(id, retirement)
  retirement
}

pub type Refusal = no_such_retirement | already_restored | path_taken | path_too_long

// What a restore does with the copies that its retirement rescued. Removing them makes it an undo.
pub type RescuedCopies = keep | remove

// `removed` counts the rescued copies that were taken out of the live files.
pub data Restored { retirement: Retirement, removed: Int }

// Makes a retired folder live again, where it was or else as `to`. If it fails, what it has changed
// so far has to be discarded.
pub fn Archive.restore(
  edit self,
  edit live_files: live.Files,
  masters: Masters,
  id: Str,
  to: TreePath?,
  rescued: RescuedCopies,
  stamp: Stamp,
) -> Restored {
  // It's only restored once, and the record says where to.
  claim if succeeds {
    (old @retirements).row(id) is some(was)
      and was.restored is none
      and result.retirement.folder == was.folder
      and result.retirement.restored?.to == (to else was.folder)
      and @retirements.row(id) == result.retirement
  }

  // Every one of its files is live again in that place, and no other file is new.
  claim if succeeds { (old self).is_back(id, result.retirement, live_files) }
  claim if succeeds {
    (old self).adds_only_its_files(id, result.retirement, live_files, old live_files)
  }

  // Those files leave the archive, and no others do.
  claim every key: (Text, Text) {
    if key.0 != id {
      identical(@files.row(key), (old @files).row(key))
    } else {
      fails or @files.row(key) is none
    }
  }

  claim @retirements.differs_only_at(old @retirements, id)

  // No content loses its last live copy, and no master loses a content.
  claim if succeeds { live.keeps_contents(live_files, old live_files) }
  claim if succeeds { masters.lose_nothing(live_files, old live_files) }

  // The rest is where an undo differs. A plain restore changes no file that was live.
  claim if rescued is :keep { live.keeps_all(live_files, old live_files) }

  // An undo only removes this retirement's rescued copies, and changes no other file.
  claim every path: Text {
    if (old live_files).row(path) is some(file) {
      identical(live_files.row(path), some(file))
        or (live_files.row(path) is none and (old self).has_rescued(id, path, file.sha256))
    }
  }

  // It only leaves a rescued copy that's now a restored file, or that a master needs.
  claim if succeeds and rescued is :remove {
    (old self).leaves_only_needed_copies(id, result.retirement, masters, live_files)
  }

  var retirement = @retirements.get(id) else fail Refusal.no_such_retirement
  if retirement.restored is not none { fail Refusal.already_restored }

  folder: Text = to else retirement.folder
  retirement.restored = Restoration { to: folder, by: stamp.by, at: stamp.at }
  @put_back(edit live_files, id, retirement)
  removed = match rescued {
    :keep => 0
    :remove => @remove_rescued_copies(edit live_files, masters, id, retirement)
  }

  _ = @files.remove_range(:under(id))
  @retirements.put(id, retirement)
  Restored { retirement, removed }
}

// Makes each of a retirement's files live, in the place that it records. A live file that has the
// same path and content stands for it.
fn Archive.put_back(self, edit live_files: live.Files, id: Str, retirement: Retirement) {
  claim live.keeps_all(live_files, old live_files)
  claim if succeeds {
    @is_back(id, retirement, live_files)
      and @adds_only_its_files(id, retirement, live_files, old live_files)
  }

  from = retirement.folder
  to = retirement.restored?.to else panic("the restore has been recorded")
  rows = @files.all().under(id).to_list()
  for at, (key, row) in rows {
    invariant every (done, its_row) in rows[..at] {
      any new: Text {
        tree_path.is_moved(done.1, from, to, new)
          and live_files.row(new)?.sha256 == its_row.file.sha256
      }
    }

    invariant every new: Text {
      if live.is_new(new, live_files, old live_files) {
        any (done, _) in rows { tree_path.is_moved(done.1, from, to, new) }
      }
    }

    path = tree_path.moved(key.1, from, to) else fail Refusal.path_too_long
    if live.has_at(live_files, path, row.file.sha256) { continue }
    live.add(edit live_files, path, row.file) catch live.PathTaken(_) { fail Refusal.path_taken }
  }
}

// Leaves any that's now a restored file, or is a master's last copy of its content. Returns how
// many it removed.
fn Archive.remove_rescued_copies(
  self,
  edit live_files: live.Files,
  masters: Masters,
  id: Str,
  retirement: Retirement,
) -> Int {
  claim @takes_only_spare_copies(id, retirement, live_files, old live_files)
  claim masters.lose_nothing(live_files, old live_files)
  claim @leaves_only_needed_copies(id, retirement, masters, live_files)

  var removed = 0
  rows = @files.all().under(id).to_list()
  prove every original: Text {
    if @files.row((id, original)) is some(row) {
      any (_, listed) in rows { identical(listed, row) }
    }
  }

  for at, (key, row) in rows {
    invariant every (_, done) in rows[..at] {
      if done.rescued_to is some(path) and live_files.row(path)?.sha256 == done.file.sha256 {
        @restores_to(id, retirement, path)
          or masters.have_only_at(live_files, path, done.file.sha256)
      }
    }

    path = row.rescued_to else continue
    if not live.has_at(live_files, path, row.file.sha256) { continue }

    is_restored_file = retirement.restored is some(restored)
      and path.strip_prefix(restored.to) is some(rest)
      and @files.has((id, "{retirement.folder}{rest}"))
    prove is_restored_file == @restores_to(id, retirement, path)
    if is_restored_file or masters.need(live_files, path, row.file.sha256) { continue }

    prove identical(@files.row((id, key.1)), some(row))
    spec so_far = live_files
    live_files.remove(path)
    proof masters.can_spare(path, old live_files, so_far, live_files)
    removed += 1
  }

  removed
}

// The terms of `restore`'s claims.

// Whether restoring this retirement moved the file that was at `path` to `new`.
pub spec fn Retirement.puts_back(self, path: Str, new: Text) -> Bool {
  @restored is some(restored) and tree_path.is_moved(path, @folder, restored.to, new)
}

// Whether this retirement rescued a file of this content to `path`.
pub spec fn Archive.has_rescued(self, id: Text, path: Text, sha256: Text) -> Bool {
  any original: Text {
    @files.row((id, original)) is some(row) and row.rescued_to == path and row.file.sha256 == sha256
  }
}

// Whether restoring this retirement moved any of its files to `new`.
pub spec fn Archive.restores_to(self, id: Text, retirement: Retirement, new: Text) -> Bool {
  any path: Text {
    @files.row((id, path)) is not none and retirement.puts_back(path, new)
  }
}

// Whether each of this retirement's files is live where it was restored to.
pub spec fn Archive.is_back(
  self,
  id: Text,
  retirement: Retirement,
  live_files: live.Files,
) -> Bool {
  every path: Text {
    if @files.row((id, path)) is some(row) {
      any new: Text {
        retirement.puts_back(path, new) and live_files.row(new)?.sha256 == row.file.sha256
      }
    }
  }
}

// Whether each new live file is one of this retirement's, where it was restored to.
pub spec fn Archive.adds_only_its_files(
  self,
  id: Text,
  retirement: Retirement,
  live_files: live.Files,
  before: live.Files,
) -> Bool {
  every new: Text {
    if live.is_new(new, live_files, before) { @restores_to(id, retirement, new) }
  }
}

// Whether each of its rescued copies that's still live is a restored file, or a master's last copy.
pub spec fn Archive.leaves_only_needed_copies(
  self,
  id: Text,
  retirement: Retirement,
  masters: Masters,
  live_files: live.Files,
) -> Bool {
  every path: Text {
    if live_files.row(path) is some(file) and @has_rescued(id, path, file.sha256) {
      @restores_to(id, retirement, path) or masters.have_only_at(live_files, path, file.sha256)
    }
  }
}
