// The stored data, and the rules that every change to it has to pass.
import server/attachments { File }
import server/saved_state { Tx }
import server/store
import ./archive { Archive, Stamp }
import ./live
import ./marks { Marks }
import ./mend
import ./roles { Role }
import ./tree_path

pub type State {
  pub files: live.Files = store.Table(),
  pub archive: Archive = Archive {},
  pub marked: Marks = store.Table(),
}

pub State is store.Tables

pub const database = saved_state.Database<State>.new()

pub fn stamp_of(tx: Tx) -> Stamp {
  member = tx.members.get(tx.user_id) else panic("the change is made for a member of staff")
  Stamp { by: member.name, at: tx.now }
}

pub State is saved_state.Stored {
  keeps_members = true
  keeps_files = true

  fn rules(before: State, after: State, edit tx: Tx) {
    // A new table won't compile until it's listed here.
    State { files, archive: Archive { retirements, files: retired }, marked } = after

    // Mending a file gives it a new stored copy of the same content, which isn't overwriting.
    none_overwritten = files.all_changes(before.files, (_, was, now) => {
      was is none or now is none or now?.sha256 == was?.sha256
    })
      and retired.all_changes(before.archive.files, (_, was, now) => {
        was is none or now is none or mend.is_same_record(was, now)
      })

    kept_none_overwritten = tx.keeps_rule("no file is overwritten", none_overwritten)
    proved require kept_none_overwritten

    still_live =
      files.all_old_rows(before.files, file => files.count_by(it => it.content, file.sha256) > 0)
    kept_still_live = tx.keeps_rule("every content keeps a live copy", still_live)
    proved require kept_still_live

    recoverable = files.all_changes(before.files, (path, was, now) => {
      file = was else return true
      now is not none
        or retired.count_by(it => it.original, (file.sha256, path))
          > before.archive.files.count_by(it => it.original, (file.sha256, path))
    })

    // This is only guarded, since a proof can't tell that a count has room to grow. Retiring and
    // restoring have claims of their own.
    tx.guard_rule(
      "a live file only leaves for the recoverable area, or as a restored file's rescued copy",
      recoverable or removes_only_rescued_copies(before, after),
    )

    stays_until_restored = retired.all_changes(before.archive.files, ((id, path), was, now) => {
      row = was else return true
      now is not none or after.restored_file(id, path)?.sha256 == row.file.sha256
    })

    kept_until_restored =
      tx.keeps_rule("a retired file is kept until it's restored", stays_until_restored)
    proved require kept_until_restored

    archive_untouched = retirements.all_changes(before.archive.retirements, (_, _, _) => false)
      and retired.all_changes(before.archive.files, (_, was, now) => mend.is_same_record(was, now))
    kept_for_managers = tx.keeps_rule(
      "only a manager changes the recoverable area",
      archive_untouched or tx.role >= Role.manager.rank,
    )
    proved require kept_for_managers

    kept_marks_for_managers = tx.keeps_rule(
      "only a manager marks or unmarks a folder",
      marked.all_changes(before.marked, (_, _, _) => false) or tx.role >= Role.manager.rank,
    )
    proved require kept_marks_for_managers

    masters_apart = marked.all_changes(before.marked, (path, _, now) => {
      now is none or overlaps_no_other(marked, path)
    })

    kept_masters_apart = tx.keeps_rule("no master is inside another", masters_apart)
    proved require kept_masters_apart

    masters_whole = are_masters_whole(marked, files, before.files)
    kept_masters_whole = tx.keeps_rule("a master never loses a content", masters_whole)
    proved require kept_masters_whole
  }
}

// Whether each live file that's gone was the rescued copy of one that left the archive with it.
fn removes_only_rescued_copies(before: State, after: State) -> Bool {
  var copies = Set<(Text, Text)>()
  _ = after.archive.files.all_old_rows(before.archive.files, row => {
    if row.rescued_to is some(path) { copies.add((path, row.file.sha256)) }
    true
  })

  after.files.all_changes(before.files, (path, was, _) => {
    file = was else return true
    copies.has((path, file.sha256))
  })
}

fn overlaps_no_other(marked: Marks, path: Str) -> Bool {
  claim result == every other: Text {
    if marked.row(other) is not none and other != path { not tree_path.overlap(other, path) }
  }

  marked.all().keys().all(other => other == path or not tree_path.overlap(other, path))
}

fn are_masters_whole(marked: Marks, files: live.Files, before: live.Files) -> Bool {
  claim result or any master: Text {
    marked.row(master) is not none and not live.keeps_contents_in(master, files, before)
  }

  master_paths = marked.all().keys()
  prove every master in master_paths { marked.row(master) is not none }
  files.all_changes(before, (path, was, _) => {
    file = was else return true
    its_master_has(files, master_paths, path, file.sha256)
  })
}

// Whether this content is in the master that's around `path`, if there is one.
fn its_master_has(files: live.Files, masters: [Text], path: Str, sha256: Str) -> Bool {
  claim result == every master in masters {
    if path.starts_with("{master}/") { not live.has_no_copy(files, sha256, "{master}/") }
  }

  for master in masters {
    if tree_path.is_inside(path, master) and live.first_copy(files, sha256, "{master}/") is none {
      return false
    }
  }

  true
}

// The live file at the place to which this retired one was restored.
fn State.restored_file(self, id: Str, path: Str) -> File? {
  claim every new: Text {
    if @archive.retirements.row(id) is some(retirement) and retirement.puts_back(path, new) {
      identical(result, @files.row(new))
    }
  }

  retirement = try @archive.retirements.get(id)
  restoration = try retirement.restored
  @files.get("{restoration.to}{try path.strip_prefix(retirement.folder)}")
}
