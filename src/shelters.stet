// A shelter is the new folder that a retirement's rescued files go in, such as
// "loans/rescued from old". This module names shelters, and uses those names to tell quickly
// whether a stored file may be shared.
import server/attachments { File }
import ./archive { Archive, Retirement }
import ./live
import ./retire { Choice }
import ./tree_path

// Saved paths have this too, so `is_sheltered` has to know it even if new shelters are renamed.
const marker = "/rescued from "

// The number that each shelter's plain name has reached. The lower ones are taken, so folders of
// the same name needn't each try them all.
pub type Numbers = Map<Text, Int>

// Names a choice's shelter. It's always a new folder, so the rescued files can't clash with
// anything, or bring back a folder that's being retired.
pub fn new_name(
  edit numbers: Numbers,
  files: live.Files,
  before: live.Files,
  choice: Choice,
) -> Text {
  claim is_sheltered(result) and tree_path.is_subfolder(result, choice.keep)
  claim not live.has_folder(before, result) and not live.has_folder(files, result)

  plain = "{choice.keep}{marker}{tree_path.last_name(choice.retire)}"
  edit number = numbers.get_or_insert(plain, 1)
  loop {
    shelter = if number == 1 { copy plain } else { "{plain} ({number})" }
    if live.is_vacant(files, shelter) and live.is_vacant(before, shelter) { return shelter }
    number += 1
  }
}

// Whether this is, or is inside, a folder that's named like a shelter. Live and retired files each
// have an index of those that are, called `sheltered`.
pub fn is_sheltered(path: Str) -> Bool { path.contains(marker) }

// Whether a sheltered folder was restored to a place that isn't. That's the index `left_shelter`.
pub fn has_left_shelter(retirement: Retirement) -> Bool {
  is_sheltered(retirement.folder)
    and retirement.restored is some(restored)
    and not is_sheltered(restored.to)
}

// Returns true if two rows, live or retired, share this stored file, and sometimes if they don't.
// Unlike a search, it doesn't go through every copy of a common content. It misses none because:
// - An upload gives its stored file to one row. Only a rescue adds another, and that's sheltered.
// - A sheltered row stays so when it's retired, since it keeps its path. It also stays so when it's
//   restored, unless that retirement `has_left_shelter`.
// So until some retirement has, all but one of the rows that share a stored file are sheltered.
pub fn may_be_shared(files: live.Files, archive: Archive, stored: File) -> Bool {
  archive.retirements.count_by(it => it.left_shelter, true) > 0
    or files.all_with_key(it => it.sheltered, stored.sha256).values().has(stored)
    or archive.files
      .all_with_key(it => it.sheltered, stored.sha256)
      .values()
      .any(row => row.file == stored)
}
