// Takes folders out of the live files, and rescues what would be lost with them. A preview runs the
// same code on a copy of the files.
import codec
import json { Json }
import sha256
import server/attachments { File }
import ./live
import ./tree_path { TreePath }

pub data Choice { retire: TreePath, keep: TreePath }
pub Choice is Json

// Why a retired file's content is still live.
pub type Fate = in_kept_folder | elsewhere | rescued

// A retired file, and the path of a live one with the same content.
pub data Departure { path: Text, file: File, fate: Fate, live_copy: Text }

pub data Outcome { choice: Choice, departures: List<Departure> }

pub type Refusal = no_such_folder | retired_twice | kept_folder_retired | rescue_path_too_long

// Applies the choices together. If it fails, `files` may be half changed and has to be discarded.
pub fn apply(edit files: live.Files, choices: [Choice]) -> List<Outcome> {
  // No content loses its last live copy.
  claim if succeeds {
    every path: Text {
      if (old files).row(path) is some(file) { live.has_content(files, file.sha256) }
    }
  }

  // A file outside the retired folders is left as it is.
  claim every path: Text {
    if (old files).row(path) is not none and not is_retired(path, choices) {
      identical(files.row(path), (old files).row(path))
    }
  }

  // No folder is retired in favor of itself, its descendant or anything else that's leaving.
  claim if succeeds {
    every choice in choices { not is_retired("{choice.keep}/", choices) }
  }

  check_choices(files, choices)
  before = copy files

  // Every folder goes before anything is rescued. That way no file counts as safe because of a copy
  // that's leaving too, whether in a subfolder or in another of the choices.
  for choice in choices { _ = files.remove_range(:prefix("{choice.retire}/")) }
  prove every path: Text { files.row(path) is none or not is_retired(path, choices) }
  if not choices.all(choice => live.is_folder(files, choice.keep)) {
    fail Refusal.kept_folder_retired
  }

  var outcomes = List<Outcome>()
  for at, choice in choices {
    invariant every path: Text {
      if before.row(path) is some(file) {
        is_retired(path, choices[at..]) or live.has_content(files, file.sha256)
      }
    }

    outcomes.push(rescue_folder(edit files, before, choice))
  }

  outcomes
}

spec fn is_retired(path: Text, choices: [Choice]) -> Bool {
  any choice in choices { path.starts_with("{choice.retire}/") }
}

fn check_choices(files: live.Files, choices: [Choice]) {
  for at, choice in choices {
    if not live.is_folder(files, choice.retire) or not live.is_folder(files, choice.keep) {
      fail Refusal.no_such_folder
    }

    if choices[..at].any(earlier => tree_path.overlap(earlier.retire, choice.retire)) {
      fail Refusal.retired_twice
    }
  }
}

fn rescue_folder(edit files: live.Files, before: live.Files, choice: Choice) -> Outcome {
  claim live.keeps_all(files, old files)
  claim if succeeds {
    every path: Text {
      if path.starts_with("{choice.retire}/") and before.row(path) is some(file) {
        live.has_content(files, file.sha256)
      }
    }
  }

  shelter = new_shelter(files, before, choice)
  var departures = List<Departure>()
  for (path, file) in before.all().with_prefix("{choice.retire}/").to_list() {
    departures.push(rescue_if_last(edit files, choice, shelter, path, file))
  }

  Outcome { choice, departures }
}

// Names the folder for rescued files. It's always a new one, so they can't clash with anything, or
// bring back a folder that's being retired.
fn new_shelter(files: live.Files, before: live.Files, choice: Choice) -> Text {
  plain = "{choice.keep}/rescued from {tree_path.last_name(choice.retire)}"
  var shelter = copy plain, number = 1
  while not (live.is_vacant(files, shelter) and live.is_vacant(before, shelter)) {
    number += 1
    shelter = "{plain} ({number})"
  }

  shelter
}

fn rescue_if_last(
  edit files: live.Files,
  choice: Choice,
  shelter: Str,
  path: Str,
  file: File,
) -> Departure {
  claim live.keeps_all(files, old files)
  claim if succeeds { live.has_content(files, file.sha256) }

  if live.first_copy(files, file.sha256, "{choice.keep}/") is some(live_copy) {
    return Departure { path, file, fate: :in_kept_folder, live_copy }
  }

  if live.first_copy(files, file.sha256, "") is some(live_copy) {
    return Departure { path, file, fate: :elsewhere, live_copy }
  }

  new_path = tree_path.moved(path, choice.retire, shelter) else fail Refusal.rescue_path_too_long
  files.insert(new_path, file)
  Departure { path, file, fate: :rescued, live_copy: new_path }
}

// Changes if any retired file, or what becomes of it, does.
pub fn fingerprint(outcomes: [Outcome]) -> Text {
  var hash = sha256.Sha256()
  for outcome in outcomes {
    // No path has a NUL, so different outcomes can't give the same text.
    hash.add("{outcome.choice.retire}\0{outcome.choice.keep}\0{outcome.departures.size}\0")
    for gone in outcome.departures {
      hash.add("{gone.path}\0{gone.file.sha256}\0{gone.fate.name}\0{gone.live_copy}\0")
    }
  }

  codec.hex(hash.digest())
}
