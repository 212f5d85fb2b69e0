// Takes folders out of the live files, and rescues what would be lost with them. A preview runs the
// same code on a copy of the files.
part retire/rescue, proofs/retire

import codec
import json { Json }
import sha256
import server/attachments { File }
import ./live
import ./masters { Masters }
import ./shelters
import ./tree_path { TreePath }

pub data Choice { retire: TreePath, keep: TreePath }
pub Choice is Json

// Why a retired file's content is still live.
pub type Fate = in_kept_folder | elsewhere | rescued

// A retired file, and the path of a live one with the same content.
pub data Departure { path: Text, file: File, fate: Fate, live_copy: Text }

pub data Outcome { choice: Choice, departures: List<Departure> }

// One of a choice's two folders.
pub type Side = retire | keep

// `at` is the position of the choice to correct.
pub type Refusal =
  | no_such_folder(at: Int, side: Side)
  | retired_twice(at: Int)
  | master_protected(at: Int, side: Side)
  | kept_folder_retired(at: Int)
  | rescue_path_too_long(at: Int, path: Text)

// Applies the choices together.
pub fn apply(edit files: live.Files, masters: Masters, choices: [Choice]) -> List<Outcome> {
  // No content loses its last live copy.
  claim if succeeds { live.keeps_contents(files, old files) }

  // No master loses a content.
  claim if succeeds { masters.lose_nothing(files, old files) }

  // Whatever is retired for a folder in a master is then in a master.
  claim if succeeds {
    every choice in choices {
      if masters.has_path("{choice.keep}/") { masters.have_all_of(choice.retire, files, old files) }
    }
  }

  // A file outside the retired folders is left as it is.
  claim every path: Text {
    if (old files).row(path) is not none and not is_retired(path, choices) {
      identical(files.row(path), (old files).row(path))
    }
  }

  // No folder is retired in favor of itself, its descendant or anything else that's leaving.
  claim if succeeds {
    every choice in choices { not is_retired("{choice.keep}/", choices) }
  }

  // Each choice has an outcome, which lists just its folder's files and is right about each.
  claim if succeeds {
    result.size == choices.size and every at, outcome in result {
      outcome.choice == choices[at]
        and outcome.lists_folder(old files)
        and outcome.is_true_of(masters, old files, files)
    }
  }

  // The retired folders are gone, and the only new files are the rescued ones.
  claim every path: Text {
    if succeeds and is_retired(path, choices) { files.row(path) is none }
  }

  claim if succeeds {
    every path: Text {
      live.is_new(path, files, old files) == any outcome in result { outcome.rescues_to(path) }
    }
  }

  // Just the fair choices are accepted, if there's a path for each rescued file.
  claim if succeeds { are_fair(choices, old files, masters) }
  claim if are_fair(choices, old files, masters) { succeeds or fails :rescue_path_too_long(_, _) }

  // What a refusal points at has the problem that it names.
  claim if fails Refusal(refusal) { refusal.is_true(choices, old files, masters) }

  check_choices(files, masters, choices)
  var rescuer = Rescuer(files, masters)

  // Every folder goes before anything is rescued. That way no file counts as safe because of a copy
  // that's leaving too, whether in a subfolder or in another of the choices.
  for choice in choices { _ = rescuer.files.remove_range(:prefix("{choice.retire}/")) }
  prove every path: Text {
    rescuer.files.row(path) is none or not is_retired(path, choices)
  }

  for at, choice in choices {
    if not live.is_folder(rescuer.files, choice.keep) { fail Refusal.kept_folder_retired(at) }
  }

  var outcomes = List<Outcome>()
  for at, choice in choices {
    // The only contents that aren't live are those of folders that are still to be rescued.
    invariant every path: Text {
      if files.row(path) is some(file) {
        is_retired(path, choices[at..]) or live.has_content(rescuer.files, file.sha256)
      }
    }

    invariant outcomes.size == at and every done, outcome in outcomes {
      outcome.choice == choices[done]
        and outcome.lists_folder(files)
        and outcome.is_true_of(masters, files, rescuer.files)
    }

    // A rescue brings back no retired folder, and adds just the files that its outcome names.
    invariant every path: Text {
      rescuer.files.row(path) is none or not is_retired(path, choices)
    }

    invariant every path: Text {
      live.is_new(path, rescuer.files, files)
        == any outcome in outcomes { outcome.rescues_to(path) }
    }

    spec so_far = rescuer.files
    outcome = rescuer.rescue_folder(choice) catch WontFit(file) {
      proof refused_file_needs_rescue(masters, choices, outcomes, files, so_far, file.path)
      fail Refusal.rescue_path_too_long(at, file.path)
    }

    // These two only make the first invariant's proof quicker.
    prove every hash: Text {
      if live.has_content(so_far, hash) { live.has_content(rescuer.files, hash) }
    }

    prove every gone in outcome.departures { live.has_content(rescuer.files, gone.file.sha256) }
    outcomes.push(outcome)
  }

  proof masters_have_the_live_copies(masters, choices, outcomes, files, rescuer.files)
  files = take rescuer.files
  outcomes
}

fn check_choices(files: live.Files, masters: Masters, choices: [Choice]) {
  claim if are_fair(choices, files, masters) { succeeds }
  claim if fails Refusal(refusal) { refusal.is_true(choices, files, masters) }
  claim if succeeds {
    every at, choice in choices {
      choice.folders_exist(files)
        and not overlaps_any(choice, choices[..at])
        and choice.respects(masters)
    }
  }

  for at, choice in choices {
    if not live.is_folder(files, choice.retire) { fail Refusal.no_such_folder(at, :retire) }
    if not live.is_folder(files, choice.keep) { fail Refusal.no_such_folder(at, :keep) }
    if choices[..at].any(earlier => tree_path.overlap(earlier.retire, choice.retire)) {
      fail Refusal.retired_twice(at)
    }

    if masters.any_within(choice.retire) { fail Refusal.master_protected(at, :retire) }
    if masters.holding(choice.retire) is some(master)
        and not tree_path.is_within(choice.keep, master) {
      fail Refusal.master_protected(at, :keep)
    }
  }
}

// Changes if any retired file, or what becomes of it, does.
pub fn fingerprint(outcomes: [Outcome]) -> Text {
  var hash = sha256.Sha256()
  for outcome in outcomes {
    // No path has a NUL, so different outcomes can't give the same text.
    hash.add("{outcome.choice.retire}\0{outcome.choice.keep}\0{outcome.departures.size}\0")
    for gone in outcome.departures {
      hash.add("{gone.path}\0{gone.file.sha256}\0{gone.fate.name}\0{gone.live_copy}\0")
    }
  }

  codec.hex(hash.digest())
}

// The terms of `apply`'s claims.

pub spec fn is_retired(path: Text, choices: [Choice]) -> Bool {
  any choice in choices { path.starts_with("{choice.retire}/") }
}

// Whether the folders to retire exist, don't overlap and aren't protected, and each kept one has a
// file that stays.
pub spec fn are_fair(choices: [Choice], files: live.Files, masters: Masters) -> Bool {
  every at, choice in choices {
    live.has_folder(files, choice.retire)
      and not overlaps_any(choice, choices[..at])
      and choice.respects(masters)
      and stays(choice.keep, choices, files)
  }
}

// Whether it points at the first folder with its problem, or else at a file that needs rescuing:
// no copy that counts stays, and any earlier choice that has one counts a place that this one
// doesn't.
spec fn Refusal.is_true(self, choices: [Choice], files: live.Files, masters: Masters) -> Bool {
  match self {
    :no_such_folder(at, side) => 0 <= at < choices.size
      and (every earlier in choices[..at] { earlier.folders_exist(files) })
      and not choices[at].folders_exist(files)
      and (side is :keep) == live.has_folder(files, choices[at].retire)
    :retired_twice(at) => 0 <= at < choices.size
      and overlaps_any(choices[at], choices[..at])
      and every earlier in 0..at { not overlaps_any(choices[earlier], choices[..earlier]) }
    :master_protected(at, side) => 0 <= at < choices.size
      and (every earlier in choices[..at] { earlier.respects(masters) })
      and not choices[at].respects(masters)
      and (side is :retire) == choices[at].retires_any(masters)
    :kept_folder_retired(at) => 0 <= at < choices.size
      and live.has_folder(files, choices[at].keep)
      and not stays(choices[at].keep, choices, files)
      and every earlier in choices[..at] { stays(earlier.keep, choices, files) }
    :rescue_path_too_long(at, path) => 0 <= at < choices.size
      and path.starts_with("{choices[at].retire}/")
      and files.row(path) is some(file)
      and every other: Text {
        if files.row(other)?.sha256 == file.sha256 {
          (is_retired(other, choices) or not choices[at].counts(other, masters))
            and every earlier in choices[..at] {
              if other.starts_with("{earlier.retire}/") {
                any place: Text {
                  earlier.counts(place, masters) and not choices[at].counts(place, masters)
                }
              }
            }
        }
      }
  }
}

spec fn Choice.folders_exist(self, files: live.Files) -> Bool {
  live.has_folder(files, @retire) and live.has_folder(files, @keep)
}

spec fn Choice.retires_any(self, masters: Masters) -> Bool {
  any master in masters.paths { "{master}/".starts_with("{@retire}/") }
}

// Whether it retires no master, and no part of one for a folder that's outside it.
spec fn Choice.respects(self, masters: Masters) -> Bool {
  not @retires_any(masters) and every master in masters.paths {
    if "{@retire}/".starts_with("{master}/") { "{@keep}/".starts_with("{master}/") }
  }
}

spec fn overlaps_any(choice: Choice, others: [Choice]) -> Bool {
  any other in others { tree_path.overlap(other.retire, choice.retire) }
}

// Whether some file of the folder isn't retired.
spec fn stays(folder: Text, choices: [Choice], files: live.Files) -> Bool {
  any path: Text {
    files.row(path) is not none and path.starts_with("{folder}/") and not is_retired(path, choices)
  }
}

// Whether the departures are the files that were in the retired folder, with none left out.
pub spec fn Outcome.lists_folder(self, before: live.Files) -> Bool {
  (every gone in @departures {
    gone.path.starts_with("{@choice.retire}/") and identical(before.row(gone.path), some(gone.file))
  })
    and every path: Text {
      if path.starts_with("{@choice.retire}/") and before.row(path) is not none {
        any gone in @departures { gone.path == path }
      }
    }
}

pub spec fn Outcome.rescues_to(self, path: Text) -> Bool {
  any gone in @departures { gone.fate is :rescued and gone.live_copy == path }
}

pub spec fn Outcome.is_true_of(
  self,
  masters: Masters,
  before: live.Files,
  after: live.Files,
) -> Bool {
  every gone in @departures { gone.is_true_of(@choice, masters, before, after) }
}

pub spec fn Departure.is_true_of(
  self,
  choice: Choice,
  masters: Masters,
  before: live.Files,
  after: live.Files,
) -> Bool {
  @fate.is_true(@file.sha256, @live_copy, choice, masters, before, after)
}

// What each fate says of a content, in terms of the files that are live afterwards. The only copy
// that it overlooks is one that the batch rescued into a master that `live_copy` isn't in.
pub spec fn Fate.is_true(
  self,
  hash: Text,
  live_copy: Text,
  choice: Choice,
  masters: Masters,
  before: live.Files,
  after: live.Files,
) -> Bool {
  after.row(live_copy)?.sha256 == hash
    and choice.counts(live_copy, masters)
    and live_copy.starts_with("{choice.keep}/") == (self is not :elsewhere)
    and every path: Text {
      if after.row(path)?.sha256 == hash and path != live_copy {
        (before.row(path) is none and masters.has_without(path, live_copy)) or match self {
          :in_kept_folder => true
          :elsewhere => not path.starts_with("{choice.keep}/")
          :rescued => not choice.counts(path, masters)
        }
      }
    }
}

// Whether a copy at `path` spares this choice's files from rescue.
pub spec fn Choice.counts(self, path: Text, masters: Masters) -> Bool {
  every master in masters.paths {
    if "{@keep}/".starts_with("{master}/") {
      if "{@retire}/".starts_with("{master}/") {
        path.starts_with("{master}/")
      } else {
        masters.has_path(path)
      }
    }
  }
}
