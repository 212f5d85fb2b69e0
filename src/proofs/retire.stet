// Why rescuing one folder leaves what was said of the others true.
part of retire

// Whether each new copy of a content of `before` is in a master that lacks the earlier ones.
spec fn adds_only_missing_contents(
  files: live.Files,
  before: live.Files,
  masters: Masters,
) -> Bool {
  every path: Text {
    if before.row(path) is none and files.row(path) is some(file) {
      every twin: Text {
        if before.row(twin)?.sha256 == file.sha256 { masters.has_without(path, twin) }
      }
    }
  }
}

spec fn Choice.has_no_safe_copy(self, hash: Str, files: live.Files, masters: Masters) -> Bool {
  every path: Text {
    if files.row(path)?.sha256 == hash { not @counts(path, masters) }
  }
}

spec fn are_in_masters(copies: MasterCopies, files: live.Files, masters: Masters) -> Bool {
  every hash, path in copies { files.row(path)?.sha256 == hash and masters.has_path(path) }
}

// Whether no file had this path, and of the folders around it, just `keep` and its ancestors
// existed.
spec fn is_in_new_folder(path: Text, before: live.Files, keep: Text) -> Bool {
  before.row(path) is none and every folder: Text {
    if path.starts_with("{folder}/") and live.has_folder(before, folder) {
      "{keep}/".starts_with("{folder}/")
    }
  }
}

// A folder around `path` is the shelter, inside it or around it. The first two didn't exist, and
// the last is `keep` or an ancestor.
proof fn is_new_below(path: Text, shelter: Text, before: live.Files, keep: Text) {
  require path.starts_with("{shelter}/") and tree_path.is_subfolder(shelter, keep)
  require not live.has_folder(before, shelter)
  claim is_in_new_folder(path, before, keep)
}

// Each retired file has a live copy that counts. If it leaves a master, that's one in the same
// master.
proof fn masters_have_the_live_copies(
  masters: Masters,
  choices: [Choice],
  outcomes: [Outcome],
  before: live.Files,
  after: live.Files,
) {
  require every choice in choices { choice.respects(masters) }
  require outcomes.size == choices.size and every at, outcome in outcomes {
    outcome.choice == choices[at]
      and outcome.lists_folder(before)
      and outcome.is_true_of(masters, before, after)
  }

  require every path: Text {
    if before.row(path) is not none and not is_retired(path, choices) {
      identical(after.row(path), before.row(path))
    }
  }

  claim masters.lose_nothing(after, before)
  claim every choice in choices {
    if masters.has_path("{choice.keep}/") { masters.have_all_of(choice.retire, after, before) }
  }
}

// An earlier choice that has this file's content left a live copy, in a place that it counts.
proof fn refused_file_needs_rescue(
  masters: Masters,
  choices: [Choice],
  done: [Outcome],
  before: live.Files,
  files: live.Files,
  long: Text,
) {
  require done.size < choices.size and every at, outcome in done {
    outcome.choice == choices[at]
      and outcome.lists_folder(before)
      and outcome.is_true_of(masters, before, files)
  }

  require before.row(long) is some(file)
    and choices[done.size].has_no_safe_copy(file.sha256, files, masters)
  claim every earlier in choices[..done.size] {
    every other: Text {
      if other.starts_with("{earlier.retire}/")
          and before.row(other)?.sha256 == before.row(long)?.sha256 {
        any place: Text {
          earlier.counts(place, masters) and not choices[done.size].counts(place, masters)
        }
      }
    }
  }
}
