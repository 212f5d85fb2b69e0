// Rescues the files that would be lost with a batch's retired folders.
part of retire

// The first path in any master, by SHA-256. Finding one may take a lookup for each master.
type MasterCopies = Map<Text, Text>

// A batch's rescues so far. `before` has the live files as the batch found them, and `files` has
// them as it has left them. `numbers` and `copies` only save time.
pub type Rescuer {
  before: live.Files,
  files: live.Files,
  masters: Masters,
  numbers: shelters.Numbers = Map(),
  copies: MasterCopies = Map(),
}
  claim are_in_masters(@copies, @files, @masters)

pub fn Rescuer.new(files: live.Files, masters: Masters) -> Rescuer {
  Rescuer { before: copy files, files: copy files, masters }
}

// For a plan, whose batch grows by one choice at a time. Returns false, and leaves the choice out,
// if a rescued file's path would be too long or deep.
//
// Each choice has to retire a folder that's apart from the masters, and keep one that's in a
// master. Only copies in masters then count, and none of those leaves. So the retired folders
// needn't be taken out first, and a later choice can't change what an earlier one rescues.
pub fn Rescuer.rescue_if_it_fits(edit self, choice: Choice) -> Bool {
  _ = @rescue_folder(choice) catch WontFit(long) {
    // Undoing it is much faster than trying it on a copy, which would copy every earlier rescue.
    _ = @files.remove_range(:prefix("{long.shelter}/"))
    return false
  }

  true
}

// A file, by its present path, whose path in the shelter would be too long or deep.
data WontFit { path: Text, shelter: Text }

fn Rescuer.rescue_folder(edit self, choice: Choice) -> Outcome {
  // The noted copies stay live even if these rescues are undone.
  claim are_in_masters(@copies, old @files, @masters)

  claim if fails WontFit(long) {
    long.path.starts_with("{choice.retire}/")
      and not live.has_folder(old @files, long.shelter)
      and @before.row(long.path) is some(file)
      and choice.has_no_safe_copy(file.sha256, old @files, @masters)
  }

  claim live.keeps_all(@files, old @files)
  claim adds_only_missing_contents(@files, old @files, @masters)
  claim if succeeds {
    every path: Text {
      live.is_new(path, @files, old @files) == result.rescues_to(path)
    }
  }

  claim if succeeds {
    every gone in result.departures {
      if gone.fate is :rescued { is_in_new_folder(gone.live_copy, @before, choice.keep) }
    }
  }

  claim if succeeds {
    result.choice == choice
      and result.lists_folder(@before)
      and result.is_true_of(@masters, @before, @files)
  }

  shelter = shelters.new_name(edit @numbers, @files, @before, choice)
  var departures = List<Departure>()
  rows = @before.all().with_prefix("{choice.retire}/").to_list()
  prove every path: Text {
    if path.starts_with("{choice.retire}/") and @before.row(path) is not none {
      any row in rows { row.0 == path }
    }
  }

  for at, (path, file) in rows {
    invariant live.keeps_all(@files, old @files)
      and adds_only_missing_contents(@files, old @files, @masters)
    invariant are_in_masters(@copies, old @files, @masters)
    invariant departures.size == at
    invariant every new: Text {
      live.is_new(new, @files, old @files)
        == any gone in departures { gone.fate is :rescued and gone.live_copy == new }
    }

    invariant every gone in departures {
      if gone.fate is :rescued { gone.live_copy.starts_with("{shelter}/") }
    }

    invariant every row in rows[..at] {
      any gone in departures { gone.path == row.0 }
    }

    invariant every done, gone in departures {
      gone.path == rows[done].0 and identical(gone.file, rows[done].1)
    }

    invariant every gone in departures { gone.is_true_of(choice, @masters, @before, @files) }

    departures.push(@rescue_unless_safe(choice, shelter, path, file))
  }

  prove every gone in departures {
    if gone.fate is :rescued { is_in_new_folder(gone.live_copy, @before, choice.keep) }
  } by {
    is_new_below(gone.live_copy, shelter, @before, choice.keep)
  }

  Outcome { choice, departures }
}

fn Rescuer.rescue_unless_safe(
  edit self,
  choice: Choice,
  shelter: Str,
  path: Str,
  file: File,
) -> Departure {
  proved require shelter.starts_with("{choice.keep}/") and path.starts_with("{choice.retire}/")

  claim if fails WontFit(long) {
    long.path == path
      and long.shelter == shelter
      and choice.has_no_safe_copy(file.sha256, old @files, @masters)
  }

  claim every hash, noted in @copies {
    (old @copies).get(hash) == noted or not noted.starts_with("{choice.keep}/")
  }

  claim if succeeds and result.fate is :rescued { result.live_copy.starts_with("{shelter}/") }
  claim if succeeds {
    every new: Text {
      live.is_new(new, @files, old @files) == (result.fate is :rescued and result.live_copy == new)
    }
  }

  claim live.keeps_all(@files, old @files)
  claim adds_only_missing_contents(@files, old @files, @masters)
  claim if succeeds {
    result.path == path
      and identical(result.file, file)
      and result.is_true_of(choice, @masters, @files, @files)
  }

  if live.first_copy(@files, file.sha256, "{choice.keep}/") is some(live_copy) {
    return Departure { path, file, fate: :in_kept_folder, live_copy }
  }

  if @first_safe_copy(choice, file.sha256) is some(live_copy) {
    return Departure { path, file, fate: :elsewhere, live_copy }
  }

  new_path = tree_path.moved(path, choice.retire, shelter) else fail WontFit { path, shelter }
  @files.insert(new_path, file)
  _ = @copies.swap_remove(file.sha256)  // The new copy may come before the one that's noted.
  Departure { path, file, fate: :rescued, live_copy: new_path }
}

// The first copy of a content that spares this choice's files from rescue.
fn Rescuer.first_safe_copy(edit self, choice: Choice, hash: Str) -> Text? {
  claim every key, noted in @copies { (old @copies).get(key) == noted or result == noted }
  claim if result is some(path) {
    @files.row(path)?.sha256 == hash and choice.counts(path, @masters)
  }

  claim if result is none { choice.has_no_safe_copy(hash, @files, @masters) }

  master = @masters.holding(choice.keep) else return live.first_copy(@files, hash, "")
  if tree_path.is_within(choice.retire, master) {
    return live.first_copy(@files, hash, "{master}/")
  }

  if not @copies.has(hash) {
    @copies[hash] = try live.first_copy_among(@files, hash, @masters.prefixes)
  }

  @copies[hash]
}
