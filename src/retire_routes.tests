import ./sample { DrawnChoice, DrawnFile }

type Batch = List<DrawnChoice> where 1 <= it.size <= 3

// Leaves out each choice that would get the whole batch refused.
fn fair_choices(files: live.Files, batch: Batch) -> List<Choice> {
  var choices = List<Choice>()
  for choice in sample.drawn_choices(files, batch) {
    if dry_run(files, choices + [choice]) is not none { choices.push(choice) }
  }

  choices
}

data DryRun { outcomes: List<Outcome>, after: live.Files }

fn dry_run(files: live.Files, choices: [Choice]) -> DryRun? {
  var after = copy files
  outcomes = apply_or_refuse(edit after, sample.no_masters(), choices) catch _ { return none }
  DryRun { outcomes, after }
}

fn DryRun.shown(self) -> List<OutcomeView> { @outcomes.map(outcome => OutcomeView(outcome)) }

// Each file that `files` has and `other` doesn't, with its content.
fn only_in(files: live.Files, other: live.Files) -> List<(Text, Text)> {
  files.all()
    .to_list()
    .filter(((path, _)) => not other.has(path))
    .map(((path, file)) => { (copy path, copy file.sha256) })
}

test "a preview lists just the files that are rescued, and those that are only elsewhere" (
  drawn: List<DrawnFile>,
  batch: Batch,
) {
  before = sample.drawn_files(drawn)
  choices = fair_choices(before, batch)
  run = dry_run(before, choices) else panic("the choices are fair")
  staying = before.all().to_list().filter(((path, _)) => run.after.has(path))
  var safe = Set.of(staying.map(((_, file)) => copy file.sha256)), carried = List<Text>()

  shown = run.shown()
  expect shown.map(view => (copy view.retire, copy view.keep))
    == choices.map(choice => ("{choice.retire}", "{choice.keep}"))
  for view in shown {
    inside = before.all().with_prefix("{view.retire}/").to_list()
    kept = run.after.all().with_prefix("{view.keep}/").values().map(file => copy file.sha256)
    var rescued = List<Text>(), elsewhere = List<Text>()
    for (path, file) in inside {
      if not safe.has(file.sha256) {
        rescued.push(path)
      } else if not kept.has(file.sha256) {
        elsewhere.push(path)
      }

      safe.add(file.sha256)
    }

    expect view.files == inside.size
    expect view.rescued.map(gone => copy gone.path) == rescued
    expect view.elsewhere.map(gone => copy gone.path) == elsewhere
    for gone in view.rescued + view.elsewhere {
      file = before.get(gone.path) else panic("the file was live")
      expect gone.bytes == file.blob.size and run.after.get(gone.live_copy)?.sha256 == file.sha256
    }

    // They go in one new folder, directly inside the kept one, with their layout intact.
    shelters = Set.of(view.rescued.map(gone => {
      "{gone.live_copy.strip_suffix(gone.path[view.retire.size..]) else "another layout"}"
    }))

    expect shelters.size <= 1
    for shelter in shelters {
      (parent, name) = shelter.cut_last('/')
      expect parent == view.keep and not live.is_folder(before, shelter)
      expect (name else "").starts_with("rescued from {view.retire.split('/').last() else ""}")
    }

    carried += view.rescued.map(gone => copy gone.live_copy)
  }

  expect only_in(run.after, before).map(((path, _)) => copy path) == carried.sorted()
}

// What other staff may do between a preview and its retirement. Retiring, uploading and restoring
// can together put any file at any path, or take it away.
type Meanwhile = put(DrawnFile) | remove(u8) | refill(u8, DrawnFile) | move(u8, DrawnFile)

fn Meanwhile.happen(self, edit files: live.Files) {
  rows = files.all().to_list()
  match self {
    :put(new) => files.put(new.path(), new.file())
    _ if rows.is_empty() => {}
    :remove(at) => files.remove(rows[Int(at) % rows.size].0)
    :refill(at, new) => files.put(rows[Int(at) % rows.size].0, new.file())
    :move(at, new) => {
      (path, file) = rows[Int(at) % rows.size]
      files.remove(path)
      files.put(new.path(), file)
    }
  }
}

test "a fingerprint only matches if just what was previewed would be done" (
  drawn: List<DrawnFile>,
  batch: Batch,
  first: Meanwhile,
  second: Meanwhile?,
) {
  before = sample.drawn_files(drawn)
  choices = fair_choices(before, batch)
  previewed = dry_run(before, choices) else panic("the choices are fair")

  var later = copy before
  first.happen(edit later)
  if second is some(change) { change.happen(edit later) }
  done = dry_run(later, choices) else return

  matches = retire.fingerprint(done.outcomes) == retire.fingerprint(previewed.outcomes)
  expect matches == (done.outcomes == previewed.outcomes)
  if matches {
    expect done.shown() == previewed.shown()
    expect only_in(later, done.after) == only_in(before, previewed.after)
    expect only_in(done.after, later) == only_in(previewed.after, before)
  }
}

test "a fingerprint only matches the choices that were previewed" (
  drawn: List<DrawnFile>,
  first: Batch,
  second: Batch,
) {
  files = sample.drawn_files(drawn)
  batches = [fair_choices(files, first), fair_choices(files, second)]
  fingerprints = batches.map(choices => {
    retire.fingerprint(dry_run(files, choices)?.outcomes else panic("the choices are fair"))
  })

  expect (fingerprints[0] == fingerprints[1]) == (batches[0] == batches[1])
}

test "a fingerprint tells kept folders apart, even if the files would go the same way" {
  files = sample.files("old/1=x new/sub/1=x")
  fingerprints = ["new", "new/sub"].map(keep => {
    Preview(files, sample.no_masters(), [Choice { retire: "old", keep }]).fingerprint
  })

  expect fingerprints[0] != fingerprints[1]
}
