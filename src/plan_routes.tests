import server/attachments { fake_file }
import ./sample { DrawnFile, DrawnMasters, Stretch }

fn plan_for(listing: Str, limit: Limit = 1000) -> Plan {
  Plan(sample.files(listing), sample.masters("m"), Wanted { under: none, coverage: 1, limit })
}

fn for_m(folders: [Str]) -> List<Choice> {
  folders.map(folder => Choice { retire: folder, keep: "m" })
}

const too_long = "n".repeat(1010)

test "a long path is no obstacle if an earlier retirement rescues its content" {
  expect plan_for("m/1=x a/1=x a/2=y b/1=x b/{too_long}=y").retirements == for_m(["a", "b"])
}

test "a skipped folder rescues nothing for the later ones" {
  expect plan_for("m/1=x a/1=x a/2=y a/{too_long}=z b/1=x b/{too_long}=y").skipped == ["a", "b"]
}

test "a folder is skipped if just the number of its new folder makes a path too long" {
  name = "n".repeat(1024 - "m/rescued from old/".size)
  copies = "m/1=x a/old/1=x b/old/1=x c/old/1=x"
  plan = plan_for("{copies} a/old/2=v a/old/{too_long}=w b/old/{name}=y c/old/{name}=z")
  expect plan == Plan { retirements: for_m(["b/old"]), skipped: ["a/old", "c/old"], remaining: 0 }
}

test "skipped folders don't count toward the limit, and none is tried beyond it" {
  expect plan_for("m/1=x a/1=x a/{too_long}=a b/1=x b/2=b c/1=x c/{too_long}=c", 1)
    == Plan { retirements: for_m(["b"]), skipped: ["a"], remaining: 1 }
}

// A plain model, which tries the whole batch again for each spare folder.
fn model_plan(files: live.Files, masters: Masters, wanted: Wanted) -> Plan {
  var plan = Plan { retirements: [], skipped: [], remaining: 0 }
  for choice in spares.find(files, masters, wanted.under, wanted.coverage) {
    if plan.retirements.size == wanted.limit {
      plan.remaining += 1
    } else if is_too_long(copy files, masters, plan.retirements + [choice]) {
      plan.skipped.push(choice.retire)
    } else {
      plan.retirements.push(choice)
    }
  }

  plan
}

fn is_too_long(take files: live.Files, masters: Masters, choices: [Choice]) -> Bool {
  _ = retire.apply(edit files, masters, choices) catch refusal {
    return refusal is :rescue_path_too_long(_, _)
  }

  false
}

test "a plan is the model's, is accepted, and leaves all that it retires in a master" (
  drawn: [(DrawnFile, Stretch?); 24],
  marked: DrawnMasters,
  percent: Percent,
) {
  // Some of the contents are rare, or few files would need rescuing.
  var files = sample.files("")
  for at, (file, stretch) in drawn {
    path = stretch.map(by => by.applied_to(file.path())) else file.path()
    files.put(path, if at % 2 == 0 { fake_file("rare {at / 4}") } else { file.file() })
  }

  masters = sample.drawn_masters(sample.drawn_files(drawn.map(((file, _)) => file)), marked)
  for (coverage, limit) in [(Int(percent), 1), (30, 2), (1, 1000)] {
    wanted = Wanted { under: none, coverage, limit }
    plan = Plan(files, masters, wanted)
    expect plan == model_plan(files, masters, wanted)

    retired = plan.retirements.flat_map(choice => sample.hashes(files, choice.retire).keys())
    expect retire.apply(edit files, masters, plan.retirements) succeeds
    expect retired.all(hash => masters.paths.any(master => sample.hashes(files, master).has(hash)))
  }
}
