import server/attachments { fake_file }
import ./sample { DrawnChoice, DrawnFile, DrawnFolder, stamp }

type Step = retire(DrawnChoice) | restore(pick: u8, to: DrawnFolder?)

data Tables { files: live.Files, archive: Archive = Archive {} }

fn Tables.after(take self, step: Step) -> Tables {
  count = @archive.retirements.size()
  match step {
    :retire(choice) => {
      choices = sample.drawn_choices(@files, [choice])
      outcomes = retire.apply(edit @files, sample.no_masters(), choices)
      _ = @archive.add("{count}", outcomes[0], stamp)
    }
    :restore(pick, to) => {
      (id, path) = ("{Int(pick) % (count + 1)}", to.map(folder => folder.path()))
      _ = @archive.restore(edit @files, sample.no_masters(), id, path, :keep, stamp)
    }
  }

  self
}

test "no shared file is missed, whatever has been retired and restored" (
  drawn: [DrawnFile; 8],
  steps: [Step; 32],
) {
  // Each content is uploaded once, so the rows that have it share one stored file.
  var tables = Tables { files: sample.files("") }
  for at, file in drawn { tables.files.put(file.path(), fake_file("{at}")) }

  for step in steps {
    tables = (copy tables).after(step) catch _ { continue }
    rows =
      tables.files.all().values() + tables.archive.files.all().values().map(row => copy row.file)
    for stored in rows.filter(file => rows.count(other => other == file) > 1) {
      expect may_be_shared(tables.files, tables.archive, stored)
    }
  }
}
