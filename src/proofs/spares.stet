// Why the spare folders can be retired together.
part of spares

// Whether each one names a master, and a folder that's apart from the masters and from the others.
spec fn are_true(spares: [Spare], survey: Survey, masters: Masters) -> Bool {
  every at, spare in spares {
    survey.folders.get(spare.folder) is some(folder)
      and survey.folders.get(spare.master) is some(master)
      and masters.standing_of(folder.path) is :apart
      and masters.paths.has(master.path)
      and every other_at, other in spares {
        other_at == at
          or (survey.folders.get(other.folder) is some(its) and not folder.encloses(its))
      }
  }
}

// Whether the choice retires this folder, for one that's in its master and has a file.
spec fn Spare.gives(self, choice: Choice, survey: Survey) -> Bool {
  survey.folders.get(@folder) is some(folder)
    and survey.folders.get(@master) is some(master)
    and choice.retire == folder.path
    and "{choice.keep}/".starts_with("{master.path}/")
    and any path in survey.file_paths { path.starts_with("{choice.keep}/") }
}

// No file in a master is retired, so all of each kept folder stays.
pub proof fn choices_are_fair(choices: [Choice], files: live.Files, masters: Masters) {
  require are_separate(choices)
    and every choice in choices { is_for_a_master(choice, files, masters) }
  claim retire.are_fair(choices, files, masters)
}
