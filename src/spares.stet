// Finds the spare folders, which are copies of a master or of part of one, and what to keep for
// each. Empty files play no part in that, since having one says nothing about what was copied.
part proofs/spares

import ./live
import ./masters { Masters, Standing }
import ./ranges { Percent }
import ./retire { Choice }
import ./survey { ContentId, Folder, FolderId, Survey }
import ./tree_path { TreePath }

data Spare { folder: FolderId, master: FolderId }

// Returns a choice for each outermost spare folder, largest first and then in order.
pub fn find(
  files: live.Files,
  masters: Masters,
  under: TreePath?,
  coverage: Percent,
) -> List<Choice> {
  claim are_separate(result) and every choice in result { is_for_a_master(choice, files, masters) }

  // The survey is of the whole store, since masters count even if they aren't within `under`.
  survey = Survey(files, "")
  var spares = outermost(survey, masters, under, coverage)
  spares.sort_by(spare => (-survey.folders[spare.folder].bytes, spare.folder))
  choices = spares.map(spare => spare.choice(survey))
  prove every at, choice in choices { is_for_a_master(choice, files, masters) } by {
    prove spares[at].gives(choice, survey)
    prove survey.file_paths[survey.folders[spares[at].folder].first_file].starts_with(
      "{choice.retire}/"
    )
  }

  choices
}

fn outermost(survey: Survey, masters: Masters, under: TreePath?, coverage: Percent) -> List<Spare> {
  claim are_true(result, survey, masters)

  standings = masters.standings(survey)
  masters_with = masters_by_content(survey, standings)
  var spares = List<Spare>(), next_file = 0
  for id, folder in survey.folders {
    invariant every spare in spares { survey.folders[spare.folder].end_file <= next_file }

    if folder.first_file < next_file or standings[id] is not :apart { continue }
    if under is some(top) and not tree_path.is_within(survey.path(id), top) { continue }
    master = master_of(survey, masters_with, folder, coverage) else continue
    spares.push(Spare { folder: id, master })
    next_file = folder.end_file
  }

  spares
}

fn nonempty_contents(survey: Survey, folder: Folder) -> List<ContentId> {
  folder.contents.filter(id => survey.contents[id].bytes > 0)
}

// For each content but the empty one, the masters that have it, in order.
fn masters_by_content(survey: Survey, standings: [Standing]) -> List<List<FolderId>> {
  claim every holders in result {
    every id in holders { standings.get(id) == :master }
  }

  var masters_with = List.filled(survey.contents.size, List<FolderId>())
  for id, folder in survey.folders {
    if standings[id] is not :master { continue }
    for content in nonempty_contents(survey, folder) { masters_with[content].push(id) }
  }

  masters_with
}

// The master that makes this folder spare, if one does.
fn master_of(
  survey: Survey,
  masters_with: [List<FolderId>],
  folder: Folder,
  coverage: Percent,
) -> FolderId? {
  claim if result is some(master) {
    any holders in masters_with { holders.has(master) }
  }

  contents = nonempty_contents(survey, folder)

  // No other master may have any of the rest, so its own has to have all of these.
  shared = contents.filter(id => not masters_with[id].is_empty())
  if shared.is_empty() or shared.size * 100 < contents.size * coverage { return none }

  is_work_beside_a_copy = shared.size < contents.size and folder.children.any(child => {
    survey.folders[child].contents.count(id => not masters_with[id].is_empty()) == shared.size
  })

  if is_work_beside_a_copy { return none }
  masters_with[shared[0]].first_where(master => shared.all(id => masters_with[id].has(master)))
}

// Keeps the deepest folder that's around all of the master's files whose contents it shares.
fn Spare.choice(self, survey: Survey) -> Choice {
  claim @gives(result, survey)

  master = survey.folders[@master]
  var first = master.end_file - 1, last = master.first_file
  for id in nonempty_contents(survey, survey.folders[@folder]) {
    invariant master.has_file(first) and master.has_file(last)

    copies = survey.contents[id].copies_below(master)
    first = min(first, copies.first() else continue)
    last = max(last, copies[copies.size - 1])
  }

  keep = tree_path.common_folder(survey.file_paths[first], survey.file_paths[last])
  Choice { retire: survey.path(@folder), keep }
}

// The terms of `find`'s claim.

// Whether it retires a live folder that's apart from the masters, for a live one that's in a
// master.
pub spec fn is_for_a_master(choice: Choice, files: live.Files, masters: Masters) -> Bool {
  live.has_folder(files, choice.retire)
    and live.has_folder(files, choice.keep)
    and masters.standing_of(choice.retire) is :apart
    and masters.has_path("{choice.keep}/")
}

pub spec fn are_separate(choices: [Choice]) -> Bool {
  every at, choice in choices {
    every other_at, other in choices {
      other_at == at or not "{other.retire}/".starts_with("{choice.retire}/")
    }
  }
}
