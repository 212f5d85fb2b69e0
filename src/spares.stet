// Finds the spare folders, which are copies of a master or of part of one, and what to keep for
// each.
import ./masters { Masters, Standing }
import ./matches { Percent }
import ./retire { Choice }
import ./survey { Folder, FolderId, Survey }
import ./tree_path { TreePath }

data Spare { folder: FolderId, master: FolderId }

// Returns a choice for each outermost spare folder, largest first and then in order.
pub fn find(survey: Survey, masters: Masters, under: TreePath?, coverage: Percent) -> List<Choice> {
  var spares = outermost(survey, masters.standings(survey), under, coverage)
  spares.sort_by(spare => (-survey.folders[spare.folder].bytes, spare.folder))

  // allow(slow-guard): it reads each path once
  spares.map(spare => Choice { retire: survey.path(spare.folder), keep: spare.keep(survey) })
}

fn outermost(
  survey: Survey,
  standings: [Standing],
  under: TreePath?,
  coverage: Percent,
) -> List<Spare> {
  masters_with = masters_by_content(survey, standings)
  var spares = List<Spare>(), next_file = 0
  for id, folder in survey.folders {
    if folder.first_file < next_file or standings[id] is not :apart { continue }
    if under is some(top) and not tree_path.is_within(survey.path(id), top) { continue }
    master = master_of(survey, masters_with, folder, coverage) else continue
    spares.push(Spare { folder: id, master })
    next_file = folder.end_file
  }

  spares
}

// For each content, the masters that have it, in order.
fn masters_by_content(survey: Survey, standings: [Standing]) -> List<List<FolderId>> {
  var masters_with = List.filled(survey.contents.size, List<FolderId>())
  for id, folder in survey.folders {
    if standings[id] is not :master { continue }
    for content in folder.contents { masters_with[content].push(id) }
  }

  masters_with
}

// The master that makes this folder spare, if one does.
fn master_of(
  survey: Survey,
  masters_with: [List<FolderId>],
  folder: Folder,
  coverage: Percent,
) -> FolderId? {
  // No other master may have any of the rest, so its own has to have all of these.
  shared = folder.contents.filter(id => not masters_with[id].is_empty())
  if shared.size * 100 < folder.contents.size * coverage { return none }

  is_work_beside_a_copy = shared.size < folder.contents.size and folder.children.any(child => {
    survey.folders[child].contents.count(id => not masters_with[id].is_empty()) == shared.size
  })

  if is_work_beside_a_copy { return none }
  masters_with[shared[0]].first_where(master => shared.all(id => masters_with[id].has(master)))
}

// The deepest folder that's around all of the master's files whose contents the spare folder has.
fn Spare.keep(self, survey: Survey) -> Text {
  master = survey.folders[@master]
  var first = master.end_file - 1, last = master.first_file
  for id in survey.folders[@folder].contents {
    copies = survey.contents[id].copies_below(master)
    first = min(first, copies.first() else continue)
    last = max(last, copies[copies.size - 1])
  }

  tree_path.common_folder(survey.file_paths[first], survey.file_paths[last])
}
