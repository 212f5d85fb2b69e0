// Finds the folders whose contents are all in another.
part of matches

// A contained folder's descendants are contained too, so only the outermost is reported. A wrapper
// has the same files as its subfolder, so one search settles both.
fn contained_pairs(
  survey: Survey,
  nests: Nests,
  standings: [Standing],
  largest_first: [FolderId],
  counted: [Bool],
  limit: Limit,
) -> List<Pair> {
  claim every pair in result { pair.is_contained(survey) and pair.is_uncounted(counted) }

  var pairs = List<Pair>(), covered = List.filled(survey.folders.size, false)
  var uncontained = Map<NestId, FolderId?>()
  for id in largest_first {
    if pairs.size == limit { break }
    if counted[id] { continue }
    folder = survey.folders[id]
    if folder.parent is some(parent)
        and (covered[parent] or survey.folders[parent].is_wrapper(survey.folders)) {
      covered[id] = covered[parent]
      continue
    }

    // Nothing around a folder can have a container unless that folder has one.
    nest = nests.by_folder[id]
    known = uncontained.get_or_insert_by(
      nest,
      () => innermost_uncontained(survey, nests, nests.all[nest]),
    )
    if known is some(inner) and folder.encloses(survey.folders[inner]) { continue }

    if best_container(survey, nests, standings, id, counted) is some(other) {
      pairs.push(Pair { folder: id, other, shared: all_of(folder) })
      covered[id] = true
    }
  }

  pairs
}

fn innermost_uncontained(survey: Survey, nests: Nests, nest: Nest) -> FolderId? {
  nest.levels.first_where(level => {
    folder = survey.folders[level.folder]
    sketch = Sketch(folder)
    nests.holders[folder.contents[0]].all(
      holder => innermost_container(survey, nests.all[holder.nest], level.folder, sketch) is none
    )
  })?.folder
}

// The smallest container that's in a master, or else the smallest of all.
fn best_container(
  survey: Survey,
  nests: Nests,
  standings: [Standing],
  folder: FolderId,
  counted: [Bool],
) -> FolderId? {
  claim if result is some(other) {
    is_container(survey, other, folder) and counted.get(other) == false
  }

  sketch = Sketch(survey.folders[folder])
  containers = nests.holders[survey.folders[folder].contents[0]]
    .filter_map(holder => innermost_container(survey, nests.all[holder.nest], folder, sketch))
    .sorted()

  // Whatever is around a container only repeats its match, even one that's already been counted.
  // A folder's descendants directly follow it, so it's around one only if it's around the next.
  var around = Set<FolderId>()
  for at, id in containers {
    next = containers.get(at + 1) else break
    if survey.folders[id].encloses(survey.folders[next]) { around.add(id) }
  }

  containers
    .filter(id => not around.has(id) and not counted[id])
    .min_by(id => (not standings[id].is_in_master, survey.folders[id].bytes, id))
}

fn innermost_container(survey: Survey, nest: Nest, folder: FolderId, sketch: Sketch) -> FolderId? {
  claim if result is some(other) { is_container(survey, other, folder) }

  if sketch.fewest_missing_from(nest.outer_sketch) > 0 { return none }
  if not contains(survey, nest.outermost, folder) { return none }
  nest.levels.first_where(level => contains(survey, level.folder, folder))?.folder
}

// Whether `other` has a copy of everything in `folder`, not counting the folder's own files.
fn contains(survey: Survey, other_id: FolderId, folder_id: FolderId) -> Bool {
  claim if result { is_container(survey, other_id, folder_id) }

  (other, folder) = (survey.folders[other_id], survey.folders[folder_id])
  if folder.encloses(other) or other.contents.size < folder.contents.size { return false }
  is_ancestor = other.encloses(folder)
  folder.contents.all(id => {
    content = survey.contents[id]
    own_copies = if is_ancestor { content.copies_in(folder) } else { 0 }
    content.copies_in(other) > own_copies
  })
}
