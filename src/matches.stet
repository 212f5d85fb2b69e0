// Finds the largest pairs of folders whose contents match.
import ./survey { ContentId, Folder, FolderId, Survey }

// What two folders have in common, counting each content once.
pub data Shared { contents: Int, bytes: Int }

// `folder` is the one that `other` makes redundant, or the smaller of two that nearly match.
pub data Pair { folder: FolderId, other: FolderId, shared: Shared }

// Each list begins with the pair that shares the most bytes.
pub data Matches { identical: List<Pair>, contained: List<Pair>, near: List<Pair> }

pub type Limit = Int where 1 <= it <= 1000
pub type Percent = Int where 1 <= it <= 100

// Returns at most `limit` pairs of each kind.
pub fn find(survey: Survey, min_similarity: Percent, limit: Limit) -> Matches {
  claim every pair in result.identical { pair.is_apart(survey) }
  claim every pair in result.contained { pair.is_not_with_descendant(survey) }
  claim every pair in result.near { pair.is_apart(survey) }

  largest_first = survey.largest_first()
  Identical { pairs, counted } = identical_pairs(survey, largest_first)
  Matches {
    identical: pairs.first_items(limit),
    contained: contained_pairs(survey, largest_first, counted, limit),
    near: near_pairs(survey, largest_first, counted, min_similarity, limit),
  }
}

spec fn Pair.is_not_with_descendant(self, survey: Survey) -> Bool {
  survey.folders.get(@folder) is some(folder)
    and survey.folders.get(@other) is some(other)
    and not other.is_within(folder)
}

spec fn Pair.is_apart(self, survey: Survey) -> Bool {
  survey.folders.get(@folder) is some(folder)
    and survey.folders.get(@other) is some(other)
    and not other.is_within(folder)
    and not folder.is_within(other)
}

fn all_of(folder: Folder) -> Shared {
  Shared { contents: folder.contents.size, bytes: folder.bytes }
}

// Once a folder is reported as a copy of another, that one stands for both. So the copy and all of
// its descendants are `counted`, and appear in no further pair.
data Identical { pairs: List<Pair>, counted: List<Bool> }

fn identical_pairs(survey: Survey, largest_first: [FolderId]) -> Identical {
  var pairs = List<Pair>(), counted = List.filled(survey.folders.size, false)
  var originals = Map<List<ContentId>, List<FolderId>>()
  for id in largest_first {
    folder = survey.folders[id]
    if folder.parent is some(parent) and counted[parent] {
      counted[id] = true
      continue
    }

    edit alike = originals.get_or_insert(folder.contents, [])
    if alike.first_where(other => survey.are_apart(id, other)) is some(original) {
      pairs.push(Pair { folder: id, other: original, shared: all_of(folder) })
      counted[id] = true
    } else {
      alike.push(id)
    }
  }

  Identical { pairs, counted }
}

// A contained folder's descendants are contained too, so only the outermost is reported.
fn contained_pairs(
  survey: Survey,
  largest_first: [FolderId],
  counted: [Bool],
  limit: Limit,
) -> List<Pair> {
  var pairs = List<Pair>(), covered = List.filled(survey.folders.size, false)
  for id in largest_first {
    if pairs.size == limit { break }
    if counted[id] { continue }
    folder = survey.folders[id]
    if folder.parent is some(parent) and covered[parent] {
      covered[id] = true
    } else if smallest_container(survey, folder, counted) is some(other) {
      pairs.push(Pair { folder: id, other, shared: all_of(folder) })
      covered[id] = true
    }
  }

  pairs
}

fn smallest_container(survey: Survey, folder: Folder, counted: [Bool]) -> FolderId? {
  rarest = survey.contents[folder.contents[0]]
  containers = rarest.holders
    .map(holder => holder.folder)
    .filter(id => contains(survey, survey.folders[id], folder))

  // Whatever is around a container only repeats its match, even one that's already been counted.
  around = Set.of(containers.filter_map(id => survey.folders[id].parent))
  containers
    .filter(id => not around.has(id) and not counted[id])
    .min_by(id => (survey.folders[id].bytes, id))
}

// Whether `other` has a copy of everything in `folder`, not counting the folder's own files.
fn contains(survey: Survey, other: Folder, folder: Folder) -> Bool {
  if folder.encloses(other) or other.contents.size < folder.contents.size { return false }
  is_ancestor = other.encloses(folder)
  folder.contents.all(id => {
    content = survey.contents[id]
    own_copies = if is_ancestor { content.copies_in(folder) } else { 0 }
    content.copies_in(other) > own_copies
  })
}

// Comparing every two folders would take too long, so each folder is only compared with the smaller
// ones that hold one of its rarer contents.
fn near_pairs(
  survey: Survey,
  largest_first: [FolderId],
  counted: [Bool],
  min_similarity: Percent,
  limit: Limit,
) -> List<Pair> {
  var best = List<Pair>(), is_done = copy counted
  for id in largest_first {
    if is_done[id] { continue }
    is_done[id] = true
    bytes_to_beat = best.get(limit - 1)?.shared.bytes
    for smaller in candidates(survey, survey.folders[id], min_similarity, bytes_to_beat) {
      if is_done[smaller] { continue }
      shared = near_match(survey, smaller, id, min_similarity) else continue
      pair = Pair { folder: smaller, other: id, shared }
      place = best.partition_point(earlier => earlier.shared.bytes >= shared.bytes)
      if place < limit and not is_a_subfolders_match(survey, pair, min_similarity) {
        best.insert(place, pair)
        best.truncate(limit)
      }
    }
  }

  best
}

// Goes through the folder's contents from the rarest, and collects their holders. A holder that's
// met for the first time shares at most the `rest` of those, and none of its own rarer ones. It's
// left out if that makes it too unlike the folder, or is too little to be listed.
fn candidates(
  survey: Survey,
  folder: Folder,
  min_similarity: Percent,
  bytes_to_beat: Int?,
) -> Set<FolderId> {
  var holders = Set<FolderId>(), rest = all_of(folder)
  for id in folder.contents {
    if bytes_to_beat is some(bytes) and rest.bytes <= bytes { break }
    content = survey.contents[id]
    for holder in content.holders {
      fewest_between_them = folder.contents.size + holder.rarer_contents
      if rest.contents * 100 < fewest_between_them * min_similarity { break }
      holders.add(holder.folder)
    }

    rest.contents -= 1
    rest.bytes -= content.bytes
  }

  holders
}

// Two folders nearly match if neither is inside the other, each has something that the other
// lacks, and they share at least `min_similarity` of the contents that they have between them.
fn near_match(survey: Survey, a: FolderId, b: FolderId, min_similarity: Percent) -> Shared? {
  if not survey.are_apart(a, b) { return none }
  (first, second) = (survey.folders[a].contents.size, survey.folders[b].contents.size)
  (fewer, more) = (min(first, second), max(first, second))
  if fewer * 100 < more * min_similarity { return none }  // This only saves time.

  shared = shared_by(survey, survey.folders[a], survey.folders[b])
  between_them = fewer + more - shared.contents
  if shared.contents < fewer and shared.contents * 100 >= between_them * min_similarity {
    shared
  } else {
    none
  }
}

fn shared_by(survey: Survey, a: Folder, b: Folder) -> Shared {
  var shared = Shared { contents: 0, bytes: 0 }, at = 0
  for id in a.contents {
    while at < b.contents.size and b.contents[at] < id { at += 1 }
    if b.contents.get(at) == id {
      shared.contents += 1
      shared.bytes += survey.contents[id].bytes
    }
  }

  shared
}

// Whether a subfolder of one side nearly matches the other side by the very same contents.
fn is_a_subfolders_match(survey: Survey, pair: Pair, min_similarity: Percent) -> Bool {
  [(pair.folder, pair.other), (pair.other, pair.folder)].any(((side, opposite)) => {
    survey.folders[side].children.any(
      child => near_match(survey, child, opposite, min_similarity) == pair.shared
    )
  })
}
