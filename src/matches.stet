// Finds the largest pairs of folders whose contents match.
import ./survey { ContentId, Folder, FolderId, Survey }

// What two folders have in common, counting each content once.
pub data Shared { contents: Int, bytes: Int }

// `folder` is the one that `other` makes redundant.
pub data Pair { folder: FolderId, other: FolderId, shared: Shared }

// Each list begins with the pair that shares the most bytes.
pub data Matches { identical: List<Pair>, contained: List<Pair> }

pub type Limit = Int where 1 <= it <= 1000

// Returns at most `limit` pairs of each kind.
pub fn find(survey: Survey, limit: Limit) -> Matches {
  largest_first = survey.largest_first()
  Identical { pairs, counted } = identical_pairs(survey, largest_first)
  Matches {
    identical: pairs.first_items(limit),
    contained: contained_pairs(survey, largest_first, counted, limit),
  }
}

fn all_of(folder: Folder) -> Shared {
  Shared { contents: folder.contents.size, bytes: folder.bytes }
}

// Once a folder is reported as a copy of another, that one stands for both. So the copy and all of
// its descendants are `counted`, and appear in no further pair.
data Identical { pairs: List<Pair>, counted: List<Bool> }

fn identical_pairs(survey: Survey, largest_first: [FolderId]) -> Identical {
  var pairs = List<Pair>(), counted = List.filled(survey.folders.size, false)
  var originals = Map<List<ContentId>, List<FolderId>>()
  for id in largest_first {
    folder = survey.folders[id]
    if folder.parent is some(parent) and counted[parent] {
      counted[id] = true
      continue
    }

    edit alike = originals.get_or_insert(folder.contents, [])
    if alike.first_where(other => survey.are_apart(id, other)) is some(original) {
      pairs.push(Pair { folder: id, other: original, shared: all_of(folder) })
      counted[id] = true
    } else {
      alike.push(id)
    }
  }

  Identical { pairs, counted }
}

// A contained folder's descendants are contained too, so only the outermost is reported.
fn contained_pairs(
  survey: Survey,
  largest_first: [FolderId],
  counted: [Bool],
  limit: Limit,
) -> List<Pair> {
  var pairs = List<Pair>(), covered = List.filled(survey.folders.size, false)
  for id in largest_first {
    if pairs.size == limit { break }
    if counted[id] { continue }
    folder = survey.folders[id]
    if folder.parent is some(parent) and covered[parent] {
      covered[id] = true
    } else if smallest_container(survey, folder, counted) is some(other) {
      pairs.push(Pair { folder: id, other, shared: all_of(folder) })
      covered[id] = true
    }
  }

  pairs
}

fn smallest_container(survey: Survey, folder: Folder, counted: [Bool]) -> FolderId? {
  rarest = survey.contents[folder.contents[0]]
  containers = rarest.holders.filter(id => contains(survey, survey.folders[id], folder))

  // Whatever is around a container only repeats its match, even one that's already been counted.
  around = Set.of(containers.filter_map(id => survey.folders[id].parent))
  containers
    .filter(id => not around.has(id) and not counted[id])
    .min_by(id => (survey.folders[id].bytes, id))
}

// Whether `other` has a copy of everything in `folder`, not counting the folder's own files.
fn contains(survey: Survey, other: Folder, folder: Folder) -> Bool {
  if folder.encloses(other) or other.contents.size < folder.contents.size { return false }
  is_ancestor = other.encloses(folder)
  folder.contents.all(id => {
    content = survey.contents[id]
    own_copies = if is_ancestor { content.copies_in(folder) } else { 0 }
    content.copies_in(other) > own_copies
  })
}
