// Finds the largest pairs of folders whose contents match.
import ./survey { ContentId, Folder, FolderId, Survey }

// What two folders have in common, counting each content once.
pub data Shared { contents: Int, bytes: Int }

// `folder` is the one that `other` makes redundant.
pub data Pair { folder: FolderId, other: FolderId, shared: Shared }

// Each list begins with the pair that shares the most bytes.
pub data Matches { identical: List<Pair> }

pub type Limit = Int where 1 <= it <= 1000

// Returns at most `limit` pairs of each kind.
pub fn find(survey: Survey, limit: Limit) -> Matches {
  identical = identical_pairs(survey, survey.largest_first())
  Matches { identical: identical.pairs.first_items(limit) }
}

fn all_of(folder: Folder) -> Shared {
  Shared { contents: folder.contents.size, bytes: folder.bytes }
}

// Once a folder is reported as a copy of another, that one stands for both. So the copy and all of
// its descendants are `counted`, and appear in no further pair.
data Identical { pairs: List<Pair>, counted: List<Bool> }

fn identical_pairs(survey: Survey, largest_first: [FolderId]) -> Identical {
  var pairs = List<Pair>(), counted = List.filled(survey.folders.size, false)
  var originals = Map<List<ContentId>, List<FolderId>>()
  for id in largest_first {
    folder = survey.folders[id]
    if folder.parent is some(parent) and counted[parent] {
      counted[id] = true
      continue
    }

    edit alike = originals.get_or_insert(folder.contents, [])
    if alike.first_where(other => survey.are_apart(id, other)) is some(original) {
      pairs.push(Pair { folder: id, other: original, shared: all_of(folder) })
      counted[id] = true
    } else {
      alike.push(id)
    }
  }

  Identical { pairs, counted }
}
