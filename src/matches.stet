// Finds the largest pairs of folders whose contents match.
part matches/identical, matches/contained, matches/near, matches/shortlist, proofs/matches

import ./masters { Masters, Standing }
import ./nests { Nest, NestId, Nests, Sketch }
import ./ranges { Limit, Percent }
import ./survey { ContentId, Folder, FolderId, Rank, Survey, total_bytes }

// What two folders have in common, counting each content once.
pub data Shared { contents: Int, bytes: Int }

// `folder` is the one that `other` makes redundant, or the smaller of two that nearly match.
pub data Pair { folder: FolderId, other: FolderId, shared: Shared }

// Each list begins with the pair that shares the most bytes.
pub data Matches { identical: List<Pair>, contained: List<Pair>, near: List<Pair> }

// Returns at most `limit` pairs of each kind.
pub fn find(survey: Survey, masters: Masters, min_similarity: Percent, limit: Limit) -> Matches {
  claim every pair in result.identical { pair.is_identical(survey) }
  claim every pair in result.contained { pair.is_contained(survey) }
  claim every pair in result.near { pair.is_near(survey, min_similarity) }

  // A folder that's reported as an identical copy, and all inside it, are in no other pair.
  claim every at, twin in result.identical {
    (every other_at, pair in result.identical {
      other_at == at or pair.is_outside(twin.folder, survey)
    }) and every pair in result.contained + result.near { pair.is_outside(twin.folder, survey) }
  }

  (largest_first, standings) = (survey.largest_first(), masters.standings(survey))
  Identical { pairs, counted } =
    identical_pairs(survey, masters_first(survey, largest_first, standings))
  nests = Nests(survey, counted)
  Matches {
    identical: pairs.first_items(limit),
    contained: contained_pairs(survey, nests, standings, largest_first, counted, limit),
    near: near_pairs(survey, nests, largest_first, counted, min_similarity, limit),
  }
}

fn all_of(folder: Folder) -> Shared {
  Shared { contents: folder.contents.size, bytes: folder.bytes }
}

// The terms of `find`'s claims.

// Whether `other` has all that `folder` has, without counting the folder's own files.
pub spec fn is_container(survey: Survey, other_id: FolderId, folder_id: FolderId) -> Bool {
  survey.folders.get(folder_id) is some(folder)
    and survey.folders.get(other_id) is some(other)
    and not other.is_within(folder)
    and survey.has_spare_copies(other, folder)
}

pub spec fn Pair.is_contained(self, survey: Survey) -> Bool {
  is_container(survey, @other, @folder)
    and @shared.contents == survey.folders[@folder].contents.size
    and @shared.bytes == survey.folders[@folder].bytes
}

pub spec fn Pair.is_identical(self, survey: Survey) -> Bool {
  @is_contained(survey) and is_container(survey, @folder, @other)
}

pub spec fn Pair.is_near(self, survey: Survey, min_similarity: Int) -> Bool {
  survey.folders.get(@folder) is some(folder)
    and survey.folders.get(@other) is some(other)
    and not other.is_within(folder)
    and not folder.is_within(other)
    and @shared.is_of(folder, other, survey)
    and @shared.contents < min(folder.contents.size, other.contents.size)
    and @shared.contents * 100
      >= (folder.contents.size + other.contents.size - @shared.contents) * min_similarity
}

spec fn Shared.is_of(self, a: Folder, b: Folder, survey: Survey) -> Bool {
  both = a.contents.filter(id => b.contents.has(id))
  @contents == both.size and @bytes == total_bytes(both, survey.contents)
}

spec fn Pair.is_outside(self, folder: FolderId, survey: Survey) -> Bool {
  not lies_within(@folder, folder, survey) and not lies_within(@other, folder, survey)
}

spec fn lies_within(id: FolderId, outer_id: FolderId, survey: Survey) -> Bool {
  survey.folders.get(id) is some(folder)
    and survey.folders.get(outer_id) is some(outer)
    and folder.is_within(outer)
}
