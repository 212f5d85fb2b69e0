// Finds the largest pairs of folders whose contents match.
part proofs/matches

import ./masters { Masters, Standing }
import ./nests { Nest, NestId, Nests, Sketch }
import ./survey { ContentId, Folder, FolderId, Rank, Survey, total_bytes }

// What two folders have in common, counting each content once.
pub data Shared { contents: Int, bytes: Int }

// `folder` is the one that `other` makes redundant, or the smaller of two that nearly match.
pub data Pair { folder: FolderId, other: FolderId, shared: Shared }

// Each list begins with the pair that shares the most bytes.
pub data Matches { identical: List<Pair>, contained: List<Pair>, near: List<Pair> }

pub type Limit = Int where 1 <= it <= 1000
pub type Percent = Int where 1 <= it <= 100

// Returns at most `limit` pairs of each kind.
pub fn find(survey: Survey, masters: Masters, min_similarity: Percent, limit: Limit) -> Matches {
  claim every pair in result.identical { pair.is_identical(survey) }
  claim every pair in result.contained { pair.is_contained(survey) }
  claim every pair in result.near { pair.is_near(survey, min_similarity) }

  // A folder that's reported as an identical copy, and all inside it, are in no other pair.
  claim every at, twin in result.identical {
    (every other_at, pair in result.identical {
      other_at == at or pair.is_outside(twin.folder, survey)
    }) and every pair in result.contained + result.near { pair.is_outside(twin.folder, survey) }
  }

  largest_first = survey.largest_first()
  Identical { pairs, counted } = if masters.paths.is_empty() {
    identical_pairs(survey, largest_first)  // This only saves sorting the folders again.
  } else {
    identical_pairs_preferring_masters(survey, masters)
  }

  nests = Nests(survey, counted)
  Matches {
    identical: pairs.first_items(limit),
    contained: contained_pairs(
      survey,
      nests,
      masters.standings(survey),
      largest_first,
      counted,
      limit,
    ),
    near: near_pairs(survey, nests, largest_first, counted, min_similarity, limit),
  }
}

fn all_of(folder: Folder) -> Shared {
  Shared { contents: folder.contents.size, bytes: folder.bytes }
}

// Once a folder is reported as a copy of another, that one stands for both. So the copy and all of
// its descendants are `counted`, and appear in no further pair.
data Identical { pairs: List<Pair>, counted: List<Bool> }

// Masters decide which folder is the `other`, but not how the pairs are sorted.
fn identical_pairs_preferring_masters(survey: Survey, masters: Masters) -> Identical {
  claim result.is_true(survey)

  is_preferred = masters.standings(survey).map(standing => standing is not :apart)
  var found = identical_pairs(survey, survey.largest_first_preferring(is_preferred))
  found.pairs.sort_by(pair => survey.rank(pair.folder))
  found
}

// Of identical folders, the one that comes first is the `other`.
fn identical_pairs(survey: Survey, largest_first: [FolderId]) -> Identical {
  proved require survey.is_outermost_first(largest_first)
  claim result.is_true(survey)

  var pairs = List<Pair>(), counted = List.filled(survey.folders.size, false)
  var originals = Map<List<ContentId>, List<FolderId>>()
  for at, id in largest_first {
    invariant counted.size == survey.folders.size
    invariant every pair in pairs {
      pair.is_identical(survey)
        and largest_first[..at].has(pair.folder)
        and largest_first[..at].has(pair.other)
        and not counted[pair.other]
    }

    invariant every coming in largest_first[at..] { not counted[coming] }
    invariant every _, alike in originals {
      every other in alike { largest_first[..at].has(other) and not counted[other] }
    }

    invariant every pair in pairs {
      every done in largest_first[..at] {
        if lies_within(done, pair.folder, survey) { counted[done] }
      }
    }

    invariant are_counted_once(pairs, survey)
    invariant every contents, alike in originals {
      every other in alike { survey.folders.get(other)?.contents == contents }
    }

    folder = survey.folders[id]
    if folder.parent is some(parent) and counted[parent] {
      counted[id] = true
      continue
    }

    prove every pair in pairs { not lies_within(id, pair.folder, survey) } by {
      parent_is_done(survey, largest_first, at, pair.folder)
    }

    prove every done in largest_first[..at] { not lies_within(done, id, survey) }
    edit alike = originals.get_or_insert(folder.contents, [])
    if alike.first_where(other => survey.are_apart(id, other)) is some(original) {
      proof survey.same_contents_are_spare(id, original)
      pairs.push(Pair { folder: id, other: original, shared: all_of(folder) })
      counted[id] = true
    } else {
      alike.push(id)
    }
  }

  Identical { pairs, counted }
}

// A contained folder's descendants are contained too, so only the outermost is reported. A wrapper
// has the same files as its subfolder, so one search settles both.
fn contained_pairs(
  survey: Survey,
  nests: Nests,
  standings: [Standing],
  largest_first: [FolderId],
  counted: [Bool],
  limit: Limit,
) -> List<Pair> {
  claim every pair in result { pair.is_contained(survey) and pair.is_uncounted(counted) }

  var pairs = List<Pair>(), covered = List.filled(survey.folders.size, false)
  var uncontained = Map<NestId, FolderId?>()
  for id in largest_first {
    if pairs.size == limit { break }
    if counted[id] { continue }
    folder = survey.folders[id]
    if folder.parent is some(parent)
        and (covered[parent] or survey.folders[parent].is_wrapper(survey.folders)) {
      covered[id] = covered[parent]
      continue
    }

    // Nothing around a folder can have a container unless that folder has one.
    nest = nests.by_folder[id]
    known = uncontained.get_or_insert_by(
      nest,
      () => innermost_uncontained(survey, nests, nests.all[nest]),
    )
    if known is some(inner) and folder.encloses(survey.folders[inner]) { continue }

    if best_container(survey, nests, standings, id, counted) is some(other) {
      pairs.push(Pair { folder: id, other, shared: all_of(folder) })
      covered[id] = true
    }
  }

  pairs
}

fn innermost_uncontained(survey: Survey, nests: Nests, nest: Nest) -> FolderId? {
  nest.levels.first_where(level => {
    folder = survey.folders[level.folder]
    sketch = Sketch(folder)
    nests.holders[folder.contents[0]].all(
      holder => innermost_container(survey, nests.all[holder.nest], level.folder, sketch) is none
    )
  })?.folder
}

// The smallest container that's in a master, or else the smallest of all.
fn best_container(
  survey: Survey,
  nests: Nests,
  standings: [Standing],
  folder: FolderId,
  counted: [Bool],
) -> FolderId? {
  claim if result is some(other) {
    is_container(survey, other, folder) and counted.get(other) == false
  }

  sketch = Sketch(survey.folders[folder])
  containers = nests.holders[survey.folders[folder].contents[0]]
    .filter_map(holder => innermost_container(survey, nests.all[holder.nest], folder, sketch))
    .sorted()

  // Whatever is around a container only repeats its match, even one that's already been counted.
  // A folder's descendants directly follow it, so it's around one only if it's around the next.
  var around = Set<FolderId>()
  for at, id in containers {
    next = containers.get(at + 1) else break
    if survey.folders[id].encloses(survey.folders[next]) { around.add(id) }
  }

  containers
    .filter(id => not around.has(id) and not counted[id])
    .min_by(id => (not standings[id].is_in_master, survey.folders[id].bytes, id))
}

fn innermost_container(survey: Survey, nest: Nest, folder: FolderId, sketch: Sketch) -> FolderId? {
  claim if result is some(other) { is_container(survey, other, folder) }

  if sketch.fewest_missing_from(nest.outer_sketch) > 0 { return none }
  if not contains(survey, nest.outermost, folder) { return none }
  nest.levels.first_where(level => contains(survey, level.folder, folder))?.folder
}

// Whether `other` has a copy of everything in `folder`, not counting the folder's own files.
fn contains(survey: Survey, other_id: FolderId, folder_id: FolderId) -> Bool {
  claim if result { is_container(survey, other_id, folder_id) }

  (other, folder) = (survey.folders[other_id], survey.folders[folder_id])
  if folder.encloses(other) or other.contents.size < folder.contents.size { return false }
  is_ancestor = other.encloses(folder)
  folder.contents.all(id => {
    content = survey.contents[id]
    own_copies = if is_ancestor { content.copies_in(folder) } else { 0 }
    content.copies_in(other) > own_copies
  })
}

// Comparing every two folders would take too long, so each nest is only compared with those that
// hold one of its rarer contents.
fn near_pairs(
  survey: Survey,
  nests: Nests,
  largest_first: [FolderId],
  counted: [Bool],
  min_similarity: Percent,
  limit: Limit,
) -> List<Pair> {
  claim every pair in result {
    pair.is_near(survey, min_similarity) and pair.is_uncounted(counted)
  }

  var best = List<Pair>()
  var added_at: List<Int?> = List.filled(survey.contents.size, none)
  for id in largest_first {
    invariant every each in best {
      each.is_near(survey, min_similarity) and each.is_uncounted(counted)
    }

    nest = nests.all[nests.by_folder[id]]
    if counted[id] or id != nest.outermost { continue }
    for at, level in nest.levels {
      for content in level.added { added_at[content] = at }
    }

    for candidate in candidates(survey, nests, nest, min_similarity, best.get(limit - 1)) {
      smaller = nests.all[candidate]
      if counted[smaller.innermost] or survey.rank(smaller.innermost) <= survey.rank(id) {
        continue
      }

      min_bytes = best.get(limit - 1)?.shared.bytes else 0
      for likely in likely_pairs(survey, smaller, nest, added_at, min_similarity, min_bytes) {
        place = best.partition_point(earlier => earlier.comes_before(likely, survey))
        if place == limit or counted[likely.folder] or counted[likely.other] { continue }
        shared = near_match(survey, likely.folder, likely.other, min_similarity) else continue
        pair = Pair { ..likely, shared }
        if is_a_subfolders_match(survey, pair, min_similarity) { continue }
        best.insert(place, pair)
        best.truncate(limit)
      }
    }

    for content in survey.folders[id].contents { added_at[content] = none }
  }

  best
}

// The nests that may have a smaller folder that's near one of this nest's.
fn candidates(
  survey: Survey,
  nests: Nests,
  nest: Nest,
  min_similarity: Percent,
  to_beat: Pair?,
) -> Set<NestId> {
  var found = Set<NestId>()
  for id, most_rarer in leads(survey, nest, min_similarity, to_beat) {
    for holder in nests.holders[id] {
      if holder.rarer_contents > most_rarer { break }
      if may_be_similar(nest, nests.all[holder.nest], min_similarity) { found.add(holder.nest) }
    }
  }

  found
}

// Each content that could be the rarest that a folder shares with one of this nest's, and how many
// rarer ones that folder could have. The two then share at most the `rest` of the level's contents,
// and that has to make them alike enough, and be enough to be listed.
fn leads(
  survey: Survey,
  nest: Nest,
  min_similarity: Percent,
  to_beat: Pair?,
) -> Map<ContentId, Int> {
  var found = Map<ContentId, Int>()
  for at, level in nest.levels {
    folder = survey.folders[level.folder]

    // After this content, the level inside has the very same match.
    var last = level.added.last() else continue
    if at > 0 {
      last = max(last, survey.folders[nest.levels[at - 1].folder].contents[0])
    }

    var rest = all_of(folder)
    for id in folder.contents {
      most_rarer = rest.contents * 100 / min_similarity - folder.contents.size
      if id > last or most_rarer < 0 { break }
      if to_beat is some(pair) and pair.rank(survey) < (-rest.bytes, survey.rank(level.folder)) {
        break
      }

      edit known = found.get_or_insert(id, 0)
      known = max(known, most_rarer)
      rest.contents -= 1
      rest.bytes -= survey.contents[id].bytes
    }
  }

  found
}

fn may_be_similar(a: Nest, b: Nest, min_similarity: Percent) -> Bool {
  most_shared = a.outer_sketch.contents - a.outer_sketch.fewest_missing_from(b.outer_sketch)
  only_in_a = a.inner_sketch.fewest_missing_from(b.outer_sketch)
  only_in_b = b.inner_sketch.fewest_missing_from(a.outer_sketch)
  fewest_between_them = only_in_a + max(most_shared + only_in_b, b.inner_sketch.contents)
  most_shared * 100 >= fewest_between_them * min_similarity
}

// The near pairs that have their `folder` in one nest and their `other` in another, apart from
// those that a level inside has too. `added_at` gives the level of `larger` that adds each content,
// so one pass over `smaller` compares every level with every level.
fn likely_pairs(
  survey: Survey,
  smaller: Nest,
  larger: Nest,
  added_at: [Int?],
  min_similarity: Percent,
  min_bytes: Int,
) -> List<Pair> {
  var pairs = List<Pair>()
  var by_level = List.filled(larger.levels.size, Shared { contents: 0, bytes: 0 })
  for level in smaller.levels {
    var first_to_gain = larger.levels.size
    for id in level.added {
      at = added_at[id] else continue
      by_level[at].contents += 1
      by_level[at].bytes += survey.contents[id].bytes
      first_to_gain = min(first_to_gain, at)
    }

    var shared = Shared { contents: 0, bytes: 0 }
    for at, other in larger.levels {
      shared.contents += by_level[at].contents
      shared.bytes += by_level[at].bytes
      if shared.bytes < min_bytes { continue }

      is_repeat = (at < first_to_gain and shared.contents < level.inner_contents())
        or (by_level[at].contents == 0 and shared.contents < other.inner_contents())
      if not is_repeat
          and are_near(level.contents, other.contents, shared.contents, min_similarity)
          and survey.rank(other.folder) < survey.rank(level.folder) {
        pairs.push(Pair { folder: level.folder, other: other.folder, shared })
      }
    }
  }

  pairs
}

fn Pair.comes_before(self, later: Pair, survey: Survey) -> Bool {
  (own, its) = (@rank(survey), later.rank(survey))
  if own != its { own < its } else { @tie_break(survey) < later.tie_break(survey) }
}

fn Pair.rank(self, survey: Survey) -> (Int, Rank) { (-@shared.bytes, survey.rank(@other)) }

// Goes by the rarest content that they share, and then by where `folder` has it.
fn Pair.tie_break(self, survey: Survey) -> (ContentId, Int, Int, Int) {
  (folder, other) = (survey.folders[@folder], survey.folders[@other])
  at = folder.contents.find_where(id => survey.contents[id].copies_in(other) > 0)
    else panic("a pair shares something")
  rarest = folder.contents[at]
  (rarest, at, survey.contents[rarest].copies_below(folder)[0], -folder.depth)
}

// Two folders nearly match if neither is inside the other, each has something that the other
// lacks, and they share at least `min_similarity` of the contents that they have between them.
fn near_match(survey: Survey, a: FolderId, b: FolderId, min_similarity: Percent) -> Shared? {
  claim if result is some(shared) {
    Pair { folder: a, other: b, shared }.is_near(survey, min_similarity)
  }

  if not survey.are_apart(a, b) { return none }
  (first, second) = (survey.folders[a].contents.size, survey.folders[b].contents.size)
  (fewer, more) = (min(first, second), max(first, second))
  if fewer * 100 < more * min_similarity { return none }  // This only saves time.

  shared = shared_by(survey, survey.folders[a], survey.folders[b])
  if are_near(first, second, shared.contents, min_similarity) { shared } else { none }
}

// Takes the numbers of contents in two folders, and in both.
fn are_near(first: Int, second: Int, shared: Int, min_similarity: Percent) -> Bool {
  shared < min(first, second) and shared * 100 >= (first + second - shared) * min_similarity
}

fn shared_by(survey: Survey, a: Folder, b: Folder) -> Shared {
  proved require a.contents.is_sorted() and b.contents.is_sorted()
  claim result.is_of(a, b, survey)

  var shared = Shared { contents: 0, bytes: 0 }, at = 0
  for done, id in a.contents {
    invariant every passed in b.contents[..at] {
      every coming in a.contents[done..] { passed < coming }
    }

    invariant shared.contents == a.contents[..done].filter(each => b.contents.has(each)).size
    invariant shared.bytes
      == total_bytes(a.contents[..done].filter(each => b.contents.has(each)), survey.contents)

    while at < b.contents.size and b.contents[at] < id { at += 1 }
    if b.contents.get(at) == id {
      shared.contents += 1
      shared.bytes += survey.contents[id].bytes
    }
  }

  shared
}

// Whether a subfolder of one side nearly matches the other side by the very same contents.
fn is_a_subfolders_match(survey: Survey, pair: Pair, min_similarity: Percent) -> Bool {
  [(pair.folder, pair.other), (pair.other, pair.folder)].any(((side, opposite)) => {
    survey.folders[side].children.any(
      child => near_match(survey, child, opposite, min_similarity) == pair.shared
    )
  })
}

// The terms of `find`'s claims.

// Whether `other` has all that `folder` has, without counting the folder's own files.
pub spec fn is_container(survey: Survey, other_id: FolderId, folder_id: FolderId) -> Bool {
  survey.folders.get(folder_id) is some(folder)
    and survey.folders.get(other_id) is some(other)
    and not other.is_within(folder)
    and survey.has_spare_copies(other, folder)
}

pub spec fn Pair.is_contained(self, survey: Survey) -> Bool {
  is_container(survey, @other, @folder)
    and @shared.contents == survey.folders[@folder].contents.size
    and @shared.bytes == survey.folders[@folder].bytes
}

pub spec fn Pair.is_identical(self, survey: Survey) -> Bool {
  @is_contained(survey) and is_container(survey, @folder, @other)
}

pub spec fn Pair.is_near(self, survey: Survey, min_similarity: Int) -> Bool {
  survey.folders.get(@folder) is some(folder)
    and survey.folders.get(@other) is some(other)
    and not other.is_within(folder)
    and not folder.is_within(other)
    and @shared.is_of(folder, other, survey)
    and @shared.contents < min(folder.contents.size, other.contents.size)
    and @shared.contents * 100
      >= (folder.contents.size + other.contents.size - @shared.contents) * min_similarity
}

spec fn Shared.is_of(self, a: Folder, b: Folder, survey: Survey) -> Bool {
  both = a.contents.filter(id => b.contents.has(id))
  @contents == both.size and @bytes == total_bytes(both, survey.contents)
}

spec fn Pair.is_outside(self, folder: FolderId, survey: Survey) -> Bool {
  not lies_within(@folder, folder, survey) and not lies_within(@other, folder, survey)
}

spec fn lies_within(id: FolderId, outer_id: FolderId, survey: Survey) -> Bool {
  survey.folders.get(id) is some(folder)
    and survey.folders.get(outer_id) is some(outer)
    and folder.is_within(outer)
}
