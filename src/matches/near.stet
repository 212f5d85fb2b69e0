// Finds the folders that nearly match. The rules are all here: `near_match` says which pairs are
// near, `is_a_subfolders_match` which of those are left out as repeats, and `Pair.comes_before` how
// the rest are sorted. shortlist.stet only saves time.
part of matches

// Takes each nest in turn, largest first, and finds the pairs whose `other` is one of its folders.
fn near_pairs(
  survey: Survey,
  nests: Nests,
  largest_first: [FolderId],
  counted: [Bool],
  min_similarity: Percent,
  limit: Limit,
) -> List<Pair> {
  claim every pair in result {
    pair.is_near(survey, min_similarity) and pair.is_uncounted(counted)
  }

  var best = List<Pair>()
  var added_at: List<Int?> = List.filled(survey.contents.size, none)
  for id in largest_first {
    invariant every each in best {
      each.is_near(survey, min_similarity) and each.is_uncounted(counted)
    }

    nest = nests.all[nests.by_folder[id]]
    if counted[id] or id != nest.outermost { continue }
    for at, level in nest.levels {
      for content in level.added { added_at[content] = at }
    }

    for candidate in candidates(survey, nests, nest, min_similarity, best.get(limit - 1)) {
      smaller = nests.all[candidate]
      has_smaller_folder = survey.rank(id) < survey.rank(smaller.innermost)
      if counted[smaller.innermost] or not has_smaller_folder { continue }

      min_bytes = best.get(limit - 1)?.shared.bytes else 0
      for likely in likely_pairs(survey, smaller, nest, added_at, min_similarity, min_bytes) {
        place = best.partition_point(earlier => earlier.comes_before(likely, survey))
        if place == limit or counted[likely.folder] or counted[likely.other] { continue }
        shared = near_match(survey, likely.folder, likely.other, min_similarity) else continue
        pair = Pair { ..likely, shared }
        if is_a_subfolders_match(survey, pair, min_similarity) { continue }
        best.insert(place, pair)
        best.truncate(limit)
      }
    }

    for content in survey.folders[id].contents { added_at[content] = none }
  }

  best
}

// Two folders nearly match if neither is inside the other, each has something that the other
// lacks, and they share at least `min_similarity` of the contents that they have between them.
fn near_match(survey: Survey, a: FolderId, b: FolderId, min_similarity: Percent) -> Shared? {
  claim if result is some(shared) {
    Pair { folder: a, other: b, shared }.is_near(survey, min_similarity)
  }

  if not survey.are_apart(a, b) { return none }
  (first, second) = (survey.folders[a].contents.size, survey.folders[b].contents.size)
  (fewer, more) = (min(first, second), max(first, second))
  if fewer * 100 < more * min_similarity { return none }  // This only saves time.

  shared = shared_by(survey, survey.folders[a], survey.folders[b])
  if are_near(first, second, shared.contents, min_similarity) { shared } else { none }
}

// Takes the numbers of contents in two folders, and in both.
fn are_near(first: Int, second: Int, shared: Int, min_similarity: Percent) -> Bool {
  shared < min(first, second) and shared * 100 >= (first + second - shared) * min_similarity
}

fn shared_by(survey: Survey, a: Folder, b: Folder) -> Shared {
  proved require a.contents.is_sorted() and b.contents.is_sorted()
  claim result.is_of(a, b, survey)

  var shared = Shared { contents: 0, bytes: 0 }, at = 0
  for done, id in a.contents {
    invariant every passed in b.contents[..at] {
      every coming in a.contents[done..] { passed < coming }
    }

    invariant shared.contents == a.contents[..done].filter(each => b.contents.has(each)).size
    invariant shared.bytes
      == total_bytes(a.contents[..done].filter(each => b.contents.has(each)), survey.contents)

    while at < b.contents.size and b.contents[at] < id { at += 1 }
    if b.contents.get(at) == id {
      shared.contents += 1
      shared.bytes += survey.contents[id].bytes
    }
  }

  shared
}

// Whether a subfolder of one side nearly matches the other side by the very same contents, so that
// this pair would only repeat that match.
fn is_a_subfolders_match(survey: Survey, pair: Pair, min_similarity: Percent) -> Bool {
  [(pair.folder, pair.other), (pair.other, pair.folder)].any(((side, opposite)) => {
    survey.folders[side].children.any(
      child => near_match(survey, child, opposite, min_similarity) == pair.shared
    )
  })
}

fn Pair.comes_before(self, later: Pair, survey: Survey) -> Bool {
  (own, its) = (@rank(survey), later.rank(survey))
  if own != its { own < its } else { @tie_break(survey) < later.tie_break(survey) }
}

fn Pair.rank(self, survey: Survey) -> (Int, Rank) { (-@shared.bytes, survey.rank(@other)) }

// Orders pairs that have the same `other` and share as many bytes, so that `limit` cuts the list at
// the same place however it's searched. Any fixed order would do, but callers have seen this one.
// It's the order in which a plain search would meet each `folder`:
// 1. by the rarest content that they share,
// 2. by how many rarer ones `folder` has,
// 3. by its first file with that content, and
// 4. from the inside out, if several folders have that file.
fn Pair.tie_break(self, survey: Survey) -> (ContentId, Int, Int, Int) {
  (folder, other) = (survey.folders[@folder], survey.folders[@other])
  at = folder.contents.find_where(id => survey.contents[id].copies_in(other) > 0)
    else panic("a pair shares something")
  rarest = folder.contents[at]
  (rarest, at, survey.contents[rarest].copies_below(folder)[0], -folder.depth)
}
