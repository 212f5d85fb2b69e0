// Finds the folders that nearly match.
part of matches

// Comparing every two folders would take too long, so each nest is only compared with those that
// hold one of its rarer contents.
fn near_pairs(
  survey: Survey,
  nests: Nests,
  largest_first: [FolderId],
  counted: [Bool],
  min_similarity: Percent,
  limit: Limit,
) -> List<Pair> {
  claim every pair in result {
    pair.is_near(survey, min_similarity) and pair.is_uncounted(counted)
  }

  var best = List<Pair>()
  var added_at: List<Int?> = List.filled(survey.contents.size, none)
  for id in largest_first {
    invariant every each in best {
      each.is_near(survey, min_similarity) and each.is_uncounted(counted)
    }

    nest = nests.all[nests.by_folder[id]]
    if counted[id] or id != nest.outermost { continue }
    for at, level in nest.levels {
      for content in level.added { added_at[content] = at }
    }

    for candidate in candidates(survey, nests, nest, min_similarity, best.get(limit - 1)) {
      smaller = nests.all[candidate]
      if counted[smaller.innermost] or survey.rank(smaller.innermost) <= survey.rank(id) {
        continue
      }

      min_bytes = best.get(limit - 1)?.shared.bytes else 0
      for likely in likely_pairs(survey, smaller, nest, added_at, min_similarity, min_bytes) {
        place = best.partition_point(earlier => earlier.comes_before(likely, survey))
        if place == limit or counted[likely.folder] or counted[likely.other] { continue }
        shared = near_match(survey, likely.folder, likely.other, min_similarity) else continue
        pair = Pair { ..likely, shared }
        if is_a_subfolders_match(survey, pair, min_similarity) { continue }
        best.insert(place, pair)
        best.truncate(limit)
      }
    }

    for content in survey.folders[id].contents { added_at[content] = none }
  }

  best
}

// The nests that may have a smaller folder that's near one of this nest's.
fn candidates(
  survey: Survey,
  nests: Nests,
  nest: Nest,
  min_similarity: Percent,
  to_beat: Pair?,
) -> Set<NestId> {
  var found = Set<NestId>()
  for id, most_rarer in leads(survey, nest, min_similarity, to_beat) {
    for holder in nests.holders[id] {
      if holder.rarer_contents > most_rarer { break }
      if may_be_similar(nest, nests.all[holder.nest], min_similarity) { found.add(holder.nest) }
    }
  }

  found
}

// Each content that could be the rarest that a folder shares with one of this nest's, and how many
// rarer ones that folder could have. The two then share at most the `rest` of the level's contents,
// and that has to make them alike enough, and be enough to be listed.
fn leads(
  survey: Survey,
  nest: Nest,
  min_similarity: Percent,
  to_beat: Pair?,
) -> Map<ContentId, Int> {
  var found = Map<ContentId, Int>()
  for at, level in nest.levels {
    folder = survey.folders[level.folder]

    // After this content, the level inside has the very same match.
    var last = level.added.last() else continue
    if at > 0 {
      last = max(last, survey.folders[nest.levels[at - 1].folder].contents[0])
    }

    var rest = all_of(folder)
    for id in folder.contents {
      most_rarer = rest.contents * 100 / min_similarity - folder.contents.size
      if id > last or most_rarer < 0 { break }
      if to_beat is some(pair) and pair.rank(survey) < (-rest.bytes, survey.rank(level.folder)) {
        break
      }

      edit known = found.get_or_insert(id, 0)
      known = max(known, most_rarer)
      rest.contents -= 1
      rest.bytes -= survey.contents[id].bytes
    }
  }

  found
}

fn may_be_similar(a: Nest, b: Nest, min_similarity: Percent) -> Bool {
  most_shared = a.outer_sketch.contents - a.outer_sketch.fewest_missing_from(b.outer_sketch)
  only_in_a = a.inner_sketch.fewest_missing_from(b.outer_sketch)
  only_in_b = b.inner_sketch.fewest_missing_from(a.outer_sketch)
  fewest_between_them = only_in_a + max(most_shared + only_in_b, b.inner_sketch.contents)
  most_shared * 100 >= fewest_between_them * min_similarity
}

// The near pairs that have their `folder` in one nest and their `other` in another, apart from
// those that a level inside has too. `added_at` gives the level of `larger` that adds each content,
// so one pass over `smaller` compares every level with every level.
fn likely_pairs(
  survey: Survey,
  smaller: Nest,
  larger: Nest,
  added_at: [Int?],
  min_similarity: Percent,
  min_bytes: Int,
) -> List<Pair> {
  var pairs = List<Pair>()
  var by_level = List.filled(larger.levels.size, Shared { contents: 0, bytes: 0 })
  for level in smaller.levels {
    var first_to_gain = larger.levels.size
    for id in level.added {
      at = added_at[id] else continue
      by_level[at].contents += 1
      by_level[at].bytes += survey.contents[id].bytes
      first_to_gain = min(first_to_gain, at)
    }

    var shared = Shared { contents: 0, bytes: 0 }
    for at, other in larger.levels {
      shared.contents += by_level[at].contents
      shared.bytes += by_level[at].bytes
      if shared.bytes < min_bytes { continue }

      is_repeat = (at < first_to_gain and shared.contents < level.inner_contents())
        or (by_level[at].contents == 0 and shared.contents < other.inner_contents())
      if not is_repeat
          and are_near(level.contents, other.contents, shared.contents, min_similarity)
          and survey.rank(other.folder) < survey.rank(level.folder) {
        pairs.push(Pair { folder: level.folder, other: other.folder, shared })
      }
    }
  }

  pairs
}

fn Pair.comes_before(self, later: Pair, survey: Survey) -> Bool {
  (own, its) = (@rank(survey), later.rank(survey))
  if own != its { own < its } else { @tie_break(survey) < later.tie_break(survey) }
}

fn Pair.rank(self, survey: Survey) -> (Int, Rank) { (-@shared.bytes, survey.rank(@other)) }

// Goes by the rarest content that they share, and then by where `folder` has it.
fn Pair.tie_break(self, survey: Survey) -> (ContentId, Int, Int, Int) {
  (folder, other) = (survey.folders[@folder], survey.folders[@other])
  at = folder.contents.find_where(id => survey.contents[id].copies_in(other) > 0)
    else panic("a pair shares something")
  rarest = folder.contents[at]
  (rarest, at, survey.contents[rarest].copies_below(folder)[0], -folder.depth)
}

// Two folders nearly match if neither is inside the other, each has something that the other
// lacks, and they share at least `min_similarity` of the contents that they have between them.
fn near_match(survey: Survey, a: FolderId, b: FolderId, min_similarity: Percent) -> Shared? {
  claim if result is some(shared) {
    Pair { folder: a, other: b, shared }.is_near(survey, min_similarity)
  }

  if not survey.are_apart(a, b) { return none }
  (first, second) = (survey.folders[a].contents.size, survey.folders[b].contents.size)
  (fewer, more) = (min(first, second), max(first, second))
  if fewer * 100 < more * min_similarity { return none }  // This only saves time.

  shared = shared_by(survey, survey.folders[a], survey.folders[b])
  if are_near(first, second, shared.contents, min_similarity) { shared } else { none }
}

// Takes the numbers of contents in two folders, and in both.
fn are_near(first: Int, second: Int, shared: Int, min_similarity: Percent) -> Bool {
  shared < min(first, second) and shared * 100 >= (first + second - shared) * min_similarity
}

fn shared_by(survey: Survey, a: Folder, b: Folder) -> Shared {
  proved require a.contents.is_sorted() and b.contents.is_sorted()
  claim result.is_of(a, b, survey)

  var shared = Shared { contents: 0, bytes: 0 }, at = 0
  for done, id in a.contents {
    invariant every passed in b.contents[..at] {
      every coming in a.contents[done..] { passed < coming }
    }

    invariant shared.contents == a.contents[..done].filter(each => b.contents.has(each)).size
    invariant shared.bytes
      == total_bytes(a.contents[..done].filter(each => b.contents.has(each)), survey.contents)

    while at < b.contents.size and b.contents[at] < id { at += 1 }
    if b.contents.get(at) == id {
      shared.contents += 1
      shared.bytes += survey.contents[id].bytes
    }
  }

  shared
}

// Whether a subfolder of one side nearly matches the other side by the very same contents.
fn is_a_subfolders_match(survey: Survey, pair: Pair, min_similarity: Percent) -> Bool {
  [(pair.folder, pair.other), (pair.other, pair.folder)].any(((side, opposite)) => {
    survey.folders[side].children.any(
      child => near_match(survey, child, opposite, min_similarity) == pair.shared
    )
  })
}
