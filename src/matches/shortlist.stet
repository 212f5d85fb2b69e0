// Proposes pairs for near.stet to judge, since comparing every two folders would take too long.
//
// No rule is decided here. A shortcut may only drop a pair that `near_pairs` would drop too: one
// that isn't near, is too small to be listed, or `is_a_subfolders_match`. matches.tests checks that
// against a model that has no shortcuts.
part of matches

// The nests that may have a smaller folder that's near one of this nest's. Once the list is full,
// `to_beat` is its last pair.
fn candidates(
  survey: Survey,
  nests: Nests,
  nest: Nest,
  min_similarity: Percent,
  to_beat: Pair?,
) -> Set<NestId> {
  var found = Set<NestId>()
  for id, most_rarer in leads(survey, nest, min_similarity, to_beat) {
    for holder in nests.holders[id] {
      if holder.rarer_contents > most_rarer { break }
      if may_be_similar(nest, nests.all[holder.nest], min_similarity) { found.add(holder.nest) }
    }
  }

  found
}

// Each content that could be the rarest that a folder shares with one of this nest's, and how many
// rarer ones that folder could have. The two then share at most the `rest` of the level's contents,
// and that has to make them alike enough, and be enough to be listed.
fn leads(
  survey: Survey,
  nest: Nest,
  min_similarity: Percent,
  to_beat: Pair?,
) -> Map<ContentId, Int> {
  var found = Map<ContentId, Int>()
  for at, level in nest.levels {
    folder = survey.folders[level.folder]
    last = last_lead(survey, nest, at) else continue
    var rest = all_of(folder)
    for id in folder.contents {
      most_rarer = rest.contents * 100 / min_similarity - folder.contents.size
      if id > last or most_rarer < 0 { break }
      if to_beat is some(pair) and pair.rank(survey) < (-rest.bytes, survey.rank(level.folder)) {
        break
      }

      edit known = found.get_or_insert(id, 0)
      known = max(known, most_rarer)
      rest.contents -= 1
      rest.bytes -= survey.contents[id].bytes
    }
  }

  found
}

// If the rarest content that a folder shares with this level comes after this one, their match is
// a subfolder's. All that they share is then in the level inside, whose rarest content isn't
// shared. That's always so if the level adds nothing, and then this returns none.
fn last_lead(survey: Survey, nest: Nest, at: Int) -> ContentId? {
  last_added = try nest.levels[at].added.last()
  if at == 0 { return last_added }
  max(last_added, survey.folders[nest.levels[at - 1].folder].contents[0])
}

// Returns false only if no folder of `a` is similar enough to any of `b`. A folder has at least its
// nest's innermost contents and at most its outermost, so this tries the best case within those.
fn may_be_similar(a: Nest, b: Nest, min_similarity: Percent) -> Bool {
  most_shared = a.outer_sketch.contents - a.outer_sketch.fewest_missing_from(b.outer_sketch)
  fewest_only_in_a = a.inner_sketch.fewest_missing_from(b.outer_sketch)
  fewest_only_in_b = b.inner_sketch.fewest_missing_from(a.outer_sketch)

  // Sharing more never makes two folders less similar, so suppose that they share `most_shared`.
  fewest_in_b = max(most_shared + fewest_only_in_b, b.inner_sketch.contents)
  fewest_between_them = fewest_only_in_a + fewest_in_b
  most_shared * 100 >= fewest_between_them * min_similarity
}

// The pairs worth judging that have their `folder` in `smaller`, and an `other` in `larger` that
// ranks ahead of it. Each has its exact `shared`. `added_at` gives the level of `larger` that adds
// each content, so one pass over `smaller` compares every level with every level.
fn likely_pairs(
  survey: Survey,
  smaller: Nest,
  larger: Nest,
  added_at: [Int?],
  min_similarity: Percent,
  min_bytes: Int,
) -> List<Pair> {
  var pairs = List<Pair>()
  var by_level = List.filled(larger.levels.size, Shared { contents: 0, bytes: 0 })
  for level in smaller.levels {
    // The innermost level of `larger` that has any of the contents that this level adds.
    var first_to_gain = larger.levels.size
    for id in level.added {
      at = added_at[id] else continue
      by_level[at].contents += 1
      by_level[at].bytes += survey.contents[id].bytes
      first_to_gain = min(first_to_gain, at)
    }

    var shared = Shared { contents: 0, bytes: 0 }
    for at, other in larger.levels {
      shared.contents += by_level[at].contents
      shared.bytes += by_level[at].bytes
      if shared.bytes < min_bytes { continue }

      // It's a subfolder's match if the level inside either side has all that's shared, and more.
      is_inside_folder = at < first_to_gain and shared.contents < level.inner_contents()
      is_inside_other = by_level[at].contents == 0 and shared.contents < other.inner_contents()
      if is_inside_folder or is_inside_other { continue }

      if are_near(level.contents, other.contents, shared.contents, min_similarity)
          and survey.rank(other.folder) < survey.rank(level.folder) {
        pairs.push(Pair { folder: level.folder, other: other.folder, shared })
      }
    }
  }

  pairs
}
