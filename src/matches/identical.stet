// Finds the folders that have the same contents.
part of matches

// Once a folder is reported as a copy of another, that one stands for both. So the copy and all of
// its descendants are `counted`, and appear in no further pair.
data Identical { pairs: List<Pair>, counted: List<Bool> }

// Masters decide which folder is the `other`, but not how the pairs are sorted.
fn identical_pairs_preferring_masters(survey: Survey, masters: Masters) -> Identical {
  claim result.is_true(survey)

  is_preferred = masters.standings(survey).map(standing => standing is not :apart)
  var found = identical_pairs(survey, survey.largest_first_preferring(is_preferred))
  found.pairs.sort_by(pair => survey.rank(pair.folder))
  found
}

// Of identical folders, the one that comes first is the `other`.
fn identical_pairs(survey: Survey, largest_first: [FolderId]) -> Identical {
  proved require survey.is_outermost_first(largest_first)
  claim result.is_true(survey)

  var pairs = List<Pair>(), counted = List.filled(survey.folders.size, false)
  var originals = Map<List<ContentId>, List<FolderId>>()
  for at, id in largest_first {
    invariant counted.size == survey.folders.size
    invariant every pair in pairs {
      pair.is_identical(survey)
        and largest_first[..at].has(pair.folder)
        and largest_first[..at].has(pair.other)
        and not counted[pair.other]
    }

    invariant every coming in largest_first[at..] { not counted[coming] }
    invariant every _, alike in originals {
      every other in alike { largest_first[..at].has(other) and not counted[other] }
    }

    invariant every pair in pairs {
      every done in largest_first[..at] {
        if lies_within(done, pair.folder, survey) { counted[done] }
      }
    }

    invariant are_counted_once(pairs, survey)
    invariant every contents, alike in originals {
      every other in alike { survey.folders.get(other)?.contents == contents }
    }

    folder = survey.folders[id]
    if folder.parent is some(parent) and counted[parent] {
      counted[id] = true
      continue
    }

    prove every pair in pairs { not lies_within(id, pair.folder, survey) } by {
      parent_is_done(survey, largest_first, at, pair.folder)
    }

    prove every done in largest_first[..at] { not lies_within(done, id, survey) }
    edit alike = originals.get_or_insert(folder.contents, [])
    if alike.first_where(other => survey.are_apart(id, other)) is some(original) {
      proof survey.same_contents_are_spare(id, original)
      pairs.push(Pair { folder: id, other: original, shared: all_of(folder) })
      counted[id] = true
    } else {
      alike.push(id)
    }
  }

  Identical { pairs, counted }
}
