// Finds the folders that have the same contents.
part of matches

// Once a folder is reported as a copy of another, that one stands for both. So the copy and all of
// its descendants are `counted`, and appear in no further pair.
data Identical { pairs: List<Pair>, counted: List<Bool> }

// Moves the folders that are in or around a master to the front, so that they're preferred.
fn masters_first(survey: Survey, order: [FolderId], standings: [Standing]) -> List<FolderId> {
  proved require survey.is_outermost_first(order)

  // Whatever is inside a folder that's apart from the masters is apart too.
  proved require standings.size == survey.folders.size and every id, inner in survey.folders {
    every outer_id, outer in survey.folders {
      if standings[outer_id] is :apart and inner.is_within(outer) { standings[id] is :apart }
    }
  }

  claim survey.is_outermost_first(result)

  order.filter(id => standings[id] is not :apart) + order.filter(id => standings[id] is :apart)
}

// Of identical folders, the one that comes first in `order` is the `other`. The pairs are sorted
// largest first, whatever that order is.
fn identical_pairs(survey: Survey, order: [FolderId]) -> Identical {
  proved require survey.is_outermost_first(order)
  claim result.is_true(survey)

  var pairs = List<Pair>(), counted = List.filled(survey.folders.size, false)
  var originals = Map<List<ContentId>, List<FolderId>>()
  for at, id in order {
    invariant counted.size == survey.folders.size
    invariant every pair in pairs {
      pair.is_identical(survey)
        and order[..at].has(pair.folder)
        and order[..at].has(pair.other)
        and not counted[pair.other]
    }

    invariant every coming in order[at..] { not counted[coming] }
    invariant every _, alike in originals {
      every other in alike { order[..at].has(other) and not counted[other] }
    }

    invariant every pair in pairs {
      every done in order[..at] {
        if lies_within(done, pair.folder, survey) { counted[done] }
      }
    }

    invariant are_counted_once(pairs, survey)
    invariant every contents, alike in originals {
      every other in alike { survey.folders.get(other)?.contents == contents }
    }

    folder = survey.folders[id]
    if folder.parent is some(parent) and counted[parent] {
      counted[id] = true
      continue
    }

    prove every pair in pairs { not lies_within(id, pair.folder, survey) } by {
      parent_is_done(survey, order, at, pair.folder)
    }

    prove every done in order[..at] { not lies_within(done, id, survey) }
    edit alike = originals.get_or_insert(folder.contents, [])
    if alike.first_where(other => survey.are_apart(id, other)) is some(original) {
      proof survey.same_contents_are_spare(id, original)
      pairs.push(Pair { folder: id, other: original, shared: all_of(folder) })
      counted[id] = true
    } else {
      alike.push(id)
    }
  }

  pairs.sort_by(pair => survey.rank(pair.folder))
  Identical { pairs, counted }
}
