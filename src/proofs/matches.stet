// Why nothing inside an identical copy is in another pair.
part of matches

spec fn Identical.is_true(self, survey: Survey) -> Bool {
  (every pair in @pairs { pair.is_identical(survey) })
    and are_counted_once(@pairs, survey)
    and every pair in @pairs {
      every id in 0..survey.folders.size {
        if lies_within(id, pair.folder, survey) { @counted.get(id) == true }
      }
    }
}

spec fn are_counted_once(pairs: [Pair], survey: Survey) -> Bool {
  every at, twin in pairs {
    every other_at, pair in pairs { other_at == at or pair.is_outside(twin.folder, survey) }
  }
}

spec fn Pair.is_uncounted(self, counted: [Bool]) -> Bool {
  counted.get(@folder) == false and counted.get(@other) == false
}

// A folder is only inside an earlier one if its parent is, and that has come earlier too.
proof fn parent_is_done(survey: Survey, order: [FolderId], at: Int, outer: FolderId) {
  require survey.is_outermost_first(order) and 0 <= at < order.size and order[..at].has(outer)
  claim if lies_within(order[at], outer, survey) {
    survey.folders[order[at]].parent is some(parent)
      and lies_within(parent, outer, survey)
      and order[..at].has(parent)
  }
}
