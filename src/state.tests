// These tests break each rule in `State.rules` on purpose. The routes never do, so nothing else
// would notice if a rule were weakened or removed.
import server/attachments { fake_file }

// Returns the name of the rule that this edit breaks, if any.
fn broken_rule(make_edit: fn(edit State)) -> Text? {
  var before = State {}
  before.files.put("old/a", fake_file("a"))
  var after = copy before, tx = saved_state.fake_tx("wanjiku", Moment.epoch())
  make_edit(edit after)
  saved_state.run_rules(before, after, edit tx)
  tx.broken_rule.map(rule => "{rule.text()}")
}

test "no file is overwritten" {
  expect broken_rule(state => state.files.put("old/b", fake_file("b"))) is none
  expect broken_rule(state => state.files.put("old/a", fake_file("b"))) == "no file is overwritten"
}
