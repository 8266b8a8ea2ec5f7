// These tests break each rule in `State.rules` on purpose. The routes never do, so nothing else
// would notice if a rule were weakened or removed.
import ./roles

// Returns the name of the rule that this edit breaks, if it breaks one.
fn broken_rule(before: State, role: Int, make_edit: fn(edit State)) -> Text? {
  var after = copy before, tx = saved_state.fake_tx("someone", Moment.epoch(), role)
  make_edit(edit after)
  saved_state.run_rules(before, after, edit tx)
  tx.broken_rule.map(rule => "{rule.text()}")
}

fn add_draft(edit state: State, year: Year) { state.drafts.put(year, Frozen.of(Catalog { year })) }

test "there is one draft at a time" {
  var before = State {}
  expect broken_rule(before, roles.coordinator, state => add_draft(edit state, 2027)) is none
  add_draft(edit before, 2027)
  expect broken_rule(before, roles.coordinator, state => add_draft(edit state, 2028))
    == "there is one draft at a time"
}
