// These tests break each rule in `State.rules` on purpose. The routes never do, so nothing else
// would notice if a rule were weakened or removed.

// Returns the name of the rule that this edit breaks, if it breaks one.
fn broken_rule(before: State, role: Int, make_edit: fn(edit State)) -> Text? {
  var after = copy before, tx = saved_state.fake_tx("someone", Moment.epoch(), role)
  make_edit(edit after)
  saved_state.run_rules(before, after, edit tx)
  tx.broken_rule.map(rule => "{rule.text()}")
}

fn add_draft(edit state: State, year: Year) { state.drafts.put(year, Frozen.of(Catalog { year })) }

test "there is one draft at a time" {
  var before = State {}
  expect broken_rule(before, roles.coordinator, state => add_draft(edit state, 2027)) is none
  add_draft(edit before, 2027)
  expect broken_rule(before, roles.coordinator, state => add_draft(edit state, 2028))
    == "there is one draft at a time"
}

fn add_edition(edit state: State, year: Year, codes: [catalog.Code] = []) {
  course = catalog.Course { title: "A course", credits: 3, terms: [1] }
  state.editions.put(year, Frozen.of(Catalog { year, courses: Map.of(codes, it => (it, course)) }))
}

test "a published edition never changes, and the next one keeps its courses" {
  var before = State {}
  add_edition(edit before, 2027, ["A"])
  (role, fixed) = (roles.coordinator, "a published edition never changes")
  expect broken_rule(before, role, state => add_edition(edit state, 2027, ["A", "B"])) == fixed
  expect broken_rule(before, role, state => state.editions.remove(2027)) == fixed

  follows = "an edition keeps the last one's courses and equivalents"
  expect broken_rule(before, role, state => add_edition(edit state, 2028, ["A", "B"])) is none
  expect broken_rule(before, role, state => add_edition(edit state, 2028, ["B"])) == follows
  expect broken_rule(before, role, state => add_edition(edit state, 2026, ["A"])) == follows
}

test "only the coordinator changes anything but the draft" {
  (role, rule) = (roles.instructor, "only the coordinator changes anything but the draft")
  expect broken_rule(State {}, role, state => add_draft(edit state, 2027)) is none
  expect broken_rule(State {}, role, state => add_edition(edit state, 2027)) == rule
  expect broken_rule(State {}, role, state => state.term = terms.term_of(2027, 1)) == rule
}
