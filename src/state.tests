// These tests break each rule in `State.rules` on purpose. The routes never do, so nothing else
// would notice if a rule were weakened or removed.
import ./samples

// Returns the name of the rule that this edit breaks, if it breaks one.
fn broken_rule(before: State, role: Int, make_edit: fn(edit State)) -> Text? {
  var after = copy before, tx = saved_state.fake_tx("someone", Moment.epoch(), role)
  make_edit(edit after)
  saved_state.run_rules(before, after, edit tx)
  tx.broken_rule.map(rule => "{rule.text()}")
}

fn add_draft(edit state: State, year: Year) { state.draft.save(Catalog { year }) }

fn add_edition(edit state: State, year: Year, codes: [catalog.Code] = []) {
  course = catalog.Course { title: "A course", credits: 3, terms: [1] }
  state.editions.put(year, Frozen.of(Catalog { year, courses: Map.of(codes, it => (it, course)) }))
}

test "a published edition never changes, and the next one keeps its courses" {
  var before = State { term: terms.term_of(2027, 1) }
  add_edition(edit before, 2027, ["A"])
  (role, fixed) = (roles.coordinator, "a published edition never changes")
  expect broken_rule(before, role, state => add_edition(edit state, 2027, ["A", "B"])) == fixed
  expect broken_rule(before, role, state => state.editions.remove(2027)) == fixed

  follows = "an edition keeps the last one's courses and equivalents"
  expect broken_rule(before, role, state => add_edition(edit state, 2028, ["A", "B"])) is none
  expect broken_rule(before, role, state => add_edition(edit state, 2028, ["B"])) == follows
  expect broken_rule(before, role, state => add_edition(edit state, 2026, ["A"])) == follows
}

test "only the coordinator changes anything but the draft" {
  (role, rule) = (roles.instructor, "only the coordinator changes anything but the draft")
  started = State { term: terms.term_of(2027, 1) }
  expect broken_rule(started, role, state => add_edition(edit state, 2027)) == rule
  expect broken_rule(started, role, state => state.plans.put("ann", GivenPlans { plans: [] }))
    == rule
  expect broken_rule(State {}, role, state => state.term = terms.term_of(2027, 1)) == rule
}

test "only the coordinator opens or discards a draft, and only the staff change it" {
  rule = "only the coordinator opens or discards a draft"
  expect broken_rule(State {}, roles.coordinator, state => add_draft(edit state, 2026)) is none
  expect broken_rule(State {}, roles.instructor, state => add_draft(edit state, 2026)) == rule

  var before = State {}
  add_draft(edit before, 2026)
  expect broken_rule(before, roles.instructor, state => state.draft.discard()) == rule
  expect broken_rule(before, roles.instructor, state => add_draft(edit state, 2027)) == rule

  revised = copy with_ann().school().editions[0].value
  expect broken_rule(before, roles.instructor, state => state.draft.save(revised)) is none
  expect broken_rule(before, 0, state => state.draft.save(revised))
    == "only the staff change the draft"
}

const ann = samples.welder("2028-3")

// Ann is enrolled under the 2026 edition, whose two programs need the same one course.
fn with_ann() -> State {
  course = catalog.Course { title: "Gas welding", credits: 3, terms: [1] }
  core = catalog.Requirement { name: "Core", courses: ["GAS"] }
  program = catalog.Program { title: "A program", requirements: [core] }
  edition = Catalog {
    year: 2026,
    courses: Map.of_pairs([("GAS", course)]),
    programs: Map.of_pairs([("WELD", program), ("FIT", program)]),
  }

  var state = State { term: terms.term_of(2027, 1) }
  state.editions.insert(2026, Frozen.of(edition))
  state.apprentices.insert("ann", ann)
  state
}

fn broken_by_saving(
  before: State,
  id: Str,
  who: Apprentice,
  role: Int = roles.coordinator,
) -> Text? {
  broken_rule(before, role, state => state.apprentices.put(id, who))
}

test "an apprentice keeps their edition, and is in one of its programs" {
  var before = with_ann()
  var next = Catalog { ..before.school().editions[0].value, year: 2027 }
  next.programs["NEW"] = next.programs["WELD"]
  before.editions.insert(2027, Frozen.of(next))

  rule = "an apprentice keeps their edition, and is in one of its programs"
  expect broken_by_saving(before, "bo", Apprentice { ..ann, edition: 2027 }) is none
  expect broken_by_saving(before, "bo", Apprentice { ..ann, edition: 2028 }) == rule
  expect broken_by_saving(before, "ann", Apprentice { ..ann, edition: 2027 }) == rule
  expect broken_by_saving(before, "ann", Apprentice { ..ann, program: "FIT" }) is none
  expect broken_by_saving(before, "ann", Apprentice { ..ann, edition: 2027, program: "NEW" })
    == rule
  expect broken_by_saving(before, each("ann", "bo"), Apprentice {
    ..ann,
    program: each("X", "NEW"),
  }) == rule

  expect broken_by_saving(before, "bo", ann, roles.instructor)
    == "only the coordinator changes anything but the draft"
}

test "a transfer never loses or changes a pass" {
  var before = with_ann(), who = ann
  who.passes["GAS"] = apprentice.Pass { term: who.first_term, credits: 3 }
  before.apprentices.put("ann", who)
  expect broken_by_saving(before, "ann", Apprentice { ..who, program: "FIT" }) is none

  if each(false, true) { who.passes.clear() } else { who.passes["GAS"].term = who.last_term }
  expect broken_by_saving(before, "ann", who) is none
  expect broken_by_saving(before, "ann", Apprentice { ..who, program: "FIT" })
    == "a transfer never loses or changes a pass"
}

test "current apprentices and their passes are limited" {
  var before = with_ann(), who = ann
  for number in 0..200 {
    who.passes["C{number}"] = apprentice.Pass { term: who.first_term, credits: 1 }
  }

  expect broken_by_saving(before, "ann", who) is none
  who.passes["EXTRA"] = apprentice.Pass { term: who.first_term, credits: 1 }
  expect broken_by_saving(before, "ann", who) == "An apprentice can have at most 200 passes."

  for number in 1..5_000 { before.apprentices.insert("{number}", ann) }
  expect broken_by_saving(before, "bo", Apprentice { ..ann, status: :completed }) is none
  expect broken_by_saving(before, "bo", ann) == "There can be at most 5,000 current apprentices."
}

fn excuse(edit state: State, year: Year, id: Str) {
  exception = Exception { reason: "Moved", recorded_by: "cora", recorded_at: Moment.epoch() }
  state.exceptions.put((year, id), exception)
}

test "only the coordinator changes exceptions, and only the draft's" {
  var before = with_ann()
  add_draft(edit before, 2027)
  excuse(edit before, 2026, "ann")
  (role, rule) = (roles.coordinator, "only the draft's exceptions can change")
  expect broken_rule(before, role, state => excuse(edit state, 2027, "ann")) is none
  expect broken_rule(before, role, state => excuse(edit state, 2026, "bo")) == rule
  expect broken_rule(before, role, state => state.exceptions.remove((2026, "ann"))) == rule
  expect broken_rule(before, roles.instructor, state => excuse(edit state, 2027, "ann"))
    == "only the coordinator changes anything but the draft"
}

// Publishes 2027, with a plan for Ann to take GAS in this term, if there is one.
fn broken_by_release(before: State, gas_in: Term?) -> Text? {
  broken_rule(before, roles.coordinator, state => {
    add_edition(edit state, 2027, ["GAS"])
    term = gas_in else return
    use = plan.Use { course: "GAS", counts_as: "GAS", requirement: 0 }
    found = Plan { terms: Map.of_pairs([("GAS", term)]), uses: [use] }
    state.plans.put("ann", GivenPlans { plans: [Frozen.of(found)] })
  })
}

test "a release gives each current apprentice a verified plan or an exception" {
  rule = "a release gives each current apprentice a verified plan or an exception"
  var before = with_ann()
  expect broken_by_release(before, terms.term_of(2027, 1)) is none
  expect broken_by_release(before, terms.term_of(2027, 2)) == rule
  expect broken_by_release(before, none) == rule

  excuse(edit before, 2026, "ann")
  expect broken_by_release(before, none) == rule
  excuse(edit before, 2027, "ann")
  expect broken_by_release(before, none) is none

  before.apprentices.insert("bo", Apprentice { ..ann, status: :withdrawn })
  expect broken_by_release(before, none) is none
  before.apprentices.insert("cy", ann)
  expect broken_by_release(before, none) == rule
}

fn add_run(edit state: State, place: terms.TermOfYear) {
  state.extra_runs.put((2027, place, "GAS"), Scheduled {})
}

test "only the coordinator changes extra runs, and only those that aren't past" {
  var before = State { term: terms.term_of(2027, 2) }
  (role, rule) = (roles.coordinator, "the extra runs of past terms never change")
  expect broken_rule(before, role, state => add_run(edit state, 2)) is none
  expect broken_rule(before, role, state => add_run(edit state, 1)) == rule
  expect broken_rule(before, roles.instructor, state => add_run(edit state, 2))
    == "only the coordinator changes anything but the draft"

  add_run(edit before, 1)
  expect broken_rule(before, role, state => state.extra_runs.clear()) == rule
}
