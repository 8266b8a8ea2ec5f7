// Compares proposals with trying everything, in random schools that go through four releases and in
// ones that retire every course at once, and does the same for reviews and cancellations. The model
// shares no code with the planner.
import random
import ./allowance
import ./apprentice { Apprentice, Pass }
import ./candidate { Candidate }
import ./catalog { Catalog, Code, Course, Program, Requirement }
import ./cancellation
import ./effort { Budget }
import ./newcomer
import ./planner { Outcome }
import ./release
import ./review { Review }
import ./samples { course, next_edition, requirement, school_of }
import ./school { Run }
import ./terms { Term, TermOfYear, Year, term_of }

const all_codes: List<Code> = ["A", "B", "C", "D", "E", "F", "G", "H"]
const programs: List<Code> = ["WELD", "FIT"]

fn random_course(edit rng: random.Rng, code: Code) -> Course {
  var places: List<TermOfYear> = [1 + rng.below(3)], needs = List<Code>()
  for _ in 0..rng.below(4) { places.push_unique(1 + rng.below(3)) }
  for other in all_codes {
    if other < code and rng.below(5) == 0 { needs.push(other) }
  }

  course(places, needs, 1 + rng.below(3))
}

fn random_program(edit rng: random.Rng, codes: [Code]) -> Program {
  var required = List<Requirement>()
  for _ in 0..=rng.below(2) {
    var listed = copy codes
    rng.shuffle(edit listed)
    listed.truncate(1 + rng.below(3))
    required.push(
      requirement(listed, if rng.below(3) == 0 { none } else { 1 + rng.below(listed.size) })
    )
  }

  Program { title: "A program", requirements: required }
}

// There are four courses in 2026, and one more each year.
fn revise(edit draft: Catalog, edit rng: random.Rng) {
  codes = all_codes[..4 + draft.year - 2026]
  for code in codes {
    if not draft.courses.has(code) or (not draft.courses[code].retired and rng.below(4) == 0) {
      draft.courses[code] = random_course(edit rng, code)
    } else if rng.below(3) == 0 {
      draft.courses[code].retired = true
    }
  }

  (a, b) = (codes[rng.below(codes.size)], codes[rng.below(codes.size)])
  if a != b and rng.below(2) == 0 { draft.pair(a, b) }
  for code in programs { draft.programs[code] = random_program(edit rng, codes) }
  expect draft.flaw() is none
}

fn recruit(edit rng: random.Rng, program: Code, edition: Year) -> Candidate {
  who = Apprentice {
    name: "{program} {edition}",
    program,
    edition,
    first_term: term_of(edition, 1 + rng.below(3)),
    last_term: term_of(edition + 1 + rng.below(2031 - edition), 1 + rng.below(3)),
    max_credits_per_term: 2 + rng.below(4),
  }

  samples.candidate(who, who.name)
}

// The model numbers terms from 0 for 2026-1, and has an edition for each year from then on.
data Model { editions: [Catalog], extra_runs: [Run], who: read Apprentice }

fn number_of(term: Term) -> Int { Int(term) - Int(term_of(2026, 1)) }

fn Model.taught(self, code: Code, term: Int) -> Course? {
  edition = @editions[min(term / 3, @editions.size - 1)]
  found = try edition.courses.get(code)
  is_running = if found.retired {
    edition.last_runs.get(code) is some(last) and number_of(last) == term
  } else {
    found.terms.has(term % 3 + 1)
  }

  is_extra = @extra_runs.any(run => run.course == code and number_of(run.term) == term)
  if is_running or is_extra { found } else { none }
}

fn Model.stands_for(self, taken: Code, wanted: Code) -> Bool {
  taken == wanted
    or @editions.any(
      edition => edition.equivalents.get(taken) is some(others) and others.has(wanted)
    )
}

// Works out each set of courses that could be held after each term, and then tries to spend it.
// Every pass is from before `now`.
fn Model.can_finish(self, now: Term) -> Bool {
  var reachable: Set<List<Code>> = Set.of([@who.passes.keys().sorted()])
  for term in number_of(max(now, @who.first_term))..=number_of(@who.last_term) {
    for held in reachable.keys() { reachable.extend(@ways_on_from(held, term)) }
  }

  owed = @owed()
  reachable.any(held => @can_spend(held, owed, []))
}

fn Model.owed(self) -> List<Int> {
  own = @editions[@who.edition - 2026]
  own.programs[@who.program].requirements.map(required => {
    required.credits else required.courses.sum(code => Int(own.courses[code].credits))
  })
}

fn Model.ways_on_from(self, held: [Code], term: Int) -> List<List<Code>> {
  var ways: List<(List<Code>, Int)> = [(copy held, @who.max_credits_per_term)]
  for code in all_codes {
    if held.has(code) { continue }
    offered = @taught(code, term) else continue
    if not offered.prerequisites.all(needed => held.any(taken => @stands_for(taken, needed))) {
      continue
    }

    for (codes, room) in copy ways {
      if offered.credits <= room {
        ways.push(((codes + [code]).sorted(), room - offered.credits))
      }
    }
  }

  ways.map(way => copy way.0)
}

fn Model.can_spend(self, held: [Code], owed: [Int], counted: [Code]) -> Bool {
  code = held.first() else return owed.all(credits => credits <= 0)
  own = @editions[@who.edition - 2026]
  for position, required in own.programs[@who.program].requirements {
    for listed in required.courses {
      if counted.has(listed) or not @stands_for(code, listed) { continue }
      var left = copy owed
      left[position] -= own.courses[listed].credits
      if @can_spend(held[1..], left, counted + [listed]) { return true }
    }
  }

  @can_spend(held[1..], owed, counted)
}

// Whether they could finish if the newest edition gave a run, in whichever term suited them, to
// each retired course that has none ahead.
fn Model.can_finish_with_more_runs(self, now: Term) -> Bool {
  var editions = copy @editions
  edit newest = editions[editions.size - 1]
  for code in newest.courses.keys() {
    has_run = newest.last_runs.get(code) is some(last) and last >= now
    if newest.courses[code].retired and not has_run {
      newest.courses[code] = Course { ..newest.courses[code], retired: false, terms: [1, 2, 3] }
    }
  }

  Model { ..self, editions }.can_finish(now)
}

// A newcomer has room for all of these courses in any term, so they take each as soon as they can.
fn Model.can_newcomer_finish(self) -> Bool {
  own = @editions[@editions.size - 1]
  var held = List<Code>()
  for term in number_of(@who.first_term)..=number_of(@who.last_term) {
    before = copy held
    for code, offered in own.courses {
      is_ready =
        offered.prerequisites.all(needed => before.any(taken => @stands_for(taken, needed)))
      if is_ready and not offered.retired and offered.terms.has(term % 3 + 1) {
        held.push_unique(code)
      }
    }
  }

  @can_spend(held, @owed(), [])
}

// The apprentice passes half of the planned courses whose terms are over.
fn study(
  edit student: Candidate,
  editions: [Catalog],
  extra_runs: [Run],
  now: Term,
  edit rng: random.Rng,
) {
  given = copy student.earlier.first() else return
  for code, term in given.terms {
    if term >= now or rng.below(2) == 0 { continue }
    taken = Model { editions, extra_runs, who: student.who }.taught(code, number_of(term))
      else panic("a planned course runs")
    student.who.passes[code] = Pass { term, credits: taken.credits }
  }
}

// Adds this many runs of the newest edition's courses, in the four terms from `now`.
fn schedule_runs(
  edit runs: List<Run>,
  count: Int,
  newest: Catalog,
  now: Term,
  edit rng: random.Rng,
) {
  codes = newest.courses.keys()
  for _ in 0..count {
    runs.push_unique(Run {
      course: codes[rng.below(codes.size)],
      term: Term(Int(now) + rng.below(4)),
    })
  }
}

// Plays one school's years, and counts in `seen` the kinds of case that came up.
fn play(seed: Int, runs_per_year: Int, edit seen: Map<Text, Int>) {
  var rng = random.new(seed), first = Catalog { year: 2026 }, candidates = List<Candidate>()
  revise(edit first, edit rng)
  var editions: List<Catalog> = [first], extra_runs = List<Run>()
  for year in 2027..=2030 {
    now = Term(Int(term_of(year, 1)) - 1 + rng.below(3))  // The release is early, on time or late.
    for program in programs { candidates.push(recruit(edit rng, program, year - 1)) }
    for edit student in candidates {
      study(edit student, editions, extra_runs, now, edit rng)
      student.has_exception = rng.below(10) == 0
    }

    var draft = editions[editions.size - 1].draft_for(year)
    revise(edit draft, edit rng)
    schedule_runs(edit extra_runs, runs_per_year, editions[editions.size - 1], now, edit rng)
    published = school_of(editions, "{now}", extra_runs)
    proposal = release.propose(published, draft, candidates, allowance.planning_everyone)
    editions.push(proposal.edition.value)
    judge(
      "seed {seed} in {year}",
      editions,
      extra_runs,
      draft,
      candidates,
      proposal.outcomes,
      now,
      edit seen,
    )
    judge_programs("seed {seed} in {year}", editions, now, edit seen)
    for at, outcome in proposal.outcomes {
      candidates[at].earlier = if outcome is :planned(found) { [Frozen.of(found)] } else { [] }
      if not candidates[at].who.passes.is_empty() { seen.increment("passes") }
    }
  }
}

// The newest edition's programs without a plan are just those that a newcomer can't finish.
fn judge_programs(case: Str, editions: [Catalog], now: Term, edit seen: Map<Text, Int>) {
  newest = editions[editions.size - 1]
  first_term = max(now, term_of(newest.year, 1))
  unfinishable = programs.sorted().filter(program => {
    who = Apprentice {
      name: "new",
      program,
      edition: newest.year,
      first_term,
      last_term: Term(Int(first_term) + 29),
      max_credits_per_term: 60,
    }

    not Model { editions, extra_runs: [], who }.can_newcomer_finish()
  })

  listed = newcomer.programs_without_plan(newest, now).map(each => copy each.program)
  expect (case, listed) == (case, unfinishable)
  seen.increment("{listed.size} unfinishable")
}

// Compares a proposal with trying everything. The last of `editions` is the one that it proposes.
fn judge(
  case: Str,
  editions: [Catalog],
  extra_runs: [Run],
  draft: Catalog,
  candidates: [Candidate],
  outcomes: [Outcome],
  now: Term,
  edit seen: Map<Text, Int>,
) {
  for at, student in candidates {
    model = Model { editions, extra_runs, who: student.who }
    expect (case, student.id, outcomes[at] is :planned(_))
      == (case, student.id, model.can_finish(now))
    :planned(found) = outcomes[at] else {
      if student.who.last_term >= now { seen.increment("no plan") }

      // Nobody needs an exception for want of a last run that the edition could still have had.
      is_overlooked = not student.has_exception and model.can_finish_with_more_runs(now)
      expect (case, student.id, is_overlooked) == (case, student.id, false)
      continue
    }

    if not found.terms.is_empty() {
      seen.increment("{draft.year - student.who.edition} editions back")
    }

    if found.terms.any((code, term) => draft.last_runs.get(code) == term) {
      seen.increment("carried run")
    }
  }

  // Each new run is one that somebody without an exception couldn't finish without.
  for code, term in editions[editions.size - 1].last_runs {
    if draft.last_runs.get(code) == term { continue }
    seen.increment("new run")
    var fewer = copy editions
    _ = fewer[fewer.size - 1].last_runs.swap_remove(code)
    is_needed = candidates.any(student => {
      not student.has_exception
        and not Model { editions: fewer, extra_runs, who: student.who }.can_finish(now)
        and Model { editions, extra_runs, who: student.who }.can_finish(now)
    })

    expect (case, code, is_needed) == (case, code, true)
  }
}

test "over five editions, each apprentice has a plan exactly when trying everything finds one" {
  set_time_limit(5m)
  var seen = Map<Text, Int>()
  runs_per_year = each(0, 3)
  for seed in 0..300 { play(seed, runs_per_year, edit seen) }
  for kind in [
    "passes",
    "no plan",
    "carried run",
    "new run",
    "1 editions back",
    "4 editions back",
    "0 unfinishable",
    "1 unfinishable",
  ] {
    expect (kind, min(seen.get(kind) else 0, 10)) == (kind, 10)
  }
}

// An apprentice under the 2026 edition who is there for at most three terms, in 2027 or just after.
fn brief_recruit(edit rng: random.Rng, id: Str) -> Candidate {
  first_term = term_of(2027, 1 + rng.below(3))
  who = Apprentice {
    name: id,
    program: programs[rng.below(programs.size)],
    edition: 2026,
    first_term,
    last_term: Term(Int(first_term) + [0, 0, 1, 2][rng.below(4)]),
    max_credits_per_term: 3 + rng.below(3),
  }

  samples.candidate(who, id)
}

test "where apprentices compete for the terms of last runs, none is missing and none is needless" {
  set_time_limit(5m)
  var seen = Map<Text, Int>()
  run_count = each(0, 2)
  for seed in 0..3_000 {
    var rng = random.new(seed), own = Catalog { year: 2026 }
    revise(edit own, edit rng)
    (draft, now) = (next_edition(own, retired: own.courses.keys()), term_of(2027, 1))
    candidates = List.filled_by(6, at => brief_recruit(edit rng, "{at}"))
    var extra_runs = List<Run>()
    schedule_runs(edit extra_runs, run_count, own, now, edit rng)
    published = school_of([own], "{now}", extra_runs)
    proposal = release.propose(published, draft, candidates, allowance.planning_everyone)
    editions = [own, proposal.edition.value]
    judge("seed {seed}", editions, extra_runs, draft, candidates, proposal.outcomes, now, edit seen)
  }

  for kind in ["no plan", "new run"] {
    expect (kind, min(seen.get(kind) else 0, 1_000)) == (kind, 1_000)
  }
}

// A school between releases, where the 2028 edition may not be in force yet.
data Interim {
  editions: List<Catalog>,
  extra_runs: List<Run>,
  now: Term,
  candidates: List<Candidate>,
}

fn draw_interim(seed: Int) -> Interim {
  var rng = random.new(seed), editions: List<Catalog> = [Catalog { year: 2026 }]
  revise(edit editions[0], edit rng)
  for year in 2027..=2028 {
    var next = editions[editions.size - 1].draft_for(year)
    for code in next.courses.keys() {
      if rng.below(3) == 0 { next.courses[code].retired = not next.courses[code].retired }
    }

    next.last_runs.clear()
    revise(edit next, edit rng)
    for code in next.courses.keys() {
      if next.courses[code].retired and rng.below(2) == 0 {
        next.last_runs[code] = term_of(year, 1 + rng.below(3))
      }
    }

    editions.push(next)
  }

  now = term_of(2027, 1 + rng.below(3))
  var extra_runs = List<Run>()
  schedule_runs(edit extra_runs, rng.below(4), editions[1], now, edit rng)
  candidates = List.filled_by(6, at => {
    var student = brief_recruit(edit rng, "{at}")
    student.who = Apprentice {
      ..student.who,
      last_term: Term(Int(student.who.last_term) + rng.below(3)),
    }

    student.has_exception = rng.below(6) == 0
    if rng.below(2) == 0 {
      student.who.passes[all_codes[rng.below(4)]] = Pass { term: term_of(2026, 1), credits: 1 }
    }

    student
  })

  Interim { editions, extra_runs, now, candidates }
}

fn Interim.school(self) -> school.School { school_of(@editions, "{@now}", @extra_runs) }

fn Interim.can_finish(self, who: Apprentice, more_runs: [Run] = []) -> Bool {
  Model { editions: @editions, extra_runs: @extra_runs + more_runs, who }.can_finish(@now)
}

fn Interim.earliest_last_term(self, who: Apprentice) -> Term? {
  for term in Int(who.last_term) + 1..Int(who.first_term) + 30 {
    if @can_finish(Apprentice { ..copy who, last_term: Term(term) }) { return Term(term) }
  }

  none
}

// Every run that could be suggested, up to the end of 2029.
fn Interim.possible_runs(self) -> List<Run> {
  model = Model { editions: @editions, extra_runs: @extra_runs, who: @candidates[0].who }
  var runs = List<Run>()
  for term in Int(@now)..=Int(term_of(2029, 3)) {
    number = number_of(Term(term))
    for code, offered in @editions[min(number / 3, 2)].courses {
      if offered.retired and model.taught(code, number) is none {
        runs.push(Run { course: code, term: Term(term) })
      }
    }
  }

  runs
}

// What has to hold of a review however little effort it had.
fn Interim.judge_remedies(self, case: Str, found: Review) {
  Review { stranded, suggestion, last_terms, .. } = found
  for student in @candidates {
    is_listed = stranded.any(each => each.candidate.id == student.id)
    expect (case, is_listed or @can_finish(student.who)) == (case, true)
  }

  runs = suggestion.runs
  for at, each in stranded {
    who = each.candidate.who
    if suggestion.plans[at] is some(promised) {
      expect planner.shown(@school().with_runs(runs), who, []) == :planned(promised)
      expect (case, @can_finish(who, runs)) == (case, true)
    }

    if last_terms[at] is not none {
      expect (case, last_terms[at]) == (case, @earliest_last_term(who))
    }
  }

  expect runs == runs.sorted_by(run => (run.term, run.course[..]))
  expect Set.of(runs.map(run => run.course)).size == runs.size
  for run in runs {
    others = runs.filter(other => other != run)
    is_needed = List.filled_by(stranded.size, at => at).any(at => {
      student = stranded[at].candidate
      not student.has_exception
        and suggestion.plans[at]?.terms.get(run.course) == run.term
        and not @can_finish(student.who, others)
    })

    expect (case, @possible_runs().has(run), is_needed) == (case, true, true)
  }
}

test "a review lists just those who can't finish, and misses no remedy that trying everything finds" {
  set_time_limit(5m)
  var seen = Map<Text, Int>()
  for seed in 0..1_000 {
    (interim, case) = (draw_interim(seed), "seed {seed}")
    found = review.review(interim.school(), interim.candidates, allowance.planning_everyone)
    interim.judge_remedies(case, found)

    runs = found.suggestion.runs
    unused = interim.possible_runs().filter(run => runs.all(other => other.course != run.course))
    for at, each in found.stranded {
      Candidate { who, has_exception, .. } = each.candidate
      is_served = found.suggestion.plans[at] is not none
      expect (case, interim.can_finish(who)) == (case, false)
      expect (case, is_served) == (case, interim.can_finish(who, runs))
      expect (case, found.last_terms[at]) == (case, interim.earliest_last_term(who))

      // Nobody is left out for want of runs of courses that it doesn't suggest.
      if not (is_served or has_exception) {
        expect (case, interim.can_finish(who, runs + unused)) == (case, false)
      }

      if is_served and has_exception { seen.increment("shared run") }
      if found.last_terms[at] is not none { seen.increment("more time") }
    }

    if runs.size > 1 { seen.increment("several runs") }
    if runs.any(run => interim.extra_runs.any(other => other.course == run.course)) {
      seen.increment("second run")
    }
  }

  for kind in ["shared run", "more time", "several runs", "second run"] {
    expect (kind, min(seen.get(kind) else 0, 30)) == (kind, 30)
  }
}

test "with too little effort, a review misses nobody, and offers nothing that's false or needless" {
  set_time_limit(5m)
  var with_runs = 0
  for seed in 0..40 {
    interim = draw_interim(seed)
    for steps in 0..400_000 by 10_000 {
      found = review.review(interim.school(), interim.candidates, steps)
      interim.judge_remedies("seed {seed} with {steps}", found)
      if not found.suggestion.runs.is_empty() { with_runs += 1 }
    }
  }

  expect with_runs > 200
}

test "a run can be cancelled exactly when trying everything finds that nobody would lose a plan" {
  set_time_limit(5m)
  var refused = 0
  for seed in 0..1_000 {
    interim = draw_interim(seed)
    for run in interim.extra_runs {
      after = Interim {
        ..copy interim,
        extra_runs: interim.extra_runs.filter(other => other != run),
      }

      is_needed = interim.candidates.any(
        each => interim.can_finish(each.who) and not after.can_finish(each.who)
      )
      var budget = Budget(allowance.planning_everyone)
      is_harmless = cancellation.is_harmless(interim.school(), run, interim.candidates, edit budget)
      expect (seed, is_harmless) == (seed, not is_needed)
      if is_needed { refused += 1 }
    }
  }

  expect refused > 100
}
