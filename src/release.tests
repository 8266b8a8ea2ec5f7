import random
import ./apprentice { Apprentice }
import ./catalog { Code, Course }
import ./model { Model }
import ./model_schools { brief_recruit, programs, recruit, revise, schedule_runs, study }
import ./newcomer
import ./samples { candidate, course, edition, next_edition, requirement, school_of, term, welder }
import ./school { Run }
import ./small_schools { can_finish, small_codes }
import ./terms { term_of }

// The last runs, as in "A 2027-1", and whether each candidate has a plan.
fn proposed(
  own: Catalog,
  draft: Catalog,
  candidates: [Candidate],
  now: Str = "2027-1",
) -> (List<Text>, List<Bool>) {
  published = school_of([own], now)
  proposal = propose(published, draft, candidates, allowance.planning_everyone)
  for at, outcome in proposal.outcomes {
    :planned(found) = outcome else continue
    expect found.is_valid(published.with_edition(proposal.edition), candidates[at].who)
  }

  runs = proposal.edition.last_runs.map((code, when) => "{code} {when}")
  (runs, proposal.outcomes.map(outcome => outcome is :planned(_)))
}

// GAS needs SAFE, and PIPE needs GAS.
fn welding() -> Catalog {
  edition(
    [("SAFE", course()), ("GAS", course(needs: ["SAFE"])), ("PIPE", course(needs: ["GAS"]))],
    [requirement(["PIPE"])],
  )
}

fn without_gas(candidates: [Candidate], now: Str = "2027-1") -> (List<Text>, List<Bool>) {
  proposed(welding(), next_edition(welding(), retired: ["GAS"]), candidates, now)
}

test "a retired course runs once more only if someone still needs it" {
  expect without_gas([]) == ([], [])
  expect without_gas([candidate(welder("2027-3", ["GAS"]))]) == ([], [true])
  expect without_gas([candidate(welder("2027-3", ["SAFE"]))]) == (["GAS 2027-1"], [true])

  // One can take it before it's retired, and the other couldn't finish even with it.
  expect without_gas([candidate(welder("2027-3", ["SAFE"]))], now: "2026-3") == ([], [true])
  expect without_gas([candidate(welder("2027-1", ["SAFE"]))]) == ([], [false])
}

test "an equivalent that's on offer makes a last run needless" {
  var draft = next_edition(welding(), retired: ["GAS"])
  draft.courses["TIG"] = course([2])
  draft.pair("GAS", "TIG")
  expect proposed(welding(), draft, [candidate(welder("2027-3"))]) == ([], [true])
}

test "the one last run is in a term that suits everyone, or else as many as possible" {
  (ready, unready) = (candidate(welder("2027-3", ["SAFE"])), candidate(welder("2027-3")))
  expect without_gas([ready, ready, unready]) == (["GAS 2027-2"], [true, true, true])

  hurried = candidate(welder("2027-2", ["SAFE"]))
  expect without_gas([hurried, unready, unready]) == (["GAS 2027-2"], [false, true, true])
  expect without_gas([hurried, hurried, unready]) == (["GAS 2027-1"], [true, true, false])
}

test "no course is run for someone with an exception, but they may use one that's run for others" {
  who = welder("2027-3")
  expect without_gas([candidate(who, has_exception: true)]) == ([], [false])
  expect without_gas([candidate(who, has_exception: true), candidate(who)])
    == (["GAS 2027-2"], [true, true])
}

test "a last run that's still ahead isn't moved, and one that's past is replaced" {
  var draft = next_edition(welding(), retired: ["GAS"])
  draft.last_runs["GAS"] = term("2027-1")
  expect proposed(welding(), draft, [candidate(welder("2028-1"))]) == (["GAS 2027-1"], [false])
  expect proposed(welding(), draft, [candidate(welder("2028-1"))], now: "2027-2")
    == (["GAS 2027-3"], [true])
}

test "the course that most people want gives way to one that can only be in that term" {
  own = edition([("A", course()), ("B", course())], [requirement(["A", "B"])])
  wants_a = candidate(welder("2027-3", ["B"]))
  both = candidate(welder("2027-2", max_credits: 4))
  hurried = candidate(welder("2027-1", ["A"]))
  expect proposed(own, next_edition(own, retired: ["A", "B"]), [wants_a, wants_a, both, hurried])
    == (["A 2027-2", "B 2027-1"], [true, true, true, true])
}

test "one run serves both apprentices where their first choices would take two" {
  own = edition([("A", course()), ("B", course(credits: 2))], [requirement(["B", "A"], 2)])
  var draft = next_edition(own, retired: ["A", "B"])
  draft.courses["B"].credits = 5
  (strong, light) = (welder("2027-3"), welder("2027-3", max_credits: 4))
  draft.courses["SAFE"] = course()
  draft.courses["A"].prerequisites = ["SAFE"]
  expect proposed(own, draft, [candidate(strong), candidate(light)]) == (["A 2027-2"], [true, true])
}

test "someone whom one elective's last run leaves out gets a last run of the other" {
  own = edition([("A", course(credits: 2)), ("B", course())], [requirement(["A", "B"], 2)])
  only_in = ["2027-2", "2027-3"].map(when => Apprentice { ..welder(when), first_term: term(when) })
  everyone = ([welder("2027-3")] + only_in).map(who => candidate(who))
  expect proposed(own, next_edition(own, retired: ["A", "B"]), everyone)
    == (["A 2027-3", "B 2027-2"], [true, true, true])
}

test "with too little effort, nobody is given a plan that doesn't hold" {
  (published, draft) = (school_of([welding()]), next_edition(welding(), retired: ["SAFE", "GAS"]))
  candidates = [candidate(welder("2027-3")), candidate(welder("2028-1", ["SAFE"]))]
  for steps in 0..40_000 by 100 {
    proposal = propose(published, draft, candidates, steps)
    for at, outcome in proposal.outcomes {
      :planned(found) = outcome else continue
      expect found.is_valid(published.with_edition(proposal.edition), candidates[at].who)
    }
  }
}

// The school with these last runs, and no others, in its newest edition.
fn with_runs(school: School, runs: Map<Code, terms.Term>) -> School {
  newest = Catalog { ..school.editions[1].value, last_runs: runs }
  School { ..school, editions: [school.editions[0], Frozen.of(newest)] }
}

// Every way to give each of these courses one run in 2027.
fn every_choice_of_runs(codes: [Code]) -> List<Map<Code, terms.Term>> {
  var choices: List<Map<Code, terms.Term>> = [Map()]
  for code in codes {
    choices = choices.flat_map(runs => List.filled_by(3, at => {
      var more = copy runs
      more[code] = terms.term_of(2027, at + 1)
      more
    }))
  }

  choices
}

test "in a small school, everyone is served if any last runs would do, and each run is needed" {
  var with_new_runs = 0
  for seed in 0..1_000 {
    (school, first) = small_schools.draw(seed)
    var draft = Catalog { ..school.editions[1].value, last_runs: Map() }
    for code in [small_codes[seed % 4], small_codes[seed / 4 % 4]] {
      draft.courses[code].retired = true
    }

    drafted = school_of([school.editions[0].value, draft], "{school.term}")
    everyone = [first, welder("2027-3", [small_codes[seed / 16 % 4]], 3), welder("2027-2", [], 6)]

    published = School { ..school, editions: [school.editions[0]] }
    proposal =
      propose(published, draft, everyone.map(who => candidate(who)), allowance.planning_everyone)
    runs = proposal.edition.last_runs
    served = List.filled_by(3, at => at).filter(at => proposal.outcomes[at] is :planned(_))
    for at, who in everyone {
      expect (seed, can_finish(with_runs(drafted, runs), who)) == (seed, served.has(at))
    }

    for code, _ in runs {
      var fewer = copy runs
      _ = fewer.swap_remove(code)
      expect served.any(at => not can_finish(with_runs(drafted, fewer), everyone[at]))
    }

    if not runs.is_empty() { with_new_runs += 1 }
    if served.size == 3 { continue }
    for choice in every_choice_of_runs(small_codes.filter(code => draft.courses[code].retired)) {
      expect (seed, everyone.all(who => can_finish(with_runs(drafted, choice), who)))
        == (seed, false)
    }
  }

  expect with_new_runs > 200
}

test "setting a check's own last runs by hand, and checking again, gets nobody a plan" {
  set_time_limit(5m)
  var overlooked = List<Text>(), unresolved = 0
  for (courses, people, schools) in [(12, 3, 200), (24, 30, 20)] {
    for seed in 0..schools {
      var rng = random.new(seed)
      (own, draft) = samples.renumbered(courses, edit rng)
      candidates = List.filled_by(people, _ => candidate(samples.hurried_welder(own, edit rng)))
      first = propose(school_of([own]), draft, candidates, allowance.planning_everyone)
      if first.outcomes.all(outcome => outcome is :planned(_)) { continue }

      again =
        propose(school_of([own]), first.edition.value, candidates, allowance.planning_everyone)
      for at, outcome in first.outcomes {
        if outcome is :planned(_) { continue }
        unresolved += 1
        if again.outcomes[at] is :planned(_) { overlooked.push("{at} of {people} in {seed}") }
      }
    }
  }

  expect overlooked == [] and unresolved > 50
}

// The third only gets a plan from the runs that a second check would add for one of the others.
test "a check plans someone who needs runs that only a second check would choose" {
  set_time_limit(2m)
  var rng = random.new(11)
  (own, draft) = samples.renumbered(30, edit rng)
  drawn = List.filled_by(93, _ => candidate(samples.hurried_welder(own, edit rng)))
  expect proposed(own, draft, [drawn[54], drawn[83], drawn[92]]).1 == [true, true, true]
}

// Plays one school's years, and counts in `seen` the kinds of case that came up.
fn play(seed: Int, runs_per_year: Int, edit seen: Map<Text, Int>) {
  var rng = random.new(seed), first = Catalog { year: 2026 }, candidates = List<Candidate>()
  revise(edit first, edit rng)
  var editions: List<Catalog> = [first], extra_runs = List<Run>()
  for year in 2027..=2030 {
    now = Term(Int(term_of(year, 1)) - 1 + rng.below(3))  // The release is early, on time or late.
    for program in programs { candidates.push(recruit(edit rng, program, year - 1)) }
    for edit student in candidates {
      study(edit student, editions, extra_runs, now, edit rng)
      student.has_exception = rng.below(10) == 0
    }

    var draft = editions[editions.size - 1].draft_for(year)
    revise(edit draft, edit rng)
    schedule_runs(edit extra_runs, runs_per_year, editions[editions.size - 1], now, edit rng)
    published = school_of(editions, "{now}", extra_runs)
    proposal = propose(published, draft, candidates, allowance.planning_everyone)
    editions.push(proposal.edition.value)
    judge(
      "seed {seed} in {year}",
      editions,
      extra_runs,
      draft,
      candidates,
      proposal.outcomes,
      now,
      edit seen,
    )
    judge_programs("seed {seed} in {year}", editions, now, edit seen)
    for at, outcome in proposal.outcomes {
      candidates[at].earlier = if outcome is :planned(found) { [Frozen.of(found)] } else { [] }
      if not candidates[at].who.passes.is_empty() { seen.increment("passes") }
    }
  }
}

// The newest edition's programs without a plan are just those that a newcomer can't finish.
fn judge_programs(case: Str, editions: [Catalog], now: Term, edit seen: Map<Text, Int>) {
  newest = editions[editions.size - 1]
  first_term = max(now, term_of(newest.year, 1))
  unfinishable = programs.sorted().filter(program => {
    who = Apprentice {
      name: "new",
      program,
      edition: newest.year,
      first_term,
      last_term: Term(Int(first_term) + 29),
      max_credits_per_term: 60,
    }

    not Model { editions, extra_runs: [], who }.can_newcomer_finish()
  })

  listed = newcomer.programs_without_plan(newest, now).map(each => copy each.program)
  expect (case, listed) == (case, unfinishable)
  seen.increment("{listed.size} unfinishable")
}

// Compares a proposal with trying everything. The last of `editions` is the one that it proposes.
fn judge(
  case: Str,
  editions: [Catalog],
  extra_runs: [Run],
  draft: Catalog,
  candidates: [Candidate],
  outcomes: [Outcome],
  now: Term,
  edit seen: Map<Text, Int>,
) {
  for at, student in candidates {
    model = Model { editions, extra_runs, who: student.who }
    expect (case, student.id, outcomes[at] is :planned(_))
      == (case, student.id, model.can_finish(now))
    :planned(found) = outcomes[at] else {
      if student.who.last_term >= now { seen.increment("no plan") }

      // Nobody needs an exception for want of a last run that the edition could still have had.
      is_overlooked = not student.has_exception and model.can_finish_with_more_runs(now)
      expect (case, student.id, is_overlooked) == (case, student.id, false)
      continue
    }

    if not found.terms.is_empty() {
      seen.increment("{draft.year - student.who.edition} editions back")
    }

    if found.terms.any((code, term) => draft.last_runs.get(code) == term) {
      seen.increment("carried run")
    }
  }

  // Each new run is one that somebody without an exception couldn't finish without.
  for code, term in editions[editions.size - 1].last_runs {
    if draft.last_runs.get(code) == term { continue }
    seen.increment("new run")
    var fewer = copy editions
    _ = fewer[fewer.size - 1].last_runs.swap_remove(code)
    is_needed = candidates.any(student => {
      not student.has_exception
        and not Model { editions: fewer, extra_runs, who: student.who }.can_finish(now)
        and Model { editions, extra_runs, who: student.who }.can_finish(now)
    })

    expect (case, code, is_needed) == (case, code, true)
  }
}

test "over five editions, each apprentice has a plan exactly when trying everything finds one" {
  set_time_limit(5m)
  var seen = Map<Text, Int>()
  runs_per_year = each(0, 3)
  for seed in 0..300 { play(seed, runs_per_year, edit seen) }
  for kind in [
    "passes",
    "no plan",
    "carried run",
    "new run",
    "1 editions back",
    "4 editions back",
    "0 unfinishable",
    "1 unfinishable",
  ] {
    expect (kind, min(seen.get(kind) else 0, 10)) == (kind, 10)
  }
}

test "where apprentices compete for the terms of last runs, none is missing and none is needless" {
  set_time_limit(5m)
  var seen = Map<Text, Int>()
  run_count = each(0, 2)
  for seed in 0..3_000 {
    var rng = random.new(seed), own = Catalog { year: 2026 }
    revise(edit own, edit rng)
    (draft, now) = (next_edition(own, retired: own.courses.keys()), term_of(2027, 1))
    candidates = List.filled_by(6, at => brief_recruit(edit rng, "{at}"))
    var extra_runs = List<Run>()
    schedule_runs(edit extra_runs, run_count, own, now, edit rng)
    published = school_of([own], "{now}", extra_runs)
    proposal = propose(published, draft, candidates, allowance.planning_everyone)
    editions = [own, proposal.edition.value]
    judge("seed {seed}", editions, extra_runs, draft, candidates, proposal.outcomes, now, edit seen)
  }

  for kind in ["no plan", "new run"] {
    expect (kind, min(seen.get(kind) else 0, 1_000)) == (kind, 1_000)
  }
}
