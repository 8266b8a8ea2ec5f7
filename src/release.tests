import random
import ./apprentice { Apprentice }
import ./catalog { Code, Course }
import ./samples { candidate, course, edition, next_edition, requirement, school_of, term, welder }
import ./small_schools { can_finish, small_codes }
import ./terms

// The last runs, as in "A 2027-1", and whether each candidate has a plan.
fn proposed(
  own: Catalog,
  draft: Catalog,
  candidates: [Candidate],
  now: Str = "2027-1",
) -> (List<Text>, List<Bool>) {
  published = school_of([own], now)
  proposal = propose(published, draft, candidates, allowance.planning_everyone)
  for at, outcome in proposal.outcomes {
    :planned(found) = outcome else continue
    expect found.is_valid(published.with_edition(proposal.edition), candidates[at].who)
  }

  runs = proposal.edition.last_runs.map((code, when) => "{code} {when}")
  (runs, proposal.outcomes.map(outcome => outcome is :planned(_)))
}

// GAS needs SAFE, and PIPE needs GAS.
fn welding() -> Catalog {
  edition(
    [("SAFE", course()), ("GAS", course(needs: ["SAFE"])), ("PIPE", course(needs: ["GAS"]))],
    [requirement(["PIPE"])],
  )
}

fn without_gas(candidates: [Candidate], now: Str = "2027-1") -> (List<Text>, List<Bool>) {
  proposed(welding(), next_edition(welding(), retired: ["GAS"]), candidates, now)
}

test "a retired course runs once more only if someone still needs it" {
  expect without_gas([]) == ([], [])
  expect without_gas([candidate(welder("2027-3", ["GAS"]))]) == ([], [true])
  expect without_gas([candidate(welder("2027-3", ["SAFE"]))]) == (["GAS 2027-1"], [true])

  // One can take it before it's retired, and the other couldn't finish even with it.
  expect without_gas([candidate(welder("2027-3", ["SAFE"]))], now: "2026-3") == ([], [true])
  expect without_gas([candidate(welder("2027-1", ["SAFE"]))]) == ([], [false])
}

test "an equivalent that's on offer makes a last run needless" {
  var draft = next_edition(welding(), retired: ["GAS"])
  draft.courses["TIG"] = course([2])
  draft.pair("GAS", "TIG")
  expect proposed(welding(), draft, [candidate(welder("2027-3"))]) == ([], [true])
}

test "the one last run is in a term that suits everyone, or else as many as possible" {
  (ready, unready) = (candidate(welder("2027-3", ["SAFE"])), candidate(welder("2027-3")))
  expect without_gas([ready, ready, unready]) == (["GAS 2027-2"], [true, true, true])

  hurried = candidate(welder("2027-2", ["SAFE"]))
  expect without_gas([hurried, unready, unready]) == (["GAS 2027-2"], [false, true, true])
  expect without_gas([hurried, hurried, unready]) == (["GAS 2027-1"], [true, true, false])
}

test "no course is run for someone with an exception, but they may use one that's run for others" {
  who = welder("2027-3")
  expect without_gas([candidate(who, has_exception: true)]) == ([], [false])
  expect without_gas([candidate(who, has_exception: true), candidate(who)])
    == (["GAS 2027-2"], [true, true])
}

test "a last run that's still ahead isn't moved, and one that's past is replaced" {
  var draft = next_edition(welding(), retired: ["GAS"])
  draft.last_runs["GAS"] = term("2027-1")
  expect proposed(welding(), draft, [candidate(welder("2028-1"))]) == (["GAS 2027-1"], [false])
  expect proposed(welding(), draft, [candidate(welder("2028-1"))], now: "2027-2")
    == (["GAS 2027-3"], [true])
}

test "the course that most people want gives way to one that can only be in that term" {
  own = edition([("A", course()), ("B", course())], [requirement(["A", "B"])])
  wants_a = candidate(welder("2027-3", ["B"]))
  both = candidate(welder("2027-2", max_credits: 4))
  hurried = candidate(welder("2027-1", ["A"]))
  expect proposed(own, next_edition(own, retired: ["A", "B"]), [wants_a, wants_a, both, hurried])
    == (["A 2027-2", "B 2027-1"], [true, true, true, true])
}

test "one run serves both apprentices where their first choices would take two" {
  own = edition([("A", course()), ("B", course(credits: 2))], [requirement(["B", "A"], 2)])
  var draft = next_edition(own, retired: ["A", "B"])
  draft.courses["B"].credits = 5
  (strong, light) = (welder("2027-3"), welder("2027-3", max_credits: 4))
  draft.courses["SAFE"] = course()
  draft.courses["A"].prerequisites = ["SAFE"]
  expect proposed(own, draft, [candidate(strong), candidate(light)]) == (["A 2027-2"], [true, true])
}

test "someone whom one elective's last run leaves out gets a last run of the other" {
  own = edition([("A", course(credits: 2)), ("B", course())], [requirement(["A", "B"], 2)])
  only_in = ["2027-2", "2027-3"].map(when => Apprentice { ..welder(when), first_term: term(when) })
  everyone = ([welder("2027-3")] + only_in).map(who => candidate(who))
  expect proposed(own, next_edition(own, retired: ["A", "B"]), everyone)
    == (["A 2027-3", "B 2027-2"], [true, true, true])
}

test "with too little effort, nobody is given a plan that doesn't hold" {
  (published, draft) = (school_of([welding()]), next_edition(welding(), retired: ["SAFE", "GAS"]))
  candidates = [candidate(welder("2027-3")), candidate(welder("2028-1", ["SAFE"]))]
  for steps in 0..40_000 by 100 {
    proposal = propose(published, draft, candidates, steps)
    for at, outcome in proposal.outcomes {
      :planned(found) = outcome else continue
      expect found.is_valid(published.with_edition(proposal.edition), candidates[at].who)
    }
  }
}

// The school with these last runs, and no others, in its newest edition.
fn with_runs(school: School, runs: Map<Code, terms.Term>) -> School {
  newest = Catalog { ..school.editions[1].value, last_runs: runs }
  School { ..school, editions: [school.editions[0], Frozen.of(newest)] }
}

// Every way to give each of these courses one run in 2027.
fn every_choice_of_runs(codes: [Code]) -> List<Map<Code, terms.Term>> {
  var choices: List<Map<Code, terms.Term>> = [Map()]
  for code in codes {
    choices = choices.flat_map(runs => List.filled_by(3, at => {
      var more = copy runs
      more[code] = terms.term_of(2027, at + 1)
      more
    }))
  }

  choices
}

test "in a small school, everyone is served if any last runs would do, and each run is needed" {
  var with_new_runs = 0
  for seed in 0..1_000 {
    (school, first) = small_schools.draw(seed)
    var draft = Catalog { ..school.editions[1].value, last_runs: Map() }
    for code in [small_codes[seed % 4], small_codes[seed / 4 % 4]] {
      draft.courses[code].retired = true
    }

    drafted = school_of([school.editions[0].value, draft], "{school.term}")
    everyone = [first, welder("2027-3", [small_codes[seed / 16 % 4]], 3), welder("2027-2", [], 6)]

    published = School { ..school, editions: [school.editions[0]] }
    proposal =
      propose(published, draft, everyone.map(who => candidate(who)), allowance.planning_everyone)
    runs = proposal.edition.last_runs
    served = List.filled_by(3, at => at).filter(at => proposal.outcomes[at] is :planned(_))
    for at, who in everyone {
      expect (seed, can_finish(with_runs(drafted, runs), who)) == (seed, served.has(at))
    }

    for code, _ in runs {
      var fewer = copy runs
      _ = fewer.swap_remove(code)
      expect served.any(at => not can_finish(with_runs(drafted, fewer), everyone[at]))
    }

    if not runs.is_empty() { with_new_runs += 1 }
    if served.size == 3 { continue }
    for choice in every_choice_of_runs(small_codes.filter(code => draft.courses[code].retired)) {
      expect (seed, everyone.all(who => can_finish(with_runs(drafted, choice), who)))
        == (seed, false)
    }
  }

  expect with_new_runs > 200
}

test "setting a check's own last runs by hand, and checking again, gets nobody a plan" {
  set_time_limit(5m)
  var overlooked = List<Text>(), unresolved = 0
  for (courses, people, schools) in [(12, 3, 200), (24, 30, 20)] {
    for seed in 0..schools {
      var rng = random.new(seed)
      (own, draft) = samples.renumbered(courses, edit rng)
      candidates = List.filled_by(people, _ => candidate(samples.hurried_welder(own, edit rng)))
      first = propose(school_of([own]), draft, candidates, allowance.planning_everyone)
      if first.outcomes.all(outcome => outcome is :planned(_)) { continue }

      again =
        propose(school_of([own]), first.edition.value, candidates, allowance.planning_everyone)
      for at, outcome in first.outcomes {
        if outcome is :planned(_) { continue }
        unresolved += 1
        if again.outcomes[at] is :planned(_) { overlooked.push("{at} of {people} in {seed}") }
      }
    }
  }

  expect overlooked == [] and unresolved > 50
}

// The third only gets a plan from the runs that a second check would add for one of the others.
test "nor does it where the second check would choose runs that the first saw no need for" {
  set_time_limit(2m)
  var rng = random.new(11)
  (own, draft) = samples.renumbered(30, edit rng)
  drawn = List.filled_by(93, _ => candidate(samples.hurried_welder(own, edit rng)))
  expect proposed(own, draft, [drawn[54], drawn[83], drawn[92]]).1 == [true, true, true]
}
