import ./catalog { Code, Course }
import ./samples { course, edition, next_edition, requirement, school_of, term, welder }

fn candidate(who: Apprentice, has_exception: Bool = false) -> Candidate {
  Candidate { id: who.name, who, earlier: none, has_exception }
}

// The last runs, as in "A 2027-1", and whether each candidate has a plan.
fn proposed(
  own: Catalog,
  draft: Catalog,
  candidates: [Candidate],
  now: Str = "2027-1",
) -> (List<Text>, List<Bool>) {
  published = school_of([own], now)
  proposal = propose(published, draft, candidates, steps_per_proposal)
  for at, outcome in proposal.outcomes {
    :planned(found) = outcome else continue
    expect found.is_valid(published.with_edition(proposal.edition), candidates[at].who)
  }

  runs = proposal.edition.last_runs.map((code, when) => "{code} {when}")
  (runs, proposal.outcomes.map(outcome => outcome is :planned(_)))
}

// GAS needs SAFE, and PIPE needs GAS.
fn welding() -> Catalog {
  edition(
    [("SAFE", course()), ("GAS", course(needs: ["SAFE"])), ("PIPE", course(needs: ["GAS"]))],
    [requirement(["PIPE"])],
  )
}

fn without_gas(candidates: [Candidate], now: Str = "2027-1") -> (List<Text>, List<Bool>) {
  proposed(welding(), next_edition(welding(), retired: ["GAS"]), candidates, now)
}

test "a retired course runs once more only if someone still needs it" {
  expect without_gas([]) == ([], [])
  expect without_gas([candidate(welder("2027-3", ["GAS"]))]) == ([], [true])
  expect without_gas([candidate(welder("2027-3", ["SAFE"]))]) == (["GAS 2027-1"], [true])

  // One can take it before it's retired, and the other couldn't finish even with it.
  expect without_gas([candidate(welder("2027-3", ["SAFE"]))], now: "2026-3") == ([], [true])
  expect without_gas([candidate(welder("2027-1", ["SAFE"]))]) == ([], [false])
}

test "an equivalent that's on offer makes a last run needless" {
  var draft = next_edition(welding(), retired: ["GAS"])
  draft.courses["TIG"] = course([2])
  draft.pair("GAS", "TIG")
  expect proposed(welding(), draft, [candidate(welder("2027-3"))]) == ([], [true])
}

test "the one last run is in a term that suits everyone, or else as many as possible" {
  (ready, unready) = (candidate(welder("2027-3", ["SAFE"])), candidate(welder("2027-3")))
  expect without_gas([ready, ready, unready]) == (["GAS 2027-2"], [true, true, true])

  hurried = candidate(welder("2027-2", ["SAFE"]))
  expect without_gas([hurried, unready, unready]) == (["GAS 2027-2"], [false, true, true])
  expect without_gas([hurried, hurried, unready]) == (["GAS 2027-1"], [true, true, false])
}

test "no course is run for someone with an exception, but they may use one that's run for others" {
  who = welder("2027-3")
  expect without_gas([candidate(who, has_exception: true)]) == ([], [false])
  expect without_gas([candidate(who, has_exception: true), candidate(who)])
    == (["GAS 2027-2"], [true, true])
}

test "a last run that's still ahead isn't moved, and one that's past is replaced" {
  var draft = next_edition(welding(), retired: ["GAS"])
  draft.last_runs["GAS"] = term("2027-1")
  expect proposed(welding(), draft, [candidate(welder("2028-1"))]) == (["GAS 2027-1"], [false])
  expect proposed(welding(), draft, [candidate(welder("2028-1"))], now: "2027-2")
    == (["GAS 2027-3"], [true])
}

test "the course that most people want gives way to one that can only be in that term" {
  own = edition([("A", course()), ("B", course())], [requirement(["A", "B"])])
  wants_a = candidate(welder("2027-3", ["B"]))
  both = candidate(welder("2027-2", max_credits: 4))
  hurried = candidate(welder("2027-1", ["A"]))
  expect proposed(own, next_edition(own, retired: ["A", "B"]), [wants_a, wants_a, both, hurried])
    == (["A 2027-2", "B 2027-1"], [true, true, true, true])
}

test "one run serves both apprentices where their first choices would take two" {
  own = edition([("A", course()), ("B", course(credits: 2))], [requirement(["B", "A"], 2)])
  var draft = next_edition(own, retired: ["A", "B"])
  draft.courses["B"].credits = 5
  (strong, light) = (welder("2027-3"), welder("2027-3", max_credits: 4))
  draft.courses["SAFE"] = course()
  draft.courses["A"].prerequisites = ["SAFE"]
  expect proposed(own, draft, [candidate(strong), candidate(light)]) == (["A 2027-2"], [true, true])
}

test "with too little effort, nobody is given a plan that doesn't hold" {
  (published, draft) = (school_of([welding()]), next_edition(welding(), retired: ["SAFE", "GAS"]))
  candidates = [candidate(welder("2027-3")), candidate(welder("2028-1", ["SAFE"]))]
  for steps in 0..40_000 by 100 {
    proposal = propose(published, draft, candidates, steps)
    for at, outcome in proposal.outcomes {
      :planned(found) = outcome else continue
      expect found.is_valid(published.with_edition(proposal.edition), candidates[at].who)
    }
  }
}
