import ./allowance
import ./samples { course, edition, next_edition, requirement, school_of, term, welder }

fn gas_in(when: Str) -> Run { Run { course: "GAS", term: term(when) } }

// GAS is retired, and has extra runs in 2027-2 and 2027-3.
fn may_cancel(when: Str, last_terms: [Str], steps: Int = allowance.planning_everyone) -> Bool {
  own = edition([("GAS", course())], [requirement(["GAS"])])
  editions = [own, next_edition(own, retired: ["GAS"])]
  school = school_of(editions, "2027-1", [gas_in("2027-2"), gas_in("2027-3")])
  candidates = last_terms.map(last => samples.candidate(welder(last), last, has_exception: true))
  var budget = Budget(steps, candidates.size)
  is_harmless(school, gas_in(when), candidates, edit budget)
}

test "only someone who has a plan, and would have none, holds up a cancellation" {
  expect may_cancel("2027-2", [])
  expect may_cancel("2027-2", ["2027-1", "2027-3"])
  expect may_cancel("2027-3", ["2027-1", "2027-2", "2027-3"])
  expect not may_cancel("2027-2", ["2027-1", "2027-3", "2027-2"])
}

test "however little effort there is, a run that's needed isn't cancelled" {
  for steps in 0..10_000 by 10 {
    expect not may_cancel("2027-2", ["2027-1", "2027-3", "2027-2"], steps)
  }
}
