import ./allowance
import ./model_schools { Interim, draw_interim }
import ./samples { course, edition, next_edition, requirement, school_of, term, welder }

fn gas_in(when: Str) -> Run { Run { course: "GAS", term: term(when) } }

// GAS is retired, and has extra runs in 2027-2 and 2027-3.
fn may_cancel(when: Str, last_terms: [Str], steps: Int = allowance.planning_everyone) -> Bool {
  own = edition([("GAS", course())], [requirement(["GAS"])])
  editions = [own, next_edition(own, retired: ["GAS"])]
  school = school_of(editions, "2027-1", [gas_in("2027-2"), gas_in("2027-3")])
  candidates = last_terms.map(last => samples.candidate(welder(last), last, has_exception: true))
  var budget = Budget(steps, candidates.size)
  is_harmless(school, gas_in(when), candidates, edit budget)
}

test "only someone who has a plan, and would have none, holds up a cancellation" {
  expect may_cancel("2027-2", [])
  expect may_cancel("2027-2", ["2027-1", "2027-3"])
  expect may_cancel("2027-3", ["2027-1", "2027-2", "2027-3"])
  expect not may_cancel("2027-2", ["2027-1", "2027-3", "2027-2"])
}

test "however little effort there is, a run that's needed isn't cancelled" {
  for steps in 0..10_000 by 10 {
    expect not may_cancel("2027-2", ["2027-1", "2027-3", "2027-2"], steps)
  }
}

test "a run can be cancelled exactly when trying everything finds that nobody would lose a plan" {
  set_time_limit(5m)
  var refused = 0
  for seed in 0..1_000 {
    interim = draw_interim(seed)
    for run in interim.extra_runs {
      after = Interim {
        ..copy interim,
        extra_runs: interim.extra_runs.filter(other => other != run),
      }

      is_needed = interim.candidates.any(
        each => interim.can_finish(each.who) and not after.can_finish(each.who)
      )
      var budget = Budget(allowance.planning_everyone)
      is_allowed = is_harmless(interim.school(), run, interim.candidates, edit budget)
      expect (seed, is_allowed) == (seed, not is_needed)
      if is_needed { refused += 1 }
    }
  }

  expect refused > 100
}
