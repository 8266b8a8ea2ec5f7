// Works out what publishing a draft would mean for each current apprentice.
import ./apprentice { Apprentice }
import ./catalog { Catalog }
import ./effort { Budget }
import ./last_runs
import ./plan { Plan }
import ./planner { Outcome }
import ./promises
import ./school { School }

// The most effort that goes into a whole proposal, which is some tens of seconds at worst.
// It's enough for 5,000 plans of 200 courses, unless most of their prerequisites have equivalents.
pub const steps_per_proposal = 20_000_000_000

pub data Candidate { id: Text, who: Apprentice, earlier: List<Frozen<Plan>>, has_exception: Bool }

// `edition` is the draft with the last runs that it needs. `outcomes` has one for each candidate.
pub data Proposal { edition: Frozen<Catalog>, outcomes: List<Outcome> }

pub fn propose(published: School, draft: Catalog, candidates: [Candidate], steps: Int) -> Proposal {
  // The edition is the draft, with nothing changed but its last runs.
  claim identical(result.edition.value, Catalog { ..draft, last_runs: result.edition.last_runs })

  // A last run that's still ahead stays where it is, and any new one is for a retired course.
  claim every code, term in draft.last_runs {
    if draft.is_ahead(term, published.term) { result.edition.last_runs.get(code) == term }
  }

  claim every code, term in result.edition.last_runs {
    draft.last_runs.get(code) == term or draft.may_add_run(code, term, published.term)
  }

  // Each plan holds for its own candidate, under the edition with its new last runs.
  claim result.outcomes.size == candidates.size
  claim every at, outcome in result.outcomes {
    if outcome is :planned(found) {
      promises.are_kept(published.with_edition(result.edition), candidates[at].who, found)
    }
  }

  // However little effort there is, nobody is left without a plan if an earlier one still works.
  claim every at, each in candidates {
    every given in each.earlier {
      if promises.are_kept(
        published.with_edition(Frozen.of(draft)),
        each.who,
        given.remainder(each.who),
      ) {
        result.outcomes[at] is :planned(_)
      }
    }
  }

  var budget = Budget(steps, candidates.size)
  as_drafted = published.with_edition(Frozen.of(draft))
  var outcomes = candidates.map(each => {
    budget.lend(share => planner.plan_for(as_drafted, each.who, each.earlier, edit share))
  })

  prove every at, outcome in outcomes {
    if outcome is :planned(found) { promises.are_kept(as_drafted, candidates[at].who, found) }
  }

  // An exception is how the coordinator says that no course is to be run for someone's sake.
  unplanned = List.filled_by(candidates.size, at => at).filter(at => outcomes[at] is :not_found(_))
  needy = unplanned.filter(at => not candidates[at].has_exception)
  trial = last_runs.choose(as_drafted, needy.map(at => candidates[at].who), edit budget)

  var amended = copy draft
  for code in trial.runs.pinned.keys().sorted() {
    invariant every course, term in draft.last_runs {
      if draft.is_ahead(term, published.term) { amended.last_runs.get(course) == term }
    }

    amended.last_runs[code] = trial.runs.pinned[code]
  }

  edition = Frozen.of(amended)
  as_amended = published.with_edition(edition)
  prove every at, outcome in outcomes {
    if outcome is :planned(found) { promises.are_kept(as_amended, candidates[at].who, found) }
  } by {
    if outcome is :planned(held) {
      promises.more_runs_break_no_plan(as_drafted, as_amended, candidates[at].who, held)
    }
  }

  if trial.runs.pinned.is_empty() and trial.plans.all(each => each is none) {
    return Proposal { edition, outcomes }
  }

  // This verifies the trial's plans, and lets anyone else who lacks a plan use the new runs.
  for at in unplanned {
    invariant every i, outcome in outcomes {
      if outcome is :planned(found) { promises.are_kept(as_amended, candidates[i].who, found) }
    }

    earlier: List<Frozen<Plan>> = if needy.find(at) is some(position) {
      if trial.plans[position] is some(tried) { [Frozen.of(tried)] } else { [] }
    } else {
      candidates[at].earlier
    }

    outcomes[at] =
      budget.lend(share => planner.plan_for(as_amended, candidates[at].who, earlier, edit share))
  }

  Proposal { edition, outcomes }
}
