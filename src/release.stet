// Works out what publishing a draft would mean for each current apprentice.
import ./apprentice { Apprentice }
import ./catalog { Catalog }
import ./effort { Budget }
import ./last_runs
import ./plan { Plan }
import ./planner { Outcome }
import ./school { School }

// The most effort that goes into a whole proposal, which is some tens of seconds at worst.
// It's enough to find the longest plan for each of the most apprentices that there can be.
pub const steps_per_proposal = 20_000_000_000

pub data Candidate { id: Text, who: Apprentice, earlier: Plan?, has_exception: Bool }

// `edition` is the draft with the last runs that it needs. `outcomes` has one for each candidate.
pub data Proposal { edition: Frozen<Catalog>, outcomes: List<Outcome> }

pub fn propose(published: School, draft: Catalog, candidates: [Candidate], steps: Int) -> Proposal {
  var budget = Budget(steps, candidates.size)
  as_drafted = published.with_edition(Frozen.of(draft))
  var outcomes = candidates.map(each => {
    budget.lend(share => planner.plan_for(as_drafted, each.who, each.earlier, edit share))
  })

  // An exception is how the coordinator says that no course is to be run for someone's sake.
  unplanned = List.filled_by(candidates.size, at => at).filter(at => outcomes[at] is :not_found(_))
  needy = unplanned.filter(at => not candidates[at].has_exception)
  trial = last_runs.choose(as_drafted, needy.map(at => candidates[at].who), edit budget)

  var amended = copy draft
  for code in trial.runs.pinned.keys().sorted() {
    amended.last_runs[code] = trial.runs.pinned[code]
  }

  edition = Frozen.of(amended)
  if trial.runs.pinned.is_empty() and trial.plans.all(each => each is none) {
    return Proposal { edition, outcomes }
  }

  // This verifies the trial's plans, and lets anyone else who lacks a plan use the new runs.
  as_amended = published.with_edition(edition)
  for at in unplanned {
    earlier = if needy.find(at) is some(position) {
      trial.plans[position]
    } else {
      candidates[at].earlier
    }

    outcomes[at] =
      budget.lend(share => planner.plan_for(as_amended, candidates[at].who, earlier, edit share))
  }

  Proposal { edition, outcomes }
}
