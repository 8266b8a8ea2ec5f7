// Works out what publishing a draft would mean for each current apprentice.
import ./apprentice { Apprentice }
import ./catalog { Catalog }
import ./effort { Effort }
import ./plan { Plan }
import ./planner { Outcome }
import ./school { School }

// The most effort that goes into a whole proposal, which is some tens of seconds.
pub const steps_per_proposal = 3_000_000_000

pub data Candidate { id: Text, who: Apprentice, earlier: Plan?, has_exception: Bool }

// `outcomes` has one for each candidate, under `edition`.
pub data Proposal { edition: Frozen<Catalog>, outcomes: List<Outcome> }

pub fn propose(published: School, draft: Catalog, candidates: [Candidate], steps: Int) -> Proposal {
  edition = Frozen.of(draft)
  school = published.with_edition(edition)
  var budget = Budget { total: steps, effort: Effort(steps), candidates: candidates.size }
  outcomes = candidates.map(each => budget.plan_for(school, each))
  Proposal { edition, outcomes }
}

type Budget { total: Int, effort: Effort, candidates: Size }

// Once half of the effort has gone, the rest is rationed, so that a few hard cases can't leave
// nothing for the easy ones after them.
fn Budget.plan_for(edit self, school: School, candidate: Candidate) -> Outcome {
  allowance = if @effort.left > @total / 2 {
    @effort.left
  } else {
    @effort.left / (2 * @candidates)
  }

  @effort.lend(min(allowance, planner.steps_per_search), share => {
    planner.plan_for(school, candidate.who, candidate.earlier, edit share)
  })
}
