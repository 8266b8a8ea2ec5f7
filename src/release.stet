// Works out what publishing a draft would mean for each current apprentice. What that promises is
// in release_promises.stet.
import ./allowance
import ./candidate { Candidate }
import ./catalog { Catalog, Code }
import ./effort { Budget }
import ./last_runs
import ./plan { Plan }
import ./planner { Outcome }
import ./release_promises { are_kept, has_valid_plans, improves_on, may_add_runs }
import ./school { School }
import ./terms { Term }

// `edition` is the draft with the last runs that it needs. `outcomes` has one for each candidate.
pub data Proposal { edition: Frozen<Catalog>, outcomes: List<Outcome> }

pub fn propose(published: School, draft: Catalog, candidates: [Candidate], steps: Int) -> Proposal {
  claim are_kept(result, published, draft, candidates)

  var budget = Budget(steps, candidates.size)
  var proposal = plan_everyone(published, draft, candidates, edit budget)
  if proposal.has_class_lists() and proposal.may_differ_from_shown(draft, budget) {
    var for_lists = Budget(allowance.check_class_lists(steps, budget.left()))
    proposal.switch_to_shown_plans(published, candidates, edit for_lists)
  }

  proposal
}

// Finding the last runs, and a plan for everyone

// Last runs to add, and plans that take them, by the candidate's position. Those aren't verified.
data Rescue { runs: Map<Code, Term>, plans: Map<Size, Plan> = Map() }

fn plan_everyone(
  published: School,
  draft: Catalog,
  candidates: [Candidate],
  edit budget: Budget,
) -> Proposal {
  claim are_kept(result, published, draft, candidates)

  var proposal = plan_as_drafted(published, draft, candidates, edit budget)
  rescue = proposal.rescue_by_trial(published, candidates, edit budget) else return proposal
  proposal.adopt(rescue, published, candidates, edit budget)
  proposal.rescue_by_rechecks(published, draft, candidates, edit budget)
  proposal
}

fn plan_as_drafted(
  published: School,
  draft: Catalog,
  candidates: [Candidate],
  edit budget: Budget,
) -> Proposal {
  claim are_kept(result, published, draft, candidates)

  edition = Frozen.of(draft)
  school = published.with_edition(edition)
  outcomes = candidates.map(each => {
    budget.lend(share => planner.plan_for(school, each.who, each.earlier, edit share))
  })

  proposal = Proposal { edition, outcomes }
  proof release_promises.first_plans_keep_them(proposal, published, draft, candidates)
  proposal
}

// An exception is how the coordinator says that no course is to be run for someone's sake.
fn Proposal.needy(self, candidates: [Candidate]) -> List<Size> {
  List.filled_by<Size>(candidates.size, at => at)
    .filter(at => @outcomes[at] is :not_found(_) and not candidates[at].has_exception)
}

fn Proposal.has_new_runs(self, draft: Catalog) -> Bool { @edition.last_runs != draft.last_runs }

// Chooses last runs for the needy. Returns none if that gives none of them a plan.
fn Proposal.rescue_by_trial(
  self,
  published: School,
  candidates: [Candidate],
  edit budget: Budget,
) -> Rescue? {
  claim if result is some(found) { may_add_runs(@edition.value, found.runs, published.term) }

  (school, needy) = (published.with_edition(@edition), @needy(candidates))
  trial = last_runs.choose(school, needy.map(at => candidates[at].who), edit budget)
  var rescue = Rescue { runs: trial.runs.pinned }
  for position, tried in take trial.plans {
    rescue.plans[needy[position]] = take tried else continue
  }

  if rescue.plans.is_empty() { none } else { rescue }
}

// Searches take other paths once new runs are in the draft, so a coordinator who set them by hand
// and checked again might see more people planned. This makes that very check for them, with its
// own rechecks, and takes what it finds for the needy, until it finds nothing.
fn Proposal.rescue_by_rechecks(
  edit self,
  published: School,
  draft: Catalog,
  candidates: [Candidate],
  edit budget: Budget,
) {
  proved require are_kept(self, published, draft, candidates)
  claim are_kept(self, published, draft, candidates)

  while @has_new_runs(draft) and not budget.is_rationed() {
    invariant are_kept(self, published, draft, candidates)

    needy = @needy(candidates)
    if needy.is_empty() { return }

    // allow(may-not-terminate): Each recheck's draft has more last runs.
    recheck = plan_everyone(published, @edition.value, candidates, edit budget)
    rescue = recheck.as_rescue_for(needy, @edition.value) else return
    @adopt(rescue, published, candidates, edit budget)
  }
}

// The plans that this has for the needy, with just the last runs that those take and `draft` lacks.
// Returns none if it has no plan for any of them.
fn Proposal.as_rescue_for(self, needy: [Size], draft: Catalog) -> Rescue? {
  claim if result is some(found) {
    every code, term in found.runs {
      @edition.last_runs.get(code) == term and draft.last_runs.get(code) != term
    }
  }

  var rescue = Rescue { runs: @edition.last_runs }
  for at in needy {
    if @outcomes[at] is :planned(found) { rescue.plans[at] = found }
  }

  rescue.runs.retain((code, term) => {
    draft.last_runs.get(code) != term
      and rescue.plans.any((_, plan) => plan.terms.get(code) == term)
  })

  if rescue.plans.is_empty() { none } else { rescue }
}

// Adds the runs, verifies the plans, and lets anyone else who lacks a plan use those runs.
fn Proposal.adopt(
  edit self,
  take rescue: Rescue,
  published: School,
  candidates: [Candidate],
  edit budget: Budget,
) {
  proved require has_valid_plans(self, published, candidates)
  proved require may_add_runs(@edition.value, rescue.runs, published.term)
  claim improves_on(self, old self, published, candidates)

  @edition = Frozen.of(with_last_runs(@edition.value, rescue.runs))
  school = published.with_edition(@edition)
  proof release_promises.more_runs_break_no_plan(old self, self, published, candidates)

  for at, each in candidates {
    if @outcomes[at] is :planned(_) { continue }
    @outcomes[at] = match rescue.plans.swap_remove(at) {
      some(tried) if tried.is_valid(school, each.who) => :planned(tried)
      else => budget.lend(share => planner.plan_for(school, each.who, each.earlier, edit share))
    }
  }
}

fn with_last_runs(edition: Catalog, runs: Map<Code, Term>) -> Catalog {
  claim identical(result, Catalog { ..edition, last_runs: result.last_runs })
  claim every code, term in edition.last_runs {
    runs.has(code) or result.last_runs.get(code) == term
  }

  claim every code, term in result.last_runs {
    edition.last_runs.get(code) == term or runs.get(code) == term
  }

  var amended = copy edition
  for code in runs.keys().sorted() { amended.last_runs[code] = runs[code] }
  amended
}

// Making the class lists agree with the plans that are shown after the release

fn Proposal.has_class_lists(self) -> Bool { not @edition.last_runs.is_empty() }

// A plan that was found without the new runs, or on a ration, may not be the one that's shown.
fn Proposal.may_differ_from_shown(self, draft: Catalog, budget: Budget) -> Bool {
  @has_new_runs(draft) or budget.is_rationed()
}

// While the effort lasts, this swaps each plan for the one that would be shown once it's released.
fn Proposal.switch_to_shown_plans(
  edit self,
  published: School,
  candidates: [Candidate],
  edit budget: Budget,
) {
  proved require has_valid_plans(self, published, candidates)
  claim improves_on(self, old self, published, candidates)

  school = published.with_edition(@edition)
  for at, each in candidates {
    invariant improves_on(self, old self, published, candidates)

    :planned(found) = @outcomes[at] else continue
    @outcomes[at] =
      planner.shown_if_affordable(school, each.who, [Frozen.of(copy found)], edit budget) else break
  }
}
