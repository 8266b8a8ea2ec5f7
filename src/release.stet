// Works out what publishing a draft would mean for each current apprentice.
import ./apprentice { Apprentice }
import ./catalog { Catalog, Code }
import ./effort { Budget }
import ./last_runs
import ./plan { Plan }
import ./planner { Outcome }
import ./promises
import ./school { School }
import ./terms { Term }

// The most effort that goes into a proposal's runs and plans, which is some tens of seconds at
// worst. It's enough for 5,000 plans of 200 courses, unless most of their prerequisites have
// equivalents.
pub const steps_per_proposal = 20_000_000_000

pub data Candidate { id: Text, who: Apprentice, earlier: List<Frozen<Plan>>, has_exception: Bool }

// `edition` is the draft with the last runs that it needs. `outcomes` has one for each candidate.
pub data Proposal { edition: Frozen<Catalog>, outcomes: List<Outcome> }

spec fn Proposal.holds(self, published: School, draft: Catalog, candidates: [Candidate]) -> Bool {
  only_adds_runs(@edition.value, draft, published.term)
    and @has_valid_plans(published, candidates)
    and @loses_no_plan(published.with_edition(Frozen.of(draft)), candidates)
}

// The edition is the draft, with nothing changed but its last runs. One that's still ahead stays
// where it is, and any new one is for a retired course.
spec fn only_adds_runs(edition: Catalog, draft: Catalog, now: Term) -> Bool {
  identical(edition, Catalog { ..draft, last_runs: edition.last_runs })
    and (every code, term in draft.last_runs {
      if draft.is_ahead(term, now) { edition.last_runs.get(code) == term }
    })
    and every code, term in edition.last_runs {
      draft.last_runs.get(code) == term or draft.may_add_run(code, term, now)
    }
}

// Each plan holds for its own candidate, under the edition with its new last runs.
spec fn Proposal.has_valid_plans(self, published: School, candidates: [Candidate]) -> Bool {
  @outcomes.size == candidates.size and every at, outcome in @outcomes {
    if outcome is :planned(found) {
      promises.are_kept(published.with_edition(@edition), candidates[at].who, found)
    }
  }
}

// However little effort there is, nobody is left without a plan if an earlier one still works.
spec fn Proposal.loses_no_plan(self, as_drafted: School, candidates: [Candidate]) -> Bool {
  @outcomes.size == candidates.size and every at, each in candidates {
    every given in each.earlier {
      if promises.are_kept(as_drafted, each.who, given.remainder(each.who)) {
        @outcomes[at] is :planned(_)
      }
    }
  }
}

pub fn propose(published: School, draft: Catalog, candidates: [Candidate], steps: Int) -> Proposal {
  claim result.holds(published, draft, candidates)

  var budget = Budget(steps, candidates.size)
  var proposal = plan_everyone(published, draft, candidates, edit budget)

  // Who takes a last run goes by the plans that are shown after the release. Those can differ from
  // ones that were found without the new runs, or on a ration.
  runs = proposal.edition.last_runs
  if runs != draft.last_runs or (budget.is_rationed() and not runs.is_empty()) {
    var for_lists = Budget(budget.left() + steps / 4)
    proposal.use_shown_plans(published, candidates, edit for_lists)
  }

  proposal
}

// While the effort lasts, this swaps each plan for the one that would be shown once it's released.
fn Proposal.use_shown_plans(
  edit self,
  published: School,
  candidates: [Candidate],
  edit budget: Budget,
) {
  school = published.with_edition(@edition)
  for at, each in candidates {
    :planned(found) = @outcomes[at] else continue
    @outcomes[at] =
      planner.shown_within(school, each.who, [Frozen.of(copy found)], edit budget) else break
  }
}

// Last runs to add, and plans that take them, by the candidate's position. Those aren't verified.
data Help { runs: Map<Code, Term> = Map(), plans: Map<Size, Plan> = Map() }

fn plan_everyone(
  published: School,
  draft: Catalog,
  candidates: [Candidate],
  edit budget: Budget,
) -> Proposal {
  claim result.holds(published, draft, candidates)

  edition = Frozen.of(draft)
  as_drafted = published.with_edition(edition)
  outcomes = candidates.map(each => {
    budget.lend(share => planner.plan_for(as_drafted, each.who, each.earlier, edit share))
  })

  var proposal = Proposal { edition, outcomes }
  var help = first_help(as_drafted, candidates, proposal.needy(candidates), edit budget)
  while not help.plans.is_empty() {
    invariant proposal.holds(published, draft, candidates)
    invariant proposal.may_add(help, published.term)

    proposal.add(help, published, candidates, edit budget)
    needy = proposal.needy(candidates)
    if needy.is_empty() or proposal.edition.last_runs == draft.last_runs or budget.is_rationed() {
      break
    }

    // Searches take other paths once these runs are in the draft. So this makes the very check that
    // would follow if they were set by hand, and takes what that finds for the needy.
    // allow(may-not-terminate): Each level's draft has more last runs.
    again = plan_everyone(published, proposal.edition.value, candidates, edit budget)
    help = again.help_for(needy, proposal.edition.value)
  }

  proposal
}

// An exception is how the coordinator says that no course is to be run for someone's sake.
fn Proposal.needy(self, candidates: [Candidate]) -> List<Size> {
  List.filled_by<Size>(candidates.size, at => at)
    .filter(at => @outcomes[at] is :not_found(_) and not candidates[at].has_exception)
}

spec fn Proposal.may_add(self, help: Help, now: Term) -> Bool {
  every code, term in help.runs { @edition.may_add_run(code, term, now) }
}

fn first_help(school: School, candidates: [Candidate], needy: [Size], edit budget: Budget) -> Help {
  trial = last_runs.choose(school, needy.map(at => candidates[at].who), edit budget)
  var help = Help { runs: trial.runs.pinned }
  for position, tried in take trial.plans { help.plans[needy[position]] = take tried else continue }

  help
}

// The plans that this has for the needy, with just the last runs that those take and `draft` lacks.
fn Proposal.help_for(self, needy: [Size], draft: Catalog) -> Help {
  var help = Help { runs: @edition.last_runs }
  for at in needy {
    if @outcomes[at] is :planned(found) { help.plans[at] = found }
  }

  help.runs.retain((code, term) => {
    draft.last_runs.get(code) != term and help.plans.any((_, plan) => plan.terms.get(code) == term)
  })

  help
}

// Adds the runs, verifies the plans, and lets anyone else who lacks a plan use those runs.
fn Proposal.add(
  edit self,
  take help: Help,
  published: School,
  candidates: [Candidate],
  edit budget: Budget,
) {
  var amended = copy @edition.value
  for code in help.runs.keys().sorted() { amended.last_runs[code] = help.runs[code] }
  @edition = Frozen.of(amended)
  school = published.with_edition(@edition)
  for at, each in candidates {
    if @outcomes[at] is :planned(_) { continue }
    @outcomes[at] = match help.plans.swap_remove(at) {
      some(tried) if tried.is_valid(school, each.who) => :planned(tried)
      else => budget.lend(share => planner.plan_for(school, each.who, each.earlier, edit share))
    }
  }
}
