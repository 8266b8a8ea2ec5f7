// Works out what publishing a draft would mean for each current apprentice.
import ./allowance
import ./candidate { Candidate }
import ./catalog { Catalog, Code }
import ./effort { Budget }
import ./last_runs
import ./plan { Plan }
import ./planner { Outcome }
import ./promises
import ./school { School }
import ./terms { Term }

// `edition` is the draft with the last runs that it needs. `outcomes` has one for each candidate.
pub data Proposal { edition: Frozen<Catalog>, outcomes: List<Outcome> }

spec fn Proposal.holds(self, published: School, draft: Catalog, candidates: [Candidate]) -> Bool {
  only_adds_runs(@edition.value, draft, published.term)
    and @has_valid_plans(published, candidates)
    and @loses_no_plan(published.with_edition(Frozen.of(draft)), candidates)
}

// The edition is the draft, with nothing changed but its last runs. One that's still ahead stays
// where it is, and any new one is for a retired course.
spec fn only_adds_runs(edition: Catalog, draft: Catalog, now: Term) -> Bool {
  identical(edition, Catalog { ..draft, last_runs: edition.last_runs })
    and (every code, term in draft.last_runs {
      if draft.is_ahead(term, now) { edition.last_runs.get(code) == term }
    })
    and every code, term in edition.last_runs {
      draft.last_runs.get(code) == term or draft.may_add_run(code, term, now)
    }
}

// Each plan holds for its own candidate, under the edition with its new last runs.
spec fn Proposal.has_valid_plans(self, published: School, candidates: [Candidate]) -> Bool {
  @outcomes.size == candidates.size and every at, outcome in @outcomes {
    if outcome is :planned(found) {
      promises.are_kept(published.with_edition(@edition), candidates[at].who, found)
    }
  }
}

// However little effort there is, nobody is left without a plan if an earlier one still works.
spec fn Proposal.loses_no_plan(self, as_drafted: School, candidates: [Candidate]) -> Bool {
  @outcomes.size == candidates.size and every at, each in candidates {
    every given in each.earlier {
      if promises.are_kept(as_drafted, each.who, given.remainder(each.who)) {
        @outcomes[at] is :planned(_)
      }
    }
  }
}

spec fn Proposal.plans_all_of(self, earlier: Proposal) -> Bool {
  @outcomes.size == earlier.outcomes.size and every at, outcome in earlier.outcomes {
    if outcome is :planned(_) { @outcomes[at] is :planned(_) }
  }
}

spec fn Proposal.improves_on(
  self,
  earlier: Proposal,
  published: School,
  candidates: [Candidate],
) -> Bool {
  only_adds_runs(@edition.value, earlier.edition.value, published.term)
    and @has_valid_plans(published, candidates)
    and @plans_all_of(earlier)
}

proof fn improving_keeps_it(
  before: Proposal,
  after: Proposal,
  published: School,
  draft: Catalog,
  candidates: [Candidate],
) {
  require before.holds(published, draft, candidates)
  require after.improves_on(before, published, candidates)
  claim after.holds(published, draft, candidates)
}

pub fn propose(published: School, draft: Catalog, candidates: [Candidate], steps: Int) -> Proposal {
  claim result.holds(published, draft, candidates)

  var budget = Budget(steps, candidates.size)
  var proposal = plan_everyone(published, draft, candidates, edit budget)

  // Who takes a last run goes by the plans that are shown after the release. Those can differ from
  // ones that were found without the new runs, or on a ration.
  runs = proposal.edition.last_runs
  if runs != draft.last_runs or (budget.is_rationed() and not runs.is_empty()) {
    var for_lists = Budget(allowance.check_class_lists(steps, budget.left()))
    proposal.use_shown_plans(published, candidates, edit for_lists)
  }

  proposal
}

// While the effort lasts, this swaps each plan for the one that would be shown once it's released.
fn Proposal.use_shown_plans(
  edit self,
  published: School,
  candidates: [Candidate],
  edit budget: Budget,
) {
  proved require @has_valid_plans(published, candidates)
  claim @improves_on(old self, published, candidates)

  school = published.with_edition(@edition)
  for at, each in candidates {
    invariant @plans_all_of(old self)
    invariant every i, outcome in @outcomes {
      if outcome is :planned(found) { promises.are_kept(school, candidates[i].who, found) }
    }

    :planned(found) = @outcomes[at] else continue
    @outcomes[at] =
      planner.shown_within(school, each.who, [Frozen.of(copy found)], edit budget) else break
  }
}

// Last runs to add, and plans that take them, by the candidate's position. Those aren't verified.
data Help { runs: Map<Code, Term> = Map(), plans: Map<Size, Plan> = Map() }

fn plan_everyone(
  published: School,
  draft: Catalog,
  candidates: [Candidate],
  edit budget: Budget,
) -> Proposal {
  claim result.holds(published, draft, candidates)

  var proposal = as_drafted(published, draft, candidates, edit budget)
  var help = proposal.first_help(published, candidates, edit budget)
  while not help.plans.is_empty() {
    invariant proposal.holds(published, draft, candidates)

    spec before = proposal
    proposal.add(help, published, candidates, edit budget)
    proof improving_keeps_it(before, proposal, published, draft, candidates)
    needy = proposal.needy(candidates)
    if needy.is_empty() or proposal.edition.last_runs == draft.last_runs or budget.is_rationed() {
      break
    }

    // Searches take other paths once these runs are in the draft. So this makes the very check that
    // would follow if they were set by hand, and takes what that finds for the needy.
    // allow(may-not-terminate): Each level's draft has more last runs.
    again = plan_everyone(published, proposal.edition.value, candidates, edit budget)
    help = again.help_for(needy, proposal.edition.value)
  }

  proposal
}

fn as_drafted(
  published: School,
  draft: Catalog,
  candidates: [Candidate],
  edit budget: Budget,
) -> Proposal {
  claim result.holds(published, draft, candidates)

  edition = Frozen.of(draft)
  school = published.with_edition(edition)
  outcomes = candidates.map(each => {
    budget.lend(share => planner.plan_for(school, each.who, each.earlier, edit share))
  })

  // Without these, the proof takes a long search.
  proposal = Proposal { edition, outcomes }
  prove only_adds_runs(proposal.edition.value, draft, published.term)
  prove proposal.has_valid_plans(published, candidates)
  prove proposal.loses_no_plan(school, candidates)
  proposal
}

// An exception is how the coordinator says that no course is to be run for someone's sake.
fn Proposal.needy(self, candidates: [Candidate]) -> List<Size> {
  List.filled_by<Size>(candidates.size, at => at)
    .filter(at => @outcomes[at] is :not_found(_) and not candidates[at].has_exception)
}

spec fn Proposal.may_add(self, help: Help, now: Term) -> Bool {
  every code, term in help.runs { @edition.may_add_run(code, term, now) }
}

fn Proposal.first_help(
  self,
  published: School,
  candidates: [Candidate],
  edit budget: Budget,
) -> Help {
  claim @may_add(result, published.term)

  (school, needy) = (published.with_edition(@edition), @needy(candidates))
  trial = last_runs.choose(school, needy.map(at => candidates[at].who), edit budget)
  var help = Help { runs: trial.runs.pinned }
  for position, tried in take trial.plans { help.plans[needy[position]] = take tried else continue }

  help
}

// The plans that this has for the needy, with just the last runs that those take and `draft` lacks.
fn Proposal.help_for(self, needy: [Size], draft: Catalog) -> Help {
  claim every code, term in result.runs {
    @edition.last_runs.get(code) == term and draft.last_runs.get(code) != term
  }

  var help = Help { runs: @edition.last_runs }
  for at in needy {
    if @outcomes[at] is :planned(found) { help.plans[at] = found }
  }

  help.runs.retain((code, term) => {
    draft.last_runs.get(code) != term and help.plans.any((_, plan) => plan.terms.get(code) == term)
  })

  help
}

// Adds the runs, verifies the plans, and lets anyone else who lacks a plan use those runs.
fn Proposal.add(
  edit self,
  take help: Help,
  published: School,
  candidates: [Candidate],
  edit budget: Budget,
) {
  proved require @has_valid_plans(published, candidates) and @may_add(help, published.term)
  claim @improves_on(old self, published, candidates)

  spec before = published.with_edition(@edition)
  @edition = Frozen.of(with_last_runs(@edition.value, help.runs))
  school = published.with_edition(@edition)
  prove every at, outcome in @outcomes {
    if outcome is :planned(found) { promises.are_kept(school, candidates[at].who, found) }
  } by {
    if outcome is :planned(held) {
      promises.more_runs_break_no_plan(before, school, candidates[at].who, held)
    }
  }

  for at, each in candidates {
    if @outcomes[at] is :planned(_) { continue }
    @outcomes[at] = match help.plans.swap_remove(at) {
      some(tried) if tried.is_valid(school, each.who) => :planned(tried)
      else => budget.lend(share => planner.plan_for(school, each.who, each.earlier, edit share))
    }
  }
}

fn with_last_runs(edition: Catalog, runs: Map<Code, Term>) -> Catalog {
  claim identical(result, Catalog { ..edition, last_runs: result.last_runs })
  claim every code, term in edition.last_runs {
    runs.has(code) or result.last_runs.get(code) == term
  }

  claim every code, term in result.last_runs {
    edition.last_runs.get(code) == term or runs.get(code) == term
  }

  var amended = copy edition
  for code in runs.keys().sorted() { amended.last_runs[code] = runs[code] }
  amended
}
