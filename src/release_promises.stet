// What a check's proposal promises, for the claims in release.stet.
import ./candidate { Candidate }
import ./catalog { Catalog, Code }
import ./promises
import ./release { Proposal }
import ./school { School }
import ./terms { Term }

pub spec fn are_kept(
  proposal: Proposal,
  published: School,
  draft: Catalog,
  candidates: [Candidate],
) -> Bool {
  only_adds_runs(proposal.edition.value, draft, published.term)
    and has_valid_plans(proposal, published, candidates)
    and loses_no_plan(proposal, published.with_edition(Frozen.of(draft)), candidates)
}

// The edition is the draft, with nothing changed but its last runs. One that's still ahead stays
// where it is, and any new one is for a retired course.
spec fn only_adds_runs(edition: Catalog, draft: Catalog, now: Term) -> Bool {
  identical(edition, Catalog { ..draft, last_runs: edition.last_runs })
    and (every code, term in draft.last_runs {
      if draft.is_ahead(term, now) { edition.last_runs.get(code) == term }
    })
    and every code, term in edition.last_runs {
      draft.last_runs.get(code) == term or draft.may_add_run(code, term, now)
    }
}

// Each plan holds for its own candidate, under the edition with its new last runs.
pub spec fn has_valid_plans(
  proposal: Proposal,
  published: School,
  candidates: [Candidate],
) -> Bool {
  proposal.outcomes.size == candidates.size and every at, outcome in proposal.outcomes {
    if outcome is :planned(found) {
      promises.are_kept(published.with_edition(proposal.edition), candidates[at].who, found)
    }
  }
}

// However little effort there is, nobody is left without a plan if an earlier one still works.
spec fn loses_no_plan(proposal: Proposal, as_drafted: School, candidates: [Candidate]) -> Bool {
  proposal.outcomes.size == candidates.size and every at, each in candidates {
    every given in each.earlier {
      if promises.are_kept(as_drafted, each.who, given.remainder(each.who)) {
        proposal.outcomes[at] is :planned(_)
      }
    }
  }
}

// The rest says why each stage of a check keeps those promises.

pub spec fn may_add_runs(edition: Catalog, runs: Map<Code, Term>, now: Term) -> Bool {
  every code, term in runs { edition.may_add_run(code, term, now) }
}

pub spec fn improves_on(
  proposal: Proposal,
  earlier: Proposal,
  published: School,
  candidates: [Candidate],
) -> Bool {
  only_adds_runs(proposal.edition.value, earlier.edition.value, published.term)
    and has_valid_plans(proposal, published, candidates)
    and plans_all_of(proposal, earlier)
}

spec fn plans_all_of(proposal: Proposal, earlier: Proposal) -> Bool {
  proposal.outcomes.size == earlier.outcomes.size and every at, outcome in earlier.outcomes {
    if outcome is :planned(_) { proposal.outcomes[at] is :planned(_) }
  }
}

// Taking the promises one at a time spares the proof a long search.
pub proof fn first_plans_keep_them(
  proposal: Proposal,
  published: School,
  draft: Catalog,
  candidates: [Candidate],
) {
  require only_adds_runs(proposal.edition.value, draft, published.term)
  require has_valid_plans(proposal, published, candidates)
  require loses_no_plan(proposal, published.with_edition(Frozen.of(draft)), candidates)
  claim are_kept(proposal, published, draft, candidates)
}

pub proof fn more_runs_break_no_plan(
  before: Proposal,
  after: Proposal,
  published: School,
  candidates: [Candidate],
) {
  require has_valid_plans(before, published, candidates)
  require identical(after.outcomes, before.outcomes)
  require only_adds_runs(after.edition.value, before.edition.value, published.term)
  require published.with_edition(before.edition) returns _
  require published.with_edition(after.edition) returns _
  claim has_valid_plans(after, published, candidates)

  (was, now) = (published.with_edition(before.edition), published.with_edition(after.edition))
  prove every at, outcome in after.outcomes {
    if outcome is :planned(found) { promises.are_kept(now, candidates[at].who, found) }
  } by {
    if outcome is :planned(held) {
      promises.more_runs_break_no_plan(was, now, candidates[at].who, held)
    }
  }
}
