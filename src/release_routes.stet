// The routes that check the draft and publish it.
import error
import json { Json }
import server/http { Created, Reply, Request, Response }
import server/verbs { Verbs }
import ./allowance
import ./candidate { Candidate }
import ./catalog { Code }
import ./newcomer { StuckProgram }
import ./promises
import ./release { Proposal }
import ./report { Report }
import ./roles { Coordinator, Instructor }
import ./school { School }
import ./state { database, GivenPlans, State, write_as }
import ./terms { Term, Year }
import ./turns { in_turn }

pub fn add_routes(edit router: http.Router<Text>) {
  router.with(turns.limits, group => {
    group.read("GET /draft/check", check)
    group.write("POST /editions", publish)
  })
}

// A proposal with what it was worked out from. `school` includes the proposed edition.
type Checked {
  school: School,
  candidates: List<Candidate>,
  proposal: Proposal,
  stuck: List<StuckProgram>,
}
  claim @proposal.outcomes.size == @candidates.size
  claim every at, outcome in @proposal.outcomes {
    if outcome is :planned(found) { promises.are_kept(@school, @candidates[at].who, found) }
  }
  claim every program, _ in @proposal.edition.programs {
    newcomer.has_plan(@proposal.edition, @school.term, program)
      or any each in @stuck { each.program == program }
  }

fn check_draft(state: State) -> Checked {
  (draft, published) = (state.whole_draft(), state.school())
  candidates = state.candidates(draft.year)
  proposal = release.propose(published, draft, candidates, allowance.planning_everyone)
  stuck = newcomer.programs_without_plan(proposal.edition, published.term)
  Checked { school: published.with_edition(proposal.edition), candidates, proposal, stuck }
}

fn check(by: Instructor, request: Request) -> Response {
  in_turn(by.caller, () => database.read(request, state => {
    Checked { candidates, proposal, stuck, .. } = check_draft(state)
    http.json_of(200, Report(by.caller.role, state.revision, candidates, proposal, stuck))
  }))
}

// `despite` has the programs that may go out though no plan was found for a newcomer.
data Approval is Json { revision: Int, despite: List<Code> = [] }
data Published is Json { year: Year, last_runs: Map<Code, Term> }

// The same revision always leads to the same proposal, so this publishes the one that the
// coordinator saw. It's worked out before the change, so that other writers don't wait for it.
fn publish(by: Coordinator, request: Request, approval: Approval) -> Response {
  // This leaves refusals to the change, so that a repeat of a request gets its first response.
  prepared = in_turn(by.caller, () => database.read(request, state => {
    if state.revision != approval.revision or state.draft.year() is none { return none }
    some(Frozen.of(check_draft(state)))
  }))

  write_as(by, request, (state, _) => {
    year = state.draft_year()
    if state.revision != approval.revision { fail stale_check() }
    checked = prepared else fail stale_check()
    edition = checked.proposal.edition
    if not edition.is_edition_of(state.whole_draft()) { fail stale_check() }

    state.draft.discard()
    add_edition(edit state, year, checked, approval.despite)
    Created(Published { year, last_runs: edition.last_runs }).respond()
  })
}

fn add_edition(edit state: State, year: Year, checked: Checked, despite: [Code]) {
  claim if succeeds {
    state.term is some(now)
      and state.editions.row(year) is some(edition)
      and every program, _ in edition.programs {
        newcomer.has_plan(edition, now, program) or despite.has(program)
      }
  }

  state.editions.insert(year, checked.proposal.edition)
  hand_out_plans(edit state, state.school(), year, checked)
  if not checked.stuck.all(each => despite.has(each.program)) {
    fail error.conflict(
      "no plan was found for a newcomer in some programs, and `despite` doesn't name them all",
      code: "program_without_plan",
    )
  }
}

// The revision should already show that the check is up to date. Comparing what it was worked out
// from lets the proof do without that, and takes far less time than verifying every plan again.
fn hand_out_plans(edit state: State, school: School, year: Year, checked: Checked) {
  claim if succeeds { state.provides_for_everyone(school, year) }

  ids = state.current_ids()
  if checked.school != school or checked.candidates.map(each => each.id) != ids {
    fail stale_check()
  }

  _ = state.plans.remove_range(:all)
  for at, id in ids {
    invariant every i in 0..at {
      state.exceptions.row((year, ids[i])) is not none
        or (state.apprentices.row(ids[i]) is some(holder)
          and state.plans.row(ids[i])?.plans is some([held])
          and promises.are_kept(school, holder, held))
    }

    who = state.apprentice(id)
    if checked.candidates[at].who != who { fail stale_check() }
    match checked.proposal.outcomes[at] {
      :planned(found) => {
        proof promises.equal_records_keep_a_plan(
          checked.school,
          school,
          checked.candidates[at].who,
          who,
          found,
        )
        state.plans.put(id, GivenPlans { plans: [Frozen.of(found)] })
      }
      :not_found(_) => if not state.exceptions.has((year, id)) {
        fail error.conflict(
          "no plan was found for some current apprentices, and they have no exception",
          code: "unresolved",
        )
      }
    }
  }
}

fn stale_check() -> error.Error {
  error.conflict("something has changed since that check, so check again", code: "stale_check")
}
