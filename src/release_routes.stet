// The routes that check the draft and publish it.
import error
import json { Json }
import server/http { Created, Reply, Request, Response }
import server/verbs { Verbs }
import ./catalog { Code }
import ./release { Candidate, Proposal }
import ./report { Report }
import ./roles { Coordinator, Instructor }
import ./state { database, State, write_as }
import ./terms { Term, Year }

pub fn add_routes(edit router: http.Router<Text>) {
  // These plan for every current apprentice.
  router.with(http.Options { time_limit: 600s, memory: 2 << 30 }, group => {
    group.read("GET /draft/check", check)
    group.write("POST /editions", publish)
  })
}

fn proposal_for(state: State) -> (List<Candidate>, Proposal) {
  draft = state.whole_draft()
  candidates = state.current_ids().map(id => Candidate {
    id,
    who: state.apprentice(id),
    earlier: state.plans.get(id),
    has_exception: state.exceptions.has((draft.year, id)),
  })

  proposal = release.propose(state.school(), draft, candidates, release.steps_per_proposal)
  (candidates, proposal)
}

fn check(by: Instructor, request: Request) -> Response {
  database.read(request, state => {
    (candidates, proposal) = proposal_for(state)
    http.json_of(200, Report(by.caller.role, state.revision, candidates, proposal))
  })
}

data Approval is Json { revision: Int }
data Published is Json { year: Year, last_runs: Map<Code, Term> }

// The same revision always leads to the same proposal, so this publishes the one that the
// coordinator saw. It's worked out before the change, so that other writers don't wait for it.
fn publish(by: Coordinator, request: Request, approval: Approval) -> Response {
  // This leaves refusals to the change, so that a repeat of a request gets its first response.
  prepared = database.read(request, state => {
    if state.revision != approval.revision or state.draft.year() is none { return none }
    some(Frozen.of(proposal_for(state)))
  })

  write_as(by, request, (state, _) => {
    draft = state.whole_draft()
    if state.revision != approval.revision { fail stale_check() }
    (candidates, proposal) = (prepared else fail stale_check()).value
    if not proposal.edition.is_edition_of(draft) { fail stale_check() }
    _ = state.plans.remove_range(:all)
    for at, each in candidates {
      match proposal.outcomes[at] {
        :planned(found) => state.plans.put(each.id, found)
        :not_found(_) => if not each.has_exception {
          fail error.conflict(
            "no plan was found for some current apprentices, and they have no exception",
            code: "unresolved",
          )
        }
      }
    }

    state.draft.discard()
    state.editions.insert(draft.year, proposal.edition)
    Created(Published { year: draft.year, last_runs: proposal.edition.last_runs }).respond()
  })
}

fn stale_check() -> error.Error {
  error.conflict("something has changed since that check, so check again", code: "stale_check")
}
