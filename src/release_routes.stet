// The routes that check the draft and publish it.
import error
import json { Json }
import server/http { Created, Reply, Request, Response }
import server/verbs { Verbs }
import ./catalog { Code }
import ./plan_routes { NotFound }
import ./planner { Outcome }
import ./release { Candidate, Proposal }
import ./roles { Coordinator, Instructor }
import ./state { database, State }
import ./terms { Term, Year }

pub fn add_routes(edit router: http.Router<Text>) {
  // These plan for every current apprentice.
  router.with(http.Options { time_limit: 600s, memory: 2 << 30 }, group => {
    group.read("GET /draft/check", check)
    group.write("POST /editions", publish)
  })
}

fn proposal_for(state: State) -> (List<Candidate>, Proposal) {
  draft = state.whole_draft()
  candidates = state.current_ids().map(id => Candidate {
    id,
    who: state.apprentice(id),
    earlier: state.plans.get(id),
    has_exception: state.exceptions.has((draft.year, id)),
  })

  proposal = release.propose(state.school(), draft, candidates, release.steps_per_proposal)
  (candidates, proposal)
}

type Standing = planned | excepted | unresolved

table standing(outcome: Outcome, has_exception: Bool) -> Standing {
  :planned(_)   | _     => :planned
  :not_found(_) | true  => :excepted
  :not_found(_) | false => :unresolved
}

data Finding { id: Text, name: Text, edition: Year, standing: Standing, not_found: NotFound? }

// `planned_for` has the ids of the apprentices whose plans have it.
data LastRun { course: Code, term: Term, planned_for: List<Text> }

fn last_runs_of(candidates: [Candidate], proposal: Proposal) -> List<LastRun> {
  proposal.edition.last_runs.map((course, term) => {
    var planned_for = List<Text>()
    for at, outcome in proposal.outcomes {
      if outcome is :planned(found) and found.terms.get(course) == term {
        planned_for.push(candidates[at].id)
      }
    }

    LastRun { course, term, planned_for }
  })
}

data Report is Json {
  year: Year,
  revision: Int,
  can_publish: Bool,
  last_runs: List<LastRun>,
  apprentices: List<Finding>,
}

fn check(_: Instructor, request: Request) -> Response {
  database.read(request, state => {
    (candidates, proposal) = proposal_for(state)
    var findings = List<Finding>()
    for at, each in candidates {
      outcome = proposal.outcomes[at]
      findings.push(Finding {
        id: each.id,
        name: each.who.name,
        edition: each.who.edition,
        standing: standing(outcome, each.has_exception),
        not_found: if outcome is :not_found(stuck_on) { NotFound(stuck_on) } else { none },
      })
    }

    http.json_of(200, Report {
      year: proposal.edition.year,
      revision: state.revision,
      can_publish: findings.all(finding => finding.standing is not :unresolved),
      last_runs: last_runs_of(candidates, proposal),
      apprentices: findings,
    })
  })
}

data Approval is Json { revision: Int }
data Published is Json { year: Year, last_runs: Map<Code, Term> }

// The same revision always leads to the same proposal, so this publishes the one that the
// coordinator saw. It's worked out before the change, so that other writers don't wait for it.
fn publish(by: Coordinator, request: Request, approval: Approval) -> Response {
  // This leaves refusals to the change, so that a repeat of a request gets its first response.
  prepared = database.read(request, state => {
    if state.revision != approval.revision or state.draft.year() is none { return none }
    some(Frozen.of(proposal_for(state)))
  })

  database.write(request, by.caller, (state, _) => {
    year = state.draft_year()
    if state.revision != approval.revision { fail stale_check() }
    (candidates, proposal) = (prepared else fail stale_check()).value
    _ = state.plans.remove_range(:all)
    for at, each in candidates {
      match proposal.outcomes[at] {
        :planned(found) => state.plans.put(each.id, found)
        :not_found(_) => if not each.has_exception {
          fail error.conflict(
            "no plan was found for some current apprentices, and they have no exception",
            code: "unresolved",
          )
        }
      }
    }

    state.draft.discard()
    state.editions.insert(year, proposal.edition)
    Created(Published { year, last_runs: proposal.edition.last_runs }).respond()
  })
}

fn stale_check() -> error.Error {
  error.conflict("something has changed since that check, so check again", code: "stale_check")
}
