// The route that shows the coordinator who has no plan, and what would give them one.
import json { Json }
import unicode
import server/http { Request, Response }
import server/verbs { Verbs }
import ./allowance
import ./apprentice { Exception }
import ./catalog { Code }
import ./not_found { NotFound }
import ./review
import ./roles { Coordinator }
import ./school { Run }
import ./state { database, State }
import ./terms { Term, Year }
import ./turns { in_turn }

pub fn add_routes(edit router: http.Router<Text>) {
  router.with(turns.limits, group => group.read("GET /review", show))
}

fn show(by: Coordinator, request: Request) -> Response {
  in_turn(by.caller, () => database.read(request, state => http.json_of(200, reply_for(state))))
}

data ReviewReply is Json {
  term: Term,
  suggested_runs: List<SuggestedRun>,
  apprentices: List<Entry>,
}

// `planned_for` has the ids of the current apprentices whose plans would have it, listed or not.
data SuggestedRun { course: Code, term: Term, planned_for: List<Text> }

data Entry {
  id: Text,
  name: Text,
  edition: Year,
  not_found: NotFound,
  exception: Exception?,
  with_runs: Bool,
  with_last_term: Term?,
}

fn reply_for(state: State) -> ReviewReply {
  (school, year) = (state.school(), state.latest_edition()?.year)
  var candidates = state.candidates(year)
  candidates.sort_by(each => unicode.name_key(each.who.name))
  found = review.review(school, candidates, allowance.planning_everyone)
  apprentices = List.filled_by(found.stranded.size, at => {
    review.Stranded { candidate, stuck_on } = found.stranded[at]
    Entry {
      id: candidate.id,
      name: candidate.who.name,
      edition: candidate.who.edition,
      not_found: NotFound(stuck_on),
      exception: if year is some(latest) {
        state.exceptions.get((latest, candidate.id))
      } else {
        none
      },
      with_runs: found.suggestion.plans[at] is not none,
      with_last_term: found.last_terms[at],
    }
  })

  suggested_runs = List.filled_by(found.planned_for.size, at => {
    Run { course, term } = found.suggestion.runs[at]
    SuggestedRun { course, term, planned_for: found.planned_for[at] }
  })

  ReviewReply { term: school.term, suggested_runs, apprentices }
}
