// The routes for extra runs, each of which offers a course in one more term.
import error
import json { Json }
import server/http { Anyone, Request, Response }
import server/verbs { Verbs }
import ./catalog { Code }
import ./roles { Coordinator }
import ./school { Run }
import ./state { database, key_of, run_of, Scheduled, write_as }
import ./terms { Term }

pub fn add_routes(edit router: http.Router<Text>) {
  router.read("GET /extra-runs", list)
  router.write("PUT /extra-runs/:code/:term", schedule)
}

data ExtraRuns is Json { extra_runs: List<Run> }

fn list(_: Anyone, request: Request) -> ExtraRuns {
  database.read(request, state => ExtraRuns {
    extra_runs: state.extra_runs.all().keys().map(key => run_of(key)),
  })
}

fn past_term() -> error.Error { error.conflict("that term is over", code: "past_term") }

fn schedule(by: Coordinator, request: Request, code: Code, term: Term) -> Response {
  write_as(by, request, (state, _) => {
    school = state.school()
    if term < school.term { fail past_term() }
    if school.edition_in(term)?.courses.get(code) is none {
      fail error.not_found("the edition in force then has no such course")
    }

    if school.edition_runs(code, term) {
      fail error.conflict("the edition in force runs that course then", code: "already_runs")
    }

    key = key_of(Run { course: code, term })
    if state.extra_runs.has(key) { return http.empty(204) }
    if school.room_for_runs() == 0 {
      fail error.conflict("there are too many extra runs that aren't past", code: "too_many_runs")
    }

    state.extra_runs.insert(key, Scheduled {})
    http.empty(204)
  })
}
