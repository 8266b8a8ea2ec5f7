// The routes for extra runs, each of which offers a course in one more term.
import error
import json { Json }
import server/http { Anyone, Request, Response }
import server/verbs { Verbs }
import ./catalog { Code }
import ./rehearsal
import ./roles { Coordinator }
import ./school { Run }
import ./state { database, GivenPlans, key_of, run_of, Scheduled, State, write_as }
import ./terms { Term }
import ./turns

pub fn add_routes(edit router: http.Router<Text>) {
  router.read("GET /extra-runs", list)
  router.with(turns.limits, group => {
    group.write("PUT /extra-runs/:code/:term", schedule)
    group.write("DELETE /extra-runs/:code/:term", cancel)
  })
}

data ExtraRuns is Json { extra_runs: List<Run> }

fn list(_: Anyone, request: Request) -> ExtraRuns {
  database.read(request, state => ExtraRuns {
    extra_runs: state.extra_runs.all().keys().map(key => run_of(key)),
  })
}

fn schedule(by: Coordinator, request: Request, code: Code, term: Term) -> Response {
  run = Run { course: code, term }
  turns.in_turn_to_schedule(by.caller, () => {
    rehearsed = rehearsal.before_change(request, :schedule, run, state => {
      refusal_to_schedule(state, run) is none and not state.is_scheduled(run)
    })

    write_as(by, request, (state, _) => {
      if refusal_to_schedule(state, run) is some(refusal) { fail refusal }
      if state.is_scheduled(run) { return http.empty(204) }
      for id, plans in rehearsed.finish(state).to_keep { state.plans.put(id, GivenPlans { plans }) }
      state.extra_runs.insert(key_of(run), Scheduled {})
      http.empty(204)
    })
  })
}

fn cancel(by: Coordinator, request: Request, code: Code, term: Term) -> Response {
  run = Run { course: code, term }
  turns.in_turn(by.caller, () => {
    rehearsed = rehearsal.before_change(request, :cancel, run, state => {
      refusal_to_cancel(state, run) is none
    })

    write_as(by, request, (state, _) => {
      if refusal_to_cancel(state, run) is some(refusal) { fail refusal }
      if rehearsed.finish(state).has_given_up { fail run_needed() }
      state.extra_runs.remove(key_of(run))
      http.empty(204)
    })
  })
}

fn refusal_to_schedule(state: State, run: Run) -> error.Error? {
  school = state.school() catch no_term { return no_term }
  if run.term < school.term { return past_term() }
  if school.edition_in(run.term)?.courses.get(run.course) is none {
    return error.not_found("the edition in force then has no such course")
  }

  if school.edition_runs(run.course, run.term) {
    return error.conflict("the edition in force runs that course then", code: "already_runs")
  }

  if not state.is_scheduled(run) and school.room_for_runs() == 0 {
    return error.conflict("there are too many extra runs that aren't past", code: "too_many_runs")
  }

  none
}

fn refusal_to_cancel(state: State, run: Run) -> error.Error? {
  if not state.is_scheduled(run) { return error.not_found() }
  if state.term is some(now) and run.term >= now { none } else { past_term() }
}

fn past_term() -> error.Error { error.conflict("that term is over", code: "past_term") }

fn run_needed() -> error.Error {
  error.conflict(
    "without that run, no plan was found for some current apprentices who may have one now",
    code: "run_needed",
  )
}
