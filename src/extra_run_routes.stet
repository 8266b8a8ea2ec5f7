// The routes for extra runs, each of which offers a course in one more term.
import error
import json { Json }
import server/http { Anyone, Request, Response }
import server/verbs { Verbs }
import ./allowance
import ./cancellation
import ./candidate { Candidate }
import ./catalog { Code }
import ./effort { Budget }
import ./plan { Plan }
import ./roles { Coordinator }
import ./scheduling
import ./school { Run, School }
import ./state { database, GivenPlans, key_of, run_of, Scheduled, State, write_as }
import ./terms { Term }
import ./turns { in_turn }

pub fn add_routes(edit router: http.Router<Text>) {
  router.read("GET /extra-runs", list)
  router.with(turns.limits, group => {
    group.write("PUT /extra-runs/:code/:term", schedule)
    group.write("DELETE /extra-runs/:code/:term", cancel)
  })
}

data ExtraRuns is Json { extra_runs: List<Run> }

fn list(_: Anyone, request: Request) -> ExtraRuns {
  database.read(request, state => ExtraRuns {
    extra_runs: state.extra_runs.all().keys().map(key => run_of(key)),
  })
}

fn past_term() -> error.Error { error.conflict("that term is over", code: "past_term") }

// As for a cancellation, everyone is tried before the change, and then just those whose records
// have changed. But this can't refuse, so it takes whatever effort that needs.
fn schedule(by: Coordinator, request: Request, code: Code, term: Term) -> Response {
  run = Run { course: code, term }
  turns.in_turn_to_schedule(by.caller, () => {
    var tried = Frozen.of(Tried {})
    for _ in 0..3 {
      tried = database.read(request, state => try_the_rest(tried, state, run))
    }

    write_as(by, request, (state, _) => {
      if not is_new_run(state, run) { return http.empty(204) }
      for id, plans in try_the_rest(tried, state, run).to_keep {
        state.plans.put(id, GivenPlans { plans })
      }

      state.extra_runs.insert(key_of(run), Scheduled {})
      http.empty(204)
    })
  })
}

// It's false for a run that's already scheduled, and fails for one that can't be.
fn is_new_run(state: State, run: Run) -> Bool {
  school = state.school()
  if run.term < school.term { fail past_term() }
  if school.edition_in(run.term)?.courses.get(run.course) is none {
    fail error.not_found("the edition in force then has no such course")
  }

  if school.edition_runs(run.course, run.term) {
    fail error.conflict("the edition in force runs that course then", code: "already_runs")
  }

  if state.extra_runs.has(key_of(run)) { return false }
  if school.room_for_runs() == 0 {
    fail error.conflict("there are too many extra runs that aren't past", code: "too_many_runs")
  }

  true
}

// The apprentices who were tried with a new run, as of one revision, and the plans to keep for
// those who would otherwise lose theirs.
data Tried {
  revision: Int? = none,
  school: School? = none,
  candidates: Map<Text, Candidate> = Map(),
  to_keep: Map<Text, List<Frozen<Plan>>> = Map(),
}

// What to keep for these apprentices in this school.
fn Tried.to_keep_for(
  self,
  school: School,
  run: Run,
  candidates: [Candidate],
) -> Map<Text, List<Frozen<Plan>>> {
  (with_run, is_same_school) = (school.with_runs([run]), @school == school)
  var to_keep = Map<Text, List<Frozen<Plan>>>(), budget = Budget(allowance.scheduling_yardstick)
  for each in candidates {
    plans = if is_same_school and @candidates.get(each.id) == each {
      copy @to_keep.get(each.id)
    } else {
      scheduling.plans_to_keep(run, school, with_run, each, edit budget)
    }

    to_keep[each.id] = plans else continue
  }

  to_keep
}

fn try_the_rest(so_far: Frozen<Tried>, state: State, run: Run) -> Frozen<Tried> {
  // Refusals are left to the change, so that a repeat of a request gets its first response.
  if so_far.revision == state.revision or not (is_new_run(state, run) catch _ { false }) {
    return so_far
  }

  (school, candidates) = (state.school(), state.candidates(none))
  to_keep = so_far.to_keep_for(school, run, candidates)
  by_id = Map.of(candidates, each => (each.id, each))
  Frozen.of(Tried { revision: state.revision, school, candidates: by_id, to_keep })
}

// Trying everyone can take as long as a check, so it's done before the change, and records may
// change meanwhile. Each later round, and then the change itself, tries just those that have.
fn cancel(by: Coordinator, request: Request, code: Code, term: Term) -> Response {
  run = Run { course: code, term }
  in_turn(by.caller, () => {
    var cleared: Frozen<Cleared>? =
      Frozen.of(Cleared { budget: Budget(allowance.cancelling_before_change) })
    for _ in 0..3 {
      so_far = cleared else break
      cleared = database.read(request, state => catch_up(so_far, state, run))
    }

    // Refusals are left to the change, so that a repeat of a request gets its first response.
    write_as(by, request, (state, _) => {
      if refusal_to_cancel(state, run) is some(refusal) { fail refusal }
      so_far = cleared else fail run_needed()
      if so_far.revision != state.revision {
        var budget = Budget(allowance.cancelling_in_change)
        if not so_far.extends_to(state.school(), run, state.candidates(none), edit budget) {
          fail run_needed()
        }
      }

      state.extra_runs.remove(key_of(run))
      http.empty(204)
    })
  })
}

fn refusal_to_cancel(state: State, run: Run) -> error.Error? {
  if not state.extra_runs.has(key_of(run)) { return error.not_found() }
  if state.term is some(now) and run.term >= now { none } else { past_term() }
}

fn run_needed() -> error.Error {
  error.conflict(
    "without that run, no plan was found for some current apprentices who may have one now",
    code: "run_needed",
  )
}

// The apprentices who would lose no plan with the run, as of one revision, and the effort left.
data Cleared {
  revision: Int? = none,
  school: School? = none,
  candidates: Map<Text, Candidate> = Map(),
  budget: Budget,
}

// Whether the rest of these apprentices would lose no plan either.
fn Cleared.extends_to(
  self,
  school: School,
  run: Run,
  candidates: [Candidate],
  edit budget: Budget,
) -> Bool {
  if @school != school {
    return cancellation.is_harmless(school, run, candidates, edit budget)
  }

  changed = candidates.filter(each => @candidates.get(each.id) != each)
  cancellation.is_harmless(school, run, changed, edit budget)
}

// Returns none if the run is needed.
fn catch_up(so_far: Frozen<Cleared>, state: State, run: Run) -> Frozen<Cleared>? {
  if so_far.revision == state.revision or refusal_to_cancel(state, run) is not none {
    return so_far
  }

  (school, candidates) = (state.school(), state.candidates(none))
  var budget = so_far.budget
  if not so_far.extends_to(school, run, candidates, edit budget) { return none }
  by_id = Map.of(candidates, each => (each.id, each))
  Frozen.of(Cleared { revision: state.revision, school, candidates: by_id, budget })
}
