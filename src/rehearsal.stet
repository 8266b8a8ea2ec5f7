// Tries the current apprentices with an extra run scheduled or cancelled, before that's saved.
//
// Trying everyone can take as long as a check, and other writers wait for a change. So it's done in
// rounds beforehand, while records may go on changing. Each later round, and then the change
// itself, tries just those whose records have changed, or everyone again if the school has.
import server/http { Request }
import ./allowance
import ./cancellation
import ./candidate { Candidate }
import ./effort { Budget }
import ./plan { Plan }
import ./scheduling
import ./school { Run, School }
import ./state { database, State }

// The first round tries everyone. The second may have to again, if the school changed meanwhile, so
// the third is there to leave the change with little to do. Waiting for a round in which nothing
// changed could take forever in a busy school.
const rounds = 3

pub type Action = schedule | cancel

// Scheduling finds the plans `to_keep`, by id, for those who would otherwise lose theirs.
// Cancelling `has_given_up` once it may cost someone their plan, and no later round undoes that.
pub data Findings { to_keep: Map<Text, List<Frozen<Plan>>> = Map(), has_given_up: Bool = false }

pub type Rehearsal {
  action: Action,
  run: Run,
  budget: Budget = Budget(allowance.cancelling_before_change),  // what cancelling has left

  // What the last round tried, and what came of it.
  revision: Int? = none,
  school: School? = none,
  tried: Map<Text, Candidate> = Map(),
  found: Findings = Findings {},
}

// A round is skipped unless the change `would_go_ahead`. This refuses nothing itself, so that a
// repeat of a request reaches the change, and gets its first response.
pub fn before_change(
  request: Request,
  action: Action,
  run: Run,
  would_go_ahead: fn(State) -> Bool,
) -> Frozen<Rehearsal> {
  var so_far = Frozen.of(Rehearsal { action, run })
  for _ in 0..rounds {
    so_far = database.read(request, state => {
      if so_far.is_settled(state) or not would_go_ahead(state) { return so_far }
      Frozen.of(so_far.catch_up(state, so_far.budget))
    })
  }

  so_far
}

// Call this inside the change, so that it goes by the very records that are saved.
pub fn Rehearsal.finish(self, state: State) -> Findings {
  if @is_settled(state) { return @found }
  @catch_up(state, Budget(allowance.cancelling_in_change)).found
}

fn Rehearsal.is_settled(self, state: State) -> Bool {
  @found.has_given_up or @revision == state.revision
}

fn Rehearsal.catch_up(self, state: State, take budget: Budget) -> Rehearsal {
  var next = @next_round(state.school(), state.candidates(none), budget)
  next.revision = state.revision
  next
}

// Carries over what was found for those who haven't changed, and tries the rest.
fn Rehearsal.next_round(
  self,
  school: School,
  take candidates: List<Candidate>,
  take budget: Budget,
) -> Rehearsal {
  is_same_school = @school == school
  var next = Rehearsal { action: @action, run: @run, school, budget }, untried = List<Candidate>()
  for each in take candidates {
    if is_same_school and @tried.get(each.id) == each {
      if @found.to_keep.get(each.id) is some(plans) { next.found.to_keep[each.id] = plans }
      next.tried.put(copy each.id, each)
    } else {
      untried.push(each)
    }
  }

  next.try_out(school, untried)
  for each in take untried { next.tried.put(copy each.id, each) }
  next
}

// This is all that differs. Scheduling can always keep a plan that would be lost, so it goes on for
// as long as that takes. Cancelling can't, so it gives up then, or when its effort runs out.
fn Rehearsal.try_out(edit self, school: School, candidates: [Candidate]) {
  match @action {
    :schedule => {
      with_run = school.with_runs([@run])
      var yardstick = Budget(allowance.scheduling_yardstick)
      for each in candidates {
        @found.to_keep[each.id] = scheduling.plans_to_keep_for_run(
          @run,
          school,
          with_run,
          each,
          edit yardstick,
        ) else continue
      }
    }
    :cancel => {
      @found.has_given_up = not cancellation.is_harmless(school, @run, candidates, edit @budget)
    }
  }
}
