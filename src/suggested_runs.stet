// Chooses extra runs for apprentices who have no plan. The trial that chooses last runs proposes
// them. But its plans aren't saved, so each run is then judged by the plans that would be shown.
import ./allowance
import ./candidate { Candidate }
import ./catalog { Code }
import ./effort { Budget }
import ./last_runs
import ./plan { Plan }
import ./planner
import ./problem { TrialRuns }
import ./school { Run, School }

// `plans` has one for each apprentice who would be shown it once all of `runs` are scheduled.
pub data Suggestion { runs: List<Run>, plans: List<Plan?> }

pub spec fn is_shown(school: School, each: Candidate, plan: Plan) -> Bool {
  if planner.shown(school, each.who, each.earlier) returns seen {
    seen is :planned(found) and identical(found, plan)
  }
}

pub spec fn Suggestion.holds(self, school: School, stranded: [Candidate]) -> Bool {
  @plans.size == stranded.size and every at, each in @plans {
    if each is some(plan) { is_shown(school.with_runs(@runs), stranded[at], plan) }
  }
}

// There's room for these runs, and each is of a course that's retired and has no run in its term.
pub spec fn are_allowed(school: School, runs: [Run]) -> Bool {
  runs.size <= school.room_for_runs()
    and every run in runs { school.is_dormant(run.course, run.term) }
}

pub fn suggest(school: School, stranded: [Candidate], edit budget: Budget) -> Suggestion {
  claim result.holds(school, stranded) and are_allowed(school, result.runs)

  var shortlist = budget.share(allowance.trial_of_runs(budget.left()), stranded.size, share => {
    shortlist_by_trial(school, stranded, edit share)
  })

  var suggestion = shortlist.drop_needless_runs(school, stranded, edit budget)
  if suggestion.runs.is_empty() { return suggestion }

  with_runs = school.with_runs(suggestion.runs)
  budget.share(budget.left(), stranded.size, share => {
    for at, each in stranded {
      if suggestion.plans[at] is none
          and planner.shown_or_missed(with_runs, each.who, each.earlier, edit share)
            is :planned(found) {
        suggestion.plans[at] = found
      }
    }
  })

  suggestion
}

// The runs so far, by term and then code, and the ones that each apprentice is expected to take.
data Shortlist { runs: List<Run>, taken: List<List<Run>> }

fn shortlist_by_trial(school: School, stranded: [Candidate], edit budget: Budget) -> Shortlist {
  claim are_allowed(school, result.runs)

  var retired = Set<Code>()
  for edition in school.editions {
    for code, course in edition.courses {
      if course.retired { retired.add(code) }
    }
  }

  // An exception is how the coordinator says that no course is to be run for someone's sake.
  needy = List.filled_by<Size>(stranded.size, at => at).filter(at => not stranded[at].has_exception)
  open = TrialRuns { from: school.term, open: retired }
  trial = last_runs.pin_runs(school, open, needy.map(at => stranded[at].who), edit budget)
  var taken = List.filled(stranded.size, List<Run>())
  for position, at in needy {
    invariant every runs in taken {
      every run in runs { school.is_dormant(run.course, run.term) }
    }

    if trial.plans[position] is some(tried) { taken[at] = new_runs_in(school, tried) }
  }

  Shortlist { runs: best_within(school.room_for_runs(), taken), taken }
}

fn new_runs_in(school: School, plan: Plan) -> List<Run> {
  claim every run in result { school.is_dormant(run.course, run.term) }

  runs = plan.terms.map((course, term) => Run { course, term })
  in_order(runs.filter(run => school.is_dormant(run.course, run.term)))
}

fn in_order(runs: [Run]) -> List<Run> { runs.sorted_by(run => (run.term, run.course[..])) }

// Someone is served only by all of the runs that they take. If there isn't room for everyone's, it
// goes first to those who take the fewest runs a head.
fn best_within(room: Size, taken: [List<Run>]) -> List<Run> {
  claim result.size <= room
  claim every run in result {
    any runs in taken { runs.has(run) }
  }

  var heads = Map<List<Run>, Int>(), chosen = Set<Run>()
  for runs in taken {
    invariant every counted, _ in heads { taken.has(counted) }

    heads.increment(runs)
  }

  for runs in heads.keys().sorted_by(runs => F64(runs.size) / F64(heads[runs])) {
    invariant chosen.size <= room
    invariant every run in chosen {
      any some_runs in taken { some_runs.has(run) }
    }

    more = chosen.union(Set.of(runs))
    if more.size <= room { chosen = more }
  }

  in_order(chosen.keys())
}

// Returns the runs that are left, with the plan of someone who needs each. Dropping a run can
// change anyone's plan, so that takes a round in which none is dropped.
fn Shortlist.drop_needless_runs(
  edit self,
  school: School,
  stranded: [Candidate],
  edit budget: Budget,
) -> Suggestion {
  claim result.holds(school, stranded)
  claim if are_allowed(school, old @runs) { are_allowed(school, result.runs) }

  loop {
    var plans: List<Plan?> = List.filled(stranded.size, none)
    runs = copy @runs
    for run in reverse runs {
      match @someone_who_needs(run, school, stranded, edit budget) {
        some((at, found)) => plans[at] = found
        none => @runs.retain(other => other != run)
      }
    }

    if @runs == runs { return Suggestion { runs, plans } }
  }
}

// Finds someone whose plan would have this run, and who would have none with just the others. Those
// who turn out to manage without it are expected to do so from then on.
fn Shortlist.someone_who_needs(
  edit self,
  run: Run,
  school: School,
  stranded: [Candidate],
  edit budget: Budget,
) -> (Size, Plan)? {
  claim identical(@runs, old @runs)
  claim if result is some((at, found)) {
    at < stranded.size and is_shown(school.with_runs(@runs), stranded[at], found)
  }

  with_run = school.with_runs(@runs)
  without = with_run.without_run(run)
  for at, each in stranded {
    if not @taken[at].has(run) { continue }
    if (try planner.shown_if_affordable(without, each.who, each.earlier, edit budget))
        is :planned(other) {
      @taken[at] = new_runs_in(school, other)
      continue
    }

    outcome = try planner.shown_if_affordable(with_run, each.who, each.earlier, edit budget)
    if outcome is :planned(found) and found.terms.get(run.course) == run.term { return (at, found) }
  }

  none
}
