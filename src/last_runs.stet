// Chooses which retired courses get one last run, and when. Each apprentice is first planned as if
// those courses ran in every term, and then the courses are pinned to a term one at a time.
import ./apprentice { Apprentice }
import ./catalog { Code }
import ./effort { Budget }
import ./plan { Plan }
import ./problem { Problem, TrialRuns }
import ./school { School }
import ./search
import ./terms { Term }

// `plans` has one for each apprentice whom the runs help. They haven't been verified.
pub data Trial { runs: TrialRuns, plans: List<Plan?> }

// `needy` are the apprentices for whom no plan was found. The school's newest edition is the draft.
pub fn choose(school: School, needy: [Apprentice], edit budget: Budget) -> Trial {
  claim school.editions.last() is some(newest)
    and every code, term in result.runs.pinned { newest.may_add_run(code, term, school.term) }

  draft = school.editions.last() else panic("there is a draft")
  from = max(school.term, terms.term_of(draft.year, 1))
  runs = TrialRuns { from, open: Set.of(draft.retired_without_run(from)) }
  pin_runs(school, runs, needy, edit budget)
}

// Gives each of the open courses one run, or none, in a term in which it's retired.
pub fn pin_runs(
  school: School,
  runs: TrialRuns,
  needy: [Apprentice],
  edit budget: Budget,
) -> Trial {
  claim result.runs.narrows(runs)

  demand = Demand { school, needy }
  start = Trial { runs, plans: needy.map(who => demand.search(who, runs, edit budget)) }

  // If a course's term leaves someone out, that may be due to the terms that were pinned before it.
  // So while there's effort to spare, another round pins that course first.
  var best: Trial? = none, urgent = List<Code>()
  loop {
    var trial = copy start
    clashes = trial.pin_all(demand, urgent, edit budget)
    if best is not some(other) or trial.served() > other.served() { best = trial }
    clash = clashes.first_where(code => not urgent.has(code)) else break
    if budget.is_rationed() { break }
    urgent.insert(0, clash)
  }

  // A course that loses its run is free to have one in another term, for someone who was left out.
  // Each round serves at least one more of them.
  var chosen = best else panic("there was a round")
  loop {
    invariant chosen.runs.narrows(start.runs)

    chosen.drop_needless_runs(demand, edit budget)
    if not chosen.serve_left_out(demand, start, edit budget) { return chosen }
  }
}

data Demand { school: read School, needy: [Apprentice] }

fn Demand.search(self, who: Apprentice, runs: TrialRuns, edit budget: Budget) -> Plan? {
  var posed: Problem? = none
  found = budget.lend(share => {
    posed = problem.pose(@school, who, runs, edit share)
    search.find(try posed, edit share)
  })

  if found is none and edit posed is some(loose) and loose.loosen() {
    return budget.lend(share => search.find(loose, edit share))
  }

  found
}

fn Trial.served(self) -> Size { @plans.count(each => each is not none) }

// The apprentices whose plans have a trial run of this course, and the term that each has it in.
// Those who take a run that it already has aren't among them.
fn Trial.users_of(self, school: School, code: Code, edit budget: Budget) -> List<(Size, Term)> {
  var users = List<(Size, Term)>()
  for at, each in @plans {
    if each?.terms.get(code) is some(term) and school.is_dormant(code, term) {
      users.push((at, term))
    }
  }

  budget.spend(10 * @plans.size + 200 * users.size)
  users
}

// The open courses that some plan has a trial run of, from the most wanted.
fn Trial.wanted(self, school: School, edit budget: Budget) -> List<Code> {
  var counts = Map<Code, Int>()
  for each in @plans {
    for code, term in (each else continue).terms {
      budget.spend(10)
      if @runs.open.has(code) and school.is_dormant(code, term) { counts.increment(code) }
    }
  }

  counts.keys().sorted_by(code => -counts[code])
}

// Leaves no course open. Returns the courses whose terms left someone out.
fn Trial.pin_all(edit self, demand: Demand, urgent: [Code], edit budget: Budget) -> List<Code> {
  claim @runs.narrows(old @runs)

  var clashes = List<Code>(), queue = copy urgent
  loop {
    for code in queue {
      served = @served()
      @pin(demand, code, edit budget)
      if @served() < served { clashes.push(code) }
    }

    // A plan that had to change may want a course that no plan wanted before.
    queue = @wanted(demand.school, edit budget)
    if queue.is_empty() { break }
  }

  @runs.open.clear()
  clashes
}

// Gives a course the term that leaves out the fewest of those who want it.
fn Trial.pin(edit self, demand: Demand, code: Code, edit budget: Budget) {
  claim @runs.narrows(old @runs)

  users = @users_of(demand.school, code, edit budget)
  if users.is_empty() or not @runs.open.swap_remove(code) { return }

  var best: (Term, Replans)? = none
  for term in terms_to_try(demand, code, users, @runs.from) {
    invariant @runs.narrows(old @runs)
    invariant if best is some((chosen, _)) { chosen >= @runs.from }

    @runs.pinned[code] = term
    moved = users.filter(user => user.1 != term).map(user => user.0)
    tolerance = if best is some((_, other)) { other.left_out - 1 } else { moved.size }
    if replan(demand, moved, @runs, tolerance, edit budget) is some(replans) {
      best = (term, replans)
    }

    if best?.1.left_out == 0 or budget.is_spent() { break }
  }

  (term, replans) = best else panic("the first term that's tried tolerates any loss")
  @runs.pinned[code] = term
  @adopt(replans)
}

// Every term that one of the users has left and that the course could be given a run in, from the
// one that most of them have it in.
fn terms_to_try(demand: Demand, code: Code, users: [(Size, Term)], from: Term) -> List<Term> {
  claim every term in result { term >= from }

  var votes = Map<Term, Int>()
  for (at, planned) in users {
    who = demand.needy[at]
    for term in Int(max(from, who.first_term))..=Int(who.last_term) {
      votes.get_or_insert(Term(term), 0) += if Term(term) == planned { 1 } else { 0 }
    }
  }

  votes.keys()
    .filter(term => demand.school.is_dormant(code, term))
    .sorted_by(term => (-votes[term], term))
}

// A run goes if everyone who has it can do without, given the other runs.
fn Trial.drop_needless_runs(edit self, demand: Demand, edit budget: Budget) {
  claim @runs.narrows(old @runs)

  for code in @runs.pinned.keys().reversed() {
    users = @users_of(demand.school, code, edit budget).map(user => user.0)
    var without = copy @runs
    _ = without.pinned.swap_remove(code)
    replans = replan(demand, users, without, 0, edit budget) else continue
    @runs = without
    @adopt(replans)
  }
}

// Adds runs of the courses that have none, for those who have no plan. Returns whether that served
// any of them. A search that failed at the `start` may well succeed with some runs pinned.
fn Trial.serve_left_out(edit self, demand: Demand, start: Trial, edit budget: Budget) -> Bool {
  claim if (old @runs).narrows(start.runs) { @runs.narrows(start.runs) }

  served = @served()
  @runs.open = copy start.runs.open
  @runs.open.retain(code => not @runs.pinned.has(code))
  for at, who in demand.needy {
    if @plans[at] is none and (start.plans[at] is not none or not @runs.pinned.is_empty()) {
      @plans[at] = demand.search(who, @runs, edit budget)
    }
  }

  _ = @pin_all(demand, [], edit budget)
  @served() > served
}

data Replans { plans: List<(Size, Plan?)> = [], left_out: Int = 0 }

// Plans these apprentices again. Returns none once more than `tolerance` of them are left out.
fn replan(
  demand: Demand,
  moved: [Size],
  runs: TrialRuns,
  tolerance: Int,
  edit budget: Budget,
) -> Replans? {
  var replans = Replans {}
  for at in moved {
    found = demand.search(demand.needy[at], runs, edit budget)
    if found is none { replans.left_out += 1 }
    if replans.left_out > tolerance { return none }
    replans.plans.push((at, found))
  }

  replans
}

fn Trial.adopt(edit self, take replans: Replans) {
  for (at, found) in take replans.plans { @plans[at] = found }
}
