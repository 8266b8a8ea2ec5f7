// Looks for a plan, by choosing courses for one requirement after another and backing out of
// choices that don't fit. It only proposes: `Plan.is_valid` decides.
import random
import ./allowance
import ./catalog
import ./effort { Effort }
import ./pass_search
import ./plan { Plan, Use }
import ./problem { Choice, Problem }
import ./timetable { Task }
import ./terms { Term }

const max_courses_in_plan = 200

// Returns none if it found no plan, which doesn't show that there isn't one.
//
// Where trying every way in order runs out of effort, it retries at random. That has a reserve of
// its own, which isn't taken from `effort`.
pub fn find(problem: Problem, edit effort: Effort) -> Plan? {
  in_reserve = allowance.retry(effort.left)
  with_passes_alone(problem, edit effort, in_reserve)
    else with_courses(problem, edit effort, in_reserve)
}

// With no course to add, a wasteful use of the passes shows much sooner.
fn with_passes_alone(problem: Problem, edit effort: Effort, in_reserve: Int) -> Plan? {
  var search = Search(problem, List.filled(problem.courses.size, false), Order(problem))
  (is_found, has_tried_all) = effort.lend(allowance.passes_alone(effort.left), share => {
    (search.run(problem, share.left, edit share), not share.is_spent())
  })

  if is_found { return search.plan(problem) }
  if has_tried_all { return none }
  var reserve = Effort(in_reserve)
  Plan { uses: named(problem, try pass_search.share_out(problem, edit reserve)) }
}

fn with_courses(problem: Problem, edit effort: Effort, in_reserve: Int) -> Plan? {
  var search = Search(problem, List.filled(problem.courses.size, true), Order(problem))
  if search.run(problem, effort.left, edit effort) { return trimmed(search, problem, edit effort) }

  // An early choice can rule out a much later one, and backing out tries every mix of the choices
  // between them first. So a search that stalls starts again, with what it was stuck on first.
  patience = allowance.restart_patience(in_reserve)
  var reserve = Effort(in_reserve), rng = random.new(0)
  var has_stalled = effort.left < patience  // With so little left, courses that fit seem not to.
  while has_stalled and not reserve.is_spent() {
    search.order.start_with(try search.progress.stuck_on, edit rng)
    reserve.spend(10 * problem.courses.size)
    if search.run(problem, patience, edit reserve) { return trimmed(search, problem, edit reserve) }
    has_stalled = search.progress.has_stalled(reserve)
  }

  none
}

// An early choice may turn out to be needless, as when a prerequisite also counts as an elective.
fn trimmed(take best: Search, problem: Problem, edit effort: Effort) -> Plan {
  for course in copy best.taken {
    task = best.task_of[course] else continue
    if best.tasks.any(other => other.follows.has(task)) { continue }
    var others = best.task_of.map(each => each is not none)
    others[course] = false
    var search = Search(problem, others, best.order)
    steps = allowance.dropping_a_course(effort.left)
    if effort.lend(steps, share => search.run(problem, share.left, edit share)) { best = search }
  }

  best.plan(problem)
}

// Ranks, of which the lowest is tried first. `listed` goes by what a course counts as, and `lots`
// by the course itself.
type Order { goals: List<Int>, listed: List<Int>, lots: List<Int>, lowest: Int = 0 }

fn Order.new(problem: Problem) -> Order {
  level = List.filled(problem.courses.size, 0)
  Order { goals: List.filled(problem.goals.size, 0), listed: level, lots: level }
}

// Puts this use first, and draws new lots.
fn Order.start_with(edit self, use: (Size, Choice), edit rng: random.Rng) {
  @lowest -= 1
  @goals[use.0] = @lowest
  @listed[use.1.counts_as] = @lowest
  for edit lot in @lots { lot = rng.below(1_000) }
}

// How far a search has got. It stalls once it has spent `patience` steps without getting further.
type Progress {
  patience: Int = 0,
  stalls_at: Int = 0,  // the effort that will be left then
  depth: Int = -1,
  stuck_on: (Size, Choice)? = none,  // the first use that was tried at that depth
}

fn Progress.note(edit self, depth: Int, use: (Size, Choice), effort: Effort) {
  if depth <= @depth { return }
  @depth = depth
  @stuck_on = use
  @stalls_at = max(effort.left - @patience, 0)
}

fn Progress.has_stalled(self, effort: Effort) -> Bool { effort.left <= @stalls_at }

// The choices so far. A method that returns false leaves them as it found them.
type Search {
  is_allowed: List<Bool>,  // for each course, whether it may be planned
  order: Order,
  progress: Progress = Progress {},

  // The planned courses. `placed` has their terms, except for those that were only just added.
  taken: List<Size> = [],
  tasks: List<Task> = [],
  placed: List<Int> = [],
  task_of: List<Size?>,
  unmet: List<Need> = [],

  uses: List<(Size, Choice)> = [],  // each with the position of its goal
  is_spent: List<Bool>,
  is_counted: List<Bool>,
  earnable: Int = 0,  // the most credits that planned courses could still earn
}

// A prerequisite of a task, which nothing has been chosen for yet.
data Need { task: Size, course: Size }

// What's left to do: earn `missing` credits for `goal` from `choices`, and then meet the later
// goals.
data Agenda { problem: read Problem, goal: Size, missing: Int, choices: [Choice], later: [Size] }

fn Search.new(problem: Problem, take is_allowed: List<Bool>, take order: Order) -> Search {
  count = problem.courses.size
  Search {
    is_allowed,
    order,
    task_of: List.filled(count, none),
    is_spent: List.filled(count, false),
    is_counted: List.filled(count, false),
  }
}

// Makes one attempt, and returns whether it met every goal.
fn Search.run(edit self, problem: Problem, patience: Int, edit effort: Effort) -> Bool {
  effort.spend(100 + problem.courses.size)
  @earnable = most_earnable(problem, @is_allowed, edit effort)
  @progress = Progress { patience }

  // The goals with the least to spare get first pick of the courses.
  spare = problem.goals.map(goal => @reach(problem, goal.choices, edit effort) - goal.credits)
  goals = List.filled_by<Size>(spare.size, goal => goal)
  @meet(problem, goals.sorted_by(goal => (@order.goals[goal], spare[goal])), edit effort)
}

fn Search.meet(edit self, problem: Problem, goals: [Size], edit effort: Effort) -> Bool {
  goal = goals.first() else return true

  // Of courses that cost the same, it spends those that other goals have the least use for.
  choices = problem.goals[goal].choices.sorted_by(choice => {
    (is_unpassed, is_unplanned, cost) = @cost(problem, choice.course)
    rank = (@order.listed[choice.counts_as], @order.lots[choice.course])
    (is_unpassed, is_unplanned, rank, cost, problem.courses[choice.course].demand)
  })

  effort.spend(10 * choices.size)
  missing = problem.goals[goal].credits

  // allow(may-not-terminate): Each level settles a goal, a choice or a prerequisite, and a program
  // and a plan are both limited in size.
  @earn(Agenda { problem, goal, missing, choices, later: goals[1..] }, edit effort)
}

fn Search.earn(edit self, agenda: Agenda, edit effort: Effort) -> Bool {
  Agenda { problem, goal, missing, choices, later } = agenda
  if missing <= 0 { return @meet(problem, later, edit effort) }
  if not @may_cover(agenda, edit effort) { return false }

  for at, choice in choices {
    if not @is_open(problem, choice) { continue }
    if @progress.has_stalled(effort) or @reach(problem, choices[at..], edit effort) < missing {
      return false
    }

    @progress.note(@uses.size, (goal, choice), effort)
    @mark(problem, choice, true)
    @uses.push((goal, choice))
    rest = Agenda { ..agenda, missing: missing - choice.credits, choices: choices[at + 1..] }
    is_found = if @is_held(problem, choice.course) {
      @earn(rest, edit effort)
    } else {
      @add_course(choice.course, rest, edit effort)
    }

    if is_found { return true }
    _ = @uses.pop()
    @mark(problem, choice, false)
  }

  false
}

fn Search.add_course(edit self, course: Size, agenda: Agenda, edit effort: Effort) -> Bool {
  if @tasks.size == max_courses_in_plan { return false }
  (task, unmet_before) = (@tasks.size, @unmet.size)
  @task_of[course] = task
  @taken.push(course)
  for offer in agenda.problem.courses[course].offers {
    effort.spend(20 + offer.needs.size)
    @tasks.push(Task { credits: offer.credits, terms: offer.terms })
    for needed in offer.needs { @unmet.push(Need { task, course: needed }) }
    if @prepare(agenda, edit effort) { return true }
    @unmet.truncate(unmet_before)
    _ = @tasks.pop()
  }

  _ = @taken.pop()
  @task_of[course] = none
  false
}

// Chooses a course for each unmet prerequisite, places them all, and goes on with the agenda.
fn Search.prepare(edit self, agenda: Agenda, edit effort: Effort) -> Bool {
  problem = agenda.problem
  need = @unmet.pop() else return @place(agenda, edit effort)
  candidates = problem.courses[need.course].stand_ins
    .filter(course => @is_available(problem, course))
    .sorted_by(course => @cost(problem, course))
  effort.spend(20 * problem.courses[need.course].stand_ins.size)

  // Trying each of several is only worth it while the courses so far could still fit.
  is_hopeful = candidates.size == 1 or timetable.may_fit(@tasks, problem.room, edit effort)
  for course in candidates {
    if not is_hopeful or @progress.has_stalled(effort) { break }
    terms = @tasks[need.task].terms
    if problem.courses[course].passed_in is some(passed) {
      @tasks[need.task].terms &= problem.terms_after(passed)
      if @prepare(agenda, edit effort) { return true }

      // If the pass ruled out no term, then no other course would do better.
      if replace(edit @tasks[need.task].terms, terms) == terms { break }
    } else {
      @tasks[need.task].follows.push(@task_of[course] else @tasks.size)
      is_found = if @is_held(problem, course) {
        @prepare(agenda, edit effort)
      } else {
        @add_course(course, agenda, edit effort)
      }

      if is_found { return true }
      _ = @tasks[need.task].follows.pop()
    }
  }

  @unmet.push(need)
  false
}

fn Search.place(edit self, agenda: Agenda, edit effort: Effort) -> Bool {
  room = agenda.problem.room
  steps = min(allowance.fitting_courses(effort.left), @progress.patience)
  placed =
    effort.lend(steps, share => timetable.fit(@tasks, room, @placed, edit share)) else return false
  before = replace(edit @placed, placed)
  if @earn(agenda, edit effort) { return true }
  @placed = before
  false
}

// A quick test that enough credits are left for each later goal, and for the goals together, since
// they share the passes and the room.
fn Search.may_cover(self, agenda: Agenda, edit effort: Effort) -> Bool {
  problem = agenda.problem
  var pooled = [false; catalog.max_listed], spare = @earnable - agenda.missing
  spare += @pool_passes(edit pooled, problem, agenda.choices, edit effort)
  if spare < 0 { return false }
  for later in agenda.later {
    goal = problem.goals[later]
    spare += @pool_passes(edit pooled, problem, goal.choices, edit effort) - goal.credits
    if spare < 0 or @reach(problem, goal.choices, edit effort) < goal.credits { return false }
  }

  true
}

// The credits that unspent passes could earn by these choices, for listed courses that aren't in
// `pooled` yet. It adds those there.
fn Search.pool_passes(
  self,
  edit pooled: [Bool],
  problem: Problem,
  choices: [Choice],
  edit effort: Effort,
) -> Int {
  effort.spend(5 + choices.size)
  var total = 0
  for choice in choices {
    is_passed = problem.courses[choice.course].passed_in is not none
    if not is_passed or pooled[choice.counts_as] or not @is_open(problem, choice) { continue }
    pooled[choice.counts_as] = true
    total += choice.credits
  }

  total
}

// The most credits that these choices could still earn.
fn Search.reach(self, problem: Problem, choices: [Choice], edit effort: Effort) -> Int {
  effort.spend(5 + choices.size)
  var is_filled = [false; catalog.max_listed], total = 0
  for choice in choices {
    if is_filled[choice.counts_as] or not @is_open(problem, choice) { continue }
    is_filled[choice.counts_as] = true
    total += choice.credits
  }

  total
}

// The most credits that planned courses could earn. Each is spent once, and they have to fit in the
// room that's left, though one may earn more credits than it takes.
fn most_earnable(problem: Problem, is_allowed: [Bool], edit effort: Effort) -> Int {
  room = problem.room.sum()
  var by_course = List.filled(problem.courses.size, 0), by_room = 0
  for goal in problem.goals {
    for choice in goal.choices {
      if not is_allowed[choice.course] { continue }
      for offer in problem.courses[choice.course].offers {
        effort.spend(5)
        by_course[choice.course] = max(by_course[choice.course], choice.credits)
        by_room = max(by_room, room * choice.credits / offer.credits)
      }
    }
  }

  min(by_course.sum(), by_room)
}

fn Search.mark(edit self, problem: Problem, choice: Choice, is_used: Bool) {
  if problem.courses[choice.course].passed_in is none {
    @earnable += if is_used { -choice.credits } else { choice.credits }
  }

  @is_spent[choice.course] = is_used
  @is_counted[choice.counts_as] = is_used
}

fn Search.is_open(self, problem: Problem, choice: Choice) -> Bool {
  not @is_spent[choice.course]
    and not @is_counted[choice.counts_as]
    and @is_available(problem, choice.course)
}

fn Search.is_available(self, problem: Problem, course: Size) -> Bool {
  node = problem.courses[course]
  node.passed_in is not none or (@is_allowed[course] and node.cost is not none)
}

fn Search.is_held(self, problem: Problem, course: Size) -> Bool {
  problem.courses[course].passed_in is not none or @task_of[course] is not none
}

// Passed courses come first, then planned ones, and then the others from the cheapest.
fn Search.cost(self, problem: Problem, course: Size) -> (Bool, Bool, Int) {
  node = problem.courses[course]
  (node.passed_in is none, @task_of[course] is none, node.cost else Int.max_value())
}

fn Search.plan(self, problem: Problem) -> Plan {
  var found = Plan { uses: named(problem, @uses) }
  for task, course in @taken {
    found.terms[problem.courses[course].code] = Term(Int(problem.start) + @placed[task])
  }

  found
}

fn named(problem: Problem, uses: [(Size, Choice)]) -> List<Use> {
  uses.map(((requirement, choice)) => {
    (course, counts_as) = (problem.courses[choice.course], problem.courses[choice.counts_as])
    Use { course: course.code, counts_as: counts_as.code, requirement }
  })
}
