// Looks for a plan, by choosing courses for one requirement after another and backing out of
// choices that don't fit. It only proposes: `Plan.is_valid` decides.
import ./catalog
import ./effort { Effort }
import ./passes
import ./plan { Plan, Use }
import ./problem { Choice, Problem }
import ./schedule { Task }
import ./terms { Term }

const max_courses_in_plan = 200

// Returns none if it found no plan, which doesn't show that there isn't one.
pub fn find(problem: Problem, edit effort: Effort) -> Plan? {
  // With no course to add, a wasteful use of the passes shows much sooner.
  if effort.lend(effort.left / 2, share => with_passes_alone(problem, edit share)) is some(uses) {
    return Plan { uses: named(problem, uses) }
  }

  var best = try attempt(problem, List.filled(problem.courses.size, true), edit effort)

  // An early choice may turn out to be needless, as when a prerequisite also counts as an elective.
  for course in copy best.taken {
    task = best.task_of[course] else continue
    if best.tasks.any(other => other.follows.has(task)) { continue }
    var others = best.task_of.map(each => each is not none)
    others[course] = false
    best =
      effort.lend(effort.left / 16, share => attempt(problem, others, edit share)) else continue
  }

  best.plan(problem)
}

// Trying every way in order shows soonest that passes are too few, which is the usual case. If that
// runs out of effort, they're shared out at random.
fn with_passes_alone(problem: Problem, edit effort: Effort) -> List<(Size, Choice)>? {
  no_courses = List.filled(problem.courses.size, false)
  (done, has_tried_all) = effort.lend(effort.left / 2, share => {
    (attempt(problem, no_courses, edit share), not share.is_spent())
  })

  if done is some(search) { return search.uses }
  if has_tried_all { none } else { passes.share_out(problem, edit effort) }
}

// The choices so far. A method that returns false leaves them as it found them.
type Search {
  is_allowed: List<Bool>,  // for each course, whether it may be planned

  // The planned courses. `placed` has their terms, except for those that were only just added.
  taken: List<Size> = [],
  tasks: List<Task> = [],
  placed: List<Int> = [],
  task_of: List<Size?>,
  unmet: List<Need> = [],

  uses: List<(Size, Choice)> = [],  // each with the position of its goal
  is_spent: List<Bool>,
  is_counted: List<Bool>,
  earnable: Int,  // the most credits that planned courses could still earn
}

// A prerequisite of a task, which nothing has been chosen for yet.
data Need { task: Size, course: Size }

// What's left to do: earn `missing` credits for `goal` from `choices`, and then meet the later
// goals.
data Agenda { problem: read Problem, goal: Size, missing: Int, choices: [Choice], later: [Size] }

fn attempt(problem: Problem, is_allowed: [Bool], edit effort: Effort) -> Search? {
  count = problem.courses.size
  effort.spend(100 + count)
  var search = Search {
    is_allowed: copy is_allowed,
    task_of: List.filled(count, none),
    is_spent: List.filled(count, false),
    is_counted: List.filled(count, false),
    earnable: most_earnable(problem, is_allowed, edit effort),
  }

  // The goals with the least to spare get first pick of the courses.
  spare = problem.goals.map(goal => search.reach(problem, goal.choices, edit effort) - goal.credits)
  order = List.filled_by<Size>(spare.size, goal => goal).sorted_by(goal => spare[goal])
  if search.meet(problem, order, edit effort) { search } else { none }
}

fn Search.meet(edit self, problem: Problem, goals: [Size], edit effort: Effort) -> Bool {
  goal = goals.first() else return true

  // Of courses that cost the same, it spends those that other goals have the least use for.
  choices = problem.goals[goal].choices.sorted_by(
    choice => (@cost(problem, choice.course), problem.courses[choice.course].demand)
  )
  effort.spend(10 * choices.size)
  missing = problem.goals[goal].credits

  // allow(may-not-terminate): Each level settles a goal, a choice or a prerequisite, and a program
  // and a plan are both limited in size.
  @earn(Agenda { problem, goal, missing, choices, later: goals[1..] }, edit effort)
}

fn Search.earn(edit self, agenda: Agenda, edit effort: Effort) -> Bool {
  Agenda { problem, goal, missing, choices, later } = agenda
  if missing <= 0 { return @meet(problem, later, edit effort) }
  if not @may_cover(agenda, edit effort) { return false }

  for at, choice in choices {
    if not @is_open(problem, choice) { continue }
    if effort.is_spent() or @reach(problem, choices[at..], edit effort) < missing { return false }

    @mark(problem, choice, true)
    @uses.push((goal, choice))
    rest = Agenda { ..agenda, missing: missing - choice.credits, choices: choices[at + 1..] }
    is_found = if @is_held(problem, choice.course) {
      @earn(rest, edit effort)
    } else {
      @add_course(choice.course, rest, edit effort)
    }

    if is_found { return true }
    _ = @uses.pop()
    @mark(problem, choice, false)
  }

  false
}

fn Search.add_course(edit self, course: Size, agenda: Agenda, edit effort: Effort) -> Bool {
  if @tasks.size == max_courses_in_plan { return false }
  (task, unmet_before) = (@tasks.size, @unmet.size)
  @task_of[course] = task
  @taken.push(course)
  for offer in agenda.problem.courses[course].offers {
    effort.spend(20 + offer.needs.size)
    @tasks.push(Task { credits: offer.credits, terms: offer.terms })
    for needed in offer.needs { @unmet.push(Need { task, course: needed }) }
    if @prepare(agenda, edit effort) { return true }
    @unmet.truncate(unmet_before)
    _ = @tasks.pop()
  }

  _ = @taken.pop()
  @task_of[course] = none
  false
}

// Chooses a course for each unmet prerequisite, places them all, and goes on with the agenda.
fn Search.prepare(edit self, agenda: Agenda, edit effort: Effort) -> Bool {
  problem = agenda.problem
  need = @unmet.pop() else return @place(agenda, edit effort)
  candidates = problem.courses[need.course].stand_ins
    .filter(course => @is_available(problem, course))
    .sorted_by(course => @cost(problem, course))
  effort.spend(20 * problem.courses[need.course].stand_ins.size)

  // Trying each of several is only worth it while the courses so far could still fit.
  is_hopeful = candidates.size == 1 or schedule.may_fit(@tasks, problem.room, edit effort)
  for course in candidates {
    if not is_hopeful or effort.is_spent() { break }
    terms = @tasks[need.task].terms
    if problem.courses[course].passed_in is some(passed) {
      @tasks[need.task].terms &= problem.terms_after(passed)
      if @prepare(agenda, edit effort) { return true }

      // If the pass ruled out no term, then no other course would do better.
      if replace(edit @tasks[need.task].terms, terms) == terms { break }
    } else {
      @tasks[need.task].follows.push(@task_of[course] else @tasks.size)
      is_found = if @is_held(problem, course) {
        @prepare(agenda, edit effort)
      } else {
        @add_course(course, agenda, edit effort)
      }

      if is_found { return true }
      _ = @tasks[need.task].follows.pop()
    }
  }

  @unmet.push(need)
  false
}

fn Search.place(edit self, agenda: Agenda, edit effort: Effort) -> Bool {
  room = agenda.problem.room
  placed = effort.lend(effort.left / 4, share => schedule.fit(@tasks, room, @placed, edit share))
    else return false
  before = replace(edit @placed, placed)
  if @earn(agenda, edit effort) { return true }
  @placed = before
  false
}

// A quick test that enough credits are left for each later goal, and for the goals together, since
// they share the passes and the room.
fn Search.may_cover(self, agenda: Agenda, edit effort: Effort) -> Bool {
  problem = agenda.problem
  var pooled = [false; catalog.max_listed], spare = @earnable - agenda.missing
  spare += @pool_passes(edit pooled, problem, agenda.choices, edit effort)
  if spare < 0 { return false }
  for later in agenda.later {
    goal = problem.goals[later]
    spare += @pool_passes(edit pooled, problem, goal.choices, edit effort) - goal.credits
    if spare < 0 or @reach(problem, goal.choices, edit effort) < goal.credits { return false }
  }

  true
}

// The credits that unspent passes could earn by these choices, for listed courses that aren't in
// `pooled` yet. It adds those there.
fn Search.pool_passes(
  self,
  edit pooled: [Bool],
  problem: Problem,
  choices: [Choice],
  edit effort: Effort,
) -> Int {
  effort.spend(5 + choices.size)
  var total = 0
  for choice in choices {
    is_passed = problem.courses[choice.course].passed_in is not none
    if not is_passed or pooled[choice.counts_as] or not @is_open(problem, choice) { continue }
    pooled[choice.counts_as] = true
    total += choice.credits
  }

  total
}

// The most credits that these choices could still earn.
fn Search.reach(self, problem: Problem, choices: [Choice], edit effort: Effort) -> Int {
  effort.spend(5 + choices.size)
  var is_filled = [false; catalog.max_listed], total = 0
  for choice in choices {
    if is_filled[choice.counts_as] or not @is_open(problem, choice) { continue }
    is_filled[choice.counts_as] = true
    total += choice.credits
  }

  total
}

// The most credits that planned courses could earn. Each is spent once, and they have to fit in the
// room that's left, though one may earn more credits than it takes.
fn most_earnable(problem: Problem, is_allowed: [Bool], edit effort: Effort) -> Int {
  room = problem.room.sum()
  var by_course = List.filled(problem.courses.size, 0), by_room = 0
  for goal in problem.goals {
    for choice in goal.choices {
      if not is_allowed[choice.course] { continue }
      for offer in problem.courses[choice.course].offers {
        effort.spend(5)
        by_course[choice.course] = max(by_course[choice.course], choice.credits)
        by_room = max(by_room, room * choice.credits / offer.credits)
      }
    }
  }

  min(by_course.sum(), by_room)
}

fn Search.mark(edit self, problem: Problem, choice: Choice, is_used: Bool) {
  if problem.courses[choice.course].passed_in is none {
    @earnable += if is_used { -choice.credits } else { choice.credits }
  }

  @is_spent[choice.course] = is_used
  @is_counted[choice.counts_as] = is_used
}

fn Search.is_open(self, problem: Problem, choice: Choice) -> Bool {
  not @is_spent[choice.course]
    and not @is_counted[choice.counts_as]
    and @is_available(problem, choice.course)
}

fn Search.is_available(self, problem: Problem, course: Size) -> Bool {
  node = problem.courses[course]
  node.passed_in is not none or (@is_allowed[course] and node.cost is not none)
}

fn Search.is_held(self, problem: Problem, course: Size) -> Bool {
  problem.courses[course].passed_in is not none or @task_of[course] is not none
}

// Passed courses come first, then planned ones, and then the others from the cheapest.
fn Search.cost(self, problem: Problem, course: Size) -> (Bool, Bool, Int) {
  node = problem.courses[course]
  (node.passed_in is none, @task_of[course] is none, node.cost else Int.max_value())
}

fn Search.plan(self, problem: Problem) -> Plan {
  var found = Plan { uses: named(problem, @uses) }
  for task, course in @taken {
    found.terms[problem.courses[course].code] = Term(Int(problem.start) + @placed[task])
  }

  found
}

fn named(problem: Problem, uses: [(Size, Choice)]) -> List<Use> {
  uses.map(((requirement, choice)) => {
    (course, counts_as) = (problem.courses[choice.course], problem.courses[choice.counts_as])
    Use { course: course.code, counts_as: counts_as.code, requirement }
  })
}
