// Looks for a plan, by choosing courses for one requirement after another and backing out of
// choices that don't fit. It only proposes: `Plan.is_valid` decides.
import random
import ./allowance
import ./catalog
import ./effort { Effort }
import ./pass_search
import ./plan { Plan }
import ./problem { Choice, Pick, Problem }
import ./restarts { Progress, Ranking }
import ./terms { Term }
import ./timetable { Task }

const max_courses_in_plan = 200

// Returns none if it found no plan, which doesn't show that there isn't one.
//
// It tries the passes alone, and then adds courses. Each of those tries every way in order, and if
// that runs out of effort, has a retry at random, whose steps aren't taken from `effort`.
pub fn find(problem: Problem, edit effort: Effort) -> Plan? {
  retry_steps = allowance.retry(effort.left)
  with_passes_alone(problem, edit effort, retry_steps)
    else with_courses(problem, edit effort, retry_steps)
}

// With no course to add, a wasteful use of the passes shows much sooner.
fn with_passes_alone(problem: Problem, edit effort: Effort, retry_steps: Int) -> Plan? {
  var search = Search(problem, List.filled(problem.courses.size, false), Ranking(problem))
  (is_found, has_tried_all) = effort.lend(allowance.passes_alone(effort.left), share => {
    (search.run(problem, edit share), not share.is_spent())
  })

  if is_found { return search.plan(problem) }
  if has_tried_all { none } else { retry_by_sharing_passes(problem, retry_steps) }
}

fn retry_by_sharing_passes(problem: Problem, steps: Int) -> Plan? {
  var effort = Effort(steps)
  Plan { uses: problem.uses_of(try pass_search.share_out(problem, edit effort)) }
}

fn with_courses(problem: Problem, edit effort: Effort, retry_steps: Int) -> Plan? {
  var search = Search(problem, List.filled(problem.courses.size, true), Ranking(problem))
  if search.run(problem, edit effort) { return trimmed(search, problem, edit effort) }

  // With very little effort left, courses that fit seem not to, so that counts as running out.
  has_tried_all = effort.left >= allowance.restart_patience(retry_steps)
  if has_tried_all { none } else { retry_by_restarting(search, problem, retry_steps) }
}

// An early choice can rule out a much later one, and backing out tries every mix of the choices
// between them first. So this makes many short attempts, each of which starts with what the last
// was stuck on.
fn retry_by_restarting(take search: Search, problem: Problem, steps: Int) -> Plan? {
  patience = allowance.restart_patience(steps)
  var effort = Effort(steps)
  var rng = random.new(0)  // The same records have to give the same plan.
  while not effort.is_spent() {
    search.ranking.promote(try search.progress.stuck_on, edit rng)
    effort.spend(10 * problem.courses.size)
    if search.run(problem, edit effort, patience) { return trimmed(search, problem, edit effort) }

    has_tried_all = not search.progress.has_stalled(effort)
    if has_tried_all { break }
  }

  none
}

// An early choice may turn out to be needless, as when a prerequisite also counts as an elective.
fn trimmed(take best: Search, problem: Problem, edit effort: Effort) -> Plan {
  for course in copy best.taken {
    task = best.task_of[course] else continue
    if best.tasks.any(other => other.follows.has(task)) { continue }
    var others = best.task_of.map(each => each is not none)
    others[course] = false
    var search = Search(problem, others, best.ranking)
    steps = allowance.dropping_a_course(effort.left)
    if effort.lend(steps, share => search.run(problem, edit share)) { best = search }
  }

  best.plan(problem)
}

// The choices so far. A method that returns false leaves them as it found them.
type Search {
  is_allowed: List<Bool>,  // for each course, whether it may be planned
  ranking: Ranking,
  progress: Progress = Progress(0),

  // The planned courses. `placed` has their terms, except for those that were only just added.
  taken: List<Size> = [],
  tasks: List<Task> = [],
  placed: List<Int> = [],
  task_of: List<Size?>,
  unmet: List<Need> = [],

  picks: List<Pick> = [],
  is_spent: List<Bool>,
  is_counted: List<Bool>,
  earnable: Int = 0,  // the most credits that planned courses could still earn
}

// A prerequisite of a task, which nothing has been chosen for yet.
data Need { task: Size, course: Size }

// What's left to do: earn `missing` credits for `goal` from `choices`, and then meet the later
// goals.
data Agenda { problem: read Problem, goal: Size, missing: Int, choices: [Choice], later: [Size] }

fn Search.new(problem: Problem, take is_allowed: List<Bool>, take ranking: Ranking) -> Search {
  count = problem.courses.size
  Search {
    is_allowed,
    ranking,
    task_of: List.filled(count, none),
    is_spent: List.filled(count, false),
    is_counted: List.filled(count, false),
  }
}

// Makes one attempt, and returns whether it met every goal. With no `patience`, it goes on until it
// has tried every way or its effort is spent.
fn Search.run(edit self, problem: Problem, edit effort: Effort, patience: Int? = none) -> Bool {
  @progress = Progress(patience else effort.left)
  effort.spend(100 + problem.courses.size)
  @earnable = most_earnable(problem, @is_allowed, edit effort)

  // The goals with the least to spare get first pick of the courses.
  spare = problem.goals.map(goal => @reach(problem, goal.choices, edit effort) - goal.credits)
  goals = List.filled_by<Size>(spare.size, goal => goal)
  @meet(problem, goals.sorted_by(goal => (@ranking.of_goal(goal), spare[goal])), edit effort)
}

fn Search.meet(edit self, problem: Problem, goals: [Size], edit effort: Effort) -> Bool {
  goal = goals.first() else return true

  // Of courses that cost the same, it spends those that other goals have the least use for.
  choices = problem.goals[goal].choices.sorted_by(choice => {
    (is_unpassed, is_unplanned, cost) = @cost(problem, choice.course)
    rank = @ranking.of_choice(choice)
    (is_unpassed, is_unplanned, rank, cost, problem.courses[choice.course].demand)
  })

  effort.spend(10 * choices.size)
  missing = problem.goals[goal].credits

  // allow(may-not-terminate): Each level settles a goal, a choice or a prerequisite, and a program
  // and a plan are both limited in size.
  @earn(Agenda { problem, goal, missing, choices, later: goals[1..] }, edit effort)
}

fn Search.earn(edit self, agenda: Agenda, edit effort: Effort) -> Bool {
  Agenda { problem, goal, missing, choices, later } = agenda
  if missing <= 0 { return @meet(problem, later, edit effort) }
  if not @may_cover(agenda, edit effort) { return false }

  for at, choice in choices {
    if not @is_open(problem, choice) { continue }
    if @progress.has_stalled(effort) or @reach(problem, choices[at..], edit effort) < missing {
      return false
    }

    pick = Pick { goal, choice }
    @progress.note(pick, @picks.size, effort)
    @mark(problem, choice, true)
    @picks.push(pick)
    rest = Agenda { ..agenda, missing: missing - choice.credits, choices: choices[at + 1..] }
    is_found = if @is_held(problem, choice.course) {
      @earn(rest, edit effort)
    } else {
      @add_course(choice.course, rest, edit effort)
    }

    if is_found { return true }
    _ = @picks.pop()
    @mark(problem, choice, false)
  }

  false
}

fn Search.add_course(edit self, course: Size, agenda: Agenda, edit effort: Effort) -> Bool {
  if @tasks.size == max_courses_in_plan { return false }
  (task, unmet_before) = (@tasks.size, @unmet.size)
  @task_of[course] = task
  @taken.push(course)
  for offer in agenda.problem.courses[course].offers {
    effort.spend(20 + offer.needs.size)
    @tasks.push(Task { credits: offer.credits, terms: offer.terms })
    for needed in offer.needs { @unmet.push(Need { task, course: needed }) }
    if @prepare(agenda, edit effort) { return true }
    @unmet.truncate(unmet_before)
    _ = @tasks.pop()
  }

  _ = @taken.pop()
  @task_of[course] = none
  false
}

// Chooses a course for each unmet prerequisite, places them all, and goes on with the agenda.
fn Search.prepare(edit self, agenda: Agenda, edit effort: Effort) -> Bool {
  problem = agenda.problem
  need = @unmet.pop() else return @place(agenda, edit effort)
  candidates = problem.courses[need.course].stand_ins
    .filter(course => @is_available(problem, course))
    .sorted_by(course => @cost(problem, course))
  effort.spend(20 * problem.courses[need.course].stand_ins.size)

  // Trying each of several is only worth it while the courses so far could still fit.
  is_hopeful = candidates.size == 1 or timetable.may_fit(@tasks, problem.room, edit effort)
  for course in candidates {
    if not is_hopeful or @progress.has_stalled(effort) { break }
    terms = @tasks[need.task].terms
    if problem.courses[course].passed_in is some(passed) {
      @tasks[need.task].terms &= problem.terms_after(passed)
      if @prepare(agenda, edit effort) { return true }

      // If the pass ruled out no term, then no other course would do better.
      if replace(edit @tasks[need.task].terms, terms) == terms { break }
    } else {
      @tasks[need.task].follows.push(@task_of[course] else @tasks.size)
      is_found = if @is_held(problem, course) {
        @prepare(agenda, edit effort)
      } else {
        @add_course(course, agenda, edit effort)
      }

      if is_found { return true }
      _ = @tasks[need.task].follows.pop()
    }
  }

  @unmet.push(need)
  false
}

fn Search.place(edit self, agenda: Agenda, edit effort: Effort) -> Bool {
  room = agenda.problem.room
  steps = min(allowance.fitting_courses(effort.left), @progress.patience)
  placed =
    effort.lend(steps, share => timetable.fit(@tasks, room, @placed, edit share)) else return false
  before = replace(edit @placed, placed)
  if @earn(agenda, edit effort) { return true }
  @placed = before
  false
}

// A quick test that enough credits are left for each later goal, and for the goals together, since
// they share the passes and the room.
fn Search.may_cover(self, agenda: Agenda, edit effort: Effort) -> Bool {
  problem = agenda.problem
  var pooled = [false; catalog.max_listed], spare = @earnable - agenda.missing
  spare += @pool_passes(edit pooled, problem, agenda.choices, edit effort)
  if spare < 0 { return false }
  for later in agenda.later {
    goal = problem.goals[later]
    spare += @pool_passes(edit pooled, problem, goal.choices, edit effort) - goal.credits
    if spare < 0 or @reach(problem, goal.choices, edit effort) < goal.credits { return false }
  }

  true
}

// The credits that unspent passes could earn by these choices, for listed courses that aren't in
// `pooled` yet. It adds those there.
fn Search.pool_passes(
  self,
  edit pooled: [Bool],
  problem: Problem,
  choices: [Choice],
  edit effort: Effort,
) -> Int {
  effort.spend(5 + choices.size)
  var total = 0
  for choice in choices {
    is_passed = problem.courses[choice.course].passed_in is not none
    if not is_passed or pooled[choice.counts_as] or not @is_open(problem, choice) { continue }
    pooled[choice.counts_as] = true
    total += choice.credits
  }

  total
}

// The most credits that these choices could still earn.
fn Search.reach(self, problem: Problem, choices: [Choice], edit effort: Effort) -> Int {
  effort.spend(5 + choices.size)
  var is_filled = [false; catalog.max_listed], total = 0
  for choice in choices {
    if is_filled[choice.counts_as] or not @is_open(problem, choice) { continue }
    is_filled[choice.counts_as] = true
    total += choice.credits
  }

  total
}

// The most credits that planned courses could earn. Each is spent once, and they have to fit in the
// room that's left, though one may earn more credits than it takes.
fn most_earnable(problem: Problem, is_allowed: [Bool], edit effort: Effort) -> Int {
  room = problem.room.sum()
  var by_course = List.filled(problem.courses.size, 0), by_room = 0
  for goal in problem.goals {
    for choice in goal.choices {
      if not is_allowed[choice.course] { continue }
      for offer in problem.courses[choice.course].offers {
        effort.spend(5)
        by_course[choice.course] = max(by_course[choice.course], choice.credits)
        by_room = max(by_room, room * choice.credits / offer.credits)
      }
    }
  }

  min(by_course.sum(), by_room)
}

fn Search.mark(edit self, problem: Problem, choice: Choice, is_used: Bool) {
  if problem.courses[choice.course].passed_in is none {
    @earnable += if is_used { -choice.credits } else { choice.credits }
  }

  @is_spent[choice.course] = is_used
  @is_counted[choice.counts_as] = is_used
}

fn Search.is_open(self, problem: Problem, choice: Choice) -> Bool {
  not @is_spent[choice.course]
    and not @is_counted[choice.counts_as]
    and @is_available(problem, choice.course)
}

fn Search.is_available(self, problem: Problem, course: Size) -> Bool {
  node = problem.courses[course]
  node.passed_in is not none or (@is_allowed[course] and node.cost is not none)
}

fn Search.is_held(self, problem: Problem, course: Size) -> Bool {
  problem.courses[course].passed_in is not none or @task_of[course] is not none
}

// Passed courses come first, then planned ones, and then the others from the cheapest.
fn Search.cost(self, problem: Problem, course: Size) -> (Bool, Bool, Int) {
  node = problem.courses[course]
  (node.passed_in is none, @task_of[course] is none, node.cost else Int.max_value())
}

fn Search.plan(self, problem: Problem) -> Plan {
  var found = Plan { uses: problem.uses_of(@picks) }
  for task, course in @taken {
    found.terms[problem.courses[course].code] = Term(Int(problem.start) + @placed[task])
  }

  found
}
