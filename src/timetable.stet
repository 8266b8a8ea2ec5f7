// Fits courses that have already been chosen into terms. Terms are numbered from 0 here, which is
// the first one that the apprentice has left.
import ./allowance
import ./effort { Effort }

// Bit n stands for term n.
pub type TermSet = u32

pub fn only(term: Int) -> TermSet { u32(1) << term }

pub fn earliest(terms: TermSet) -> Int { terms.trailing_zeros() }

fn latest(terms: TermSet) -> Int { terms.bit_width() - 1 }

pub fn after(term: Int) -> TermSet { ~before(term + 1) }

fn before(term: Int) -> TermSet { only(term) - 1 }

// A course to fit in. `follows` has the positions of those that must be in earlier terms.
pub data Task { credits: Int, terms: TermSet, follows: List<Size> = [] }

// Returns a term for each task, or none if it found no way to fit them. `room` is the credits that
// each term can take. `placed` is an earlier answer for the first few tasks, and is kept if the
// others fit around it.
pub fn fit(tasks: [Task], room: [Int], placed: [Int], edit effort: Effort) -> List<Int>? {
  open = tasks.map(task => task.terms)
  var around = copy open
  for at, term in placed { around[at] &= only(term) }

  steps = allowance.fitting_around_placed(effort.left)
  effort.lend(steps, share => settle(tasks, room, around, edit share))
    else settle(tasks, room, open, edit effort)
}

// A quick test, which is false only if the tasks can't fit or the effort is spent.
pub fn may_fit(tasks: [Task], room: [Int], edit effort: Effort) -> Bool {
  var open = tasks.map(task => task.terms)
  narrow(tasks, room, edit open, edit effort)
}

// `open` has the terms that each task may still go in.
fn settle(tasks: [Task], room: [Int], take open: List<TermSet>, edit effort: Effort) -> List<Int>? {
  loop {
    if not narrow(tasks, room, edit open, edit effort) { return none }
    next = most_constrained(tasks, open) else return open.map(terms => earliest(terms))

    first = only(earliest(open[next]))
    var guess = copy open
    guess[next] = first

    // allow(may-not-terminate): Each level fixes the term of one more task.
    if settle(tasks, room, guess, edit effort) is some(terms) { return terms }
    open[next] &= ~first
  }
}

// Of the tasks that still have a choice of terms, returns the one that's hardest to place.
fn most_constrained(tasks: [Task], open: [TermSet]) -> Size? {
  var best: Size? = none
  for at, terms in open {
    if terms.is_power_of_two() { continue }
    if best is some(other)
        and (open[other].count_ones(), -tasks[other].credits)
          <= (terms.count_ones(), -tasks[at].credits) {
      continue
    }

    best = at
  }

  best
}

// Removes terms that can't work, until there are no more to remove. Returns false at a dead end.
fn narrow(tasks: [Task], room: [Int], edit open: List<TermSet>, edit effort: Effort) -> Bool {
  var choices = -1
  loop {
    left = open.sum(terms => terms.count_ones())
    if left == choices { return true }
    choices = left

    effort.spend(50 + choices + tasks.sum(task => 2 + task.follows.size))
    if effort.is_spent() or open.has(0) { return false }
    if not (narrow_by_order(tasks, edit open) and narrow_by_room(tasks, room, edit open)) {
      return false
    }
  }
}

fn narrow_by_order(tasks: [Task], edit open: List<TermSet>) -> Bool {
  for at, task in tasks {
    for earlier in task.follows {
      open[at] &= after(earliest(open[earlier]))
      if open[at] == 0 { return false }
      open[earlier] &= before(latest(open[at]))
      if open[earlier] == 0 { return false }
    }
  }

  true
}

fn narrow_by_room(tasks: [Task], room: [Int], edit open: List<TermSet>) -> Bool {
  var free = copy room
  for at, task in tasks {
    if open[at].is_power_of_two() { free[earliest(open[at])] -= task.credits }
  }

  if free.any(credits => credits < 0) { return false }

  // `wanted` is the credits that could still go in each term.
  var wanted = List.filled(room.size, 0), unplaced = 0
  for at, task in tasks {
    if open[at].is_power_of_two() { continue }
    unplaced += task.credits
    for term in earliest(open[at])..=latest(open[at]) {
      if task.credits > free[term] { open[at] &= ~only(term) }
      if (open[at] & only(term)) != 0 { wanted[term] += task.credits }
    }
  }

  var usable = 0
  for term, credits in wanted { usable += min(credits, free[term]) }
  unplaced <= usable
}
