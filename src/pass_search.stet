// A second search, for when search.stet runs out of effort trying an apprentice's passes alone.
//
// It shares them out among the requirements that compete for them. One that's short takes a pass at
// random, whichever lost it takes another, and so on for a few moves, which are undone if they
// leave more credits missing. That finds an exact fit far sooner than trying every way in order
// does, but it never shows that there isn't one.
import random
import ./effort { Effort }
import ./problem { Choice, Problem }

const max_moves = 8

// Moves that lose credits are sometimes kept, or a near miss could never be left behind. This is
// the chance of that for a loss of one credit.
const chance_of_loss = 0.04

// Returns passes that meet every goal, each with the position of its goal.
pub fn share_out(problem: Problem, edit effort: Effort) -> List<(Size, Choice)>? {
  options = problem.goals.map(goal => {
    goal.choices.filter(choice => problem.courses[choice.course].passed_in is not none)
  })

  var ledger = Ledger {
    missing: problem.goals.map(goal => goal.credits),
    spent: List.filled(problem.courses.size, none),
    counted: List.filled(problem.courses.size, none),
  }

  var rng = random.new(0)  // The same records have to give the same plan.
  while not effort.is_spent() {
    before = ledger.shortfall()
    if before == 0 { return ledger.spent.filter_map(use => use) }

    effort.spend(20 + 2 * options.size)
    var goal = rng.below(options.size)
    while ledger.missing[goal] <= 0 { goal = (goal + 1) % options.size }
    for _ in 0..=rng.below(max_moves) {
      effort.spend(20)
      goal = ledger.give(goal, try rng.choice(options[goal])) else break
    }

    loss = ledger.shortfall() - before
    if loss > 0 and not rng.chance(chance_of_loss.powi(loss)) { ledger.undo() }
    ledger.changes.clear()
  }

  none
}

type Ledger {
  missing: List<Int>,  // for each goal, which is negative if it has credits to spare

  // For each course, the use that spends it, and the one that counts as it.
  spent: List<(Size, Choice)?>,
  counted: List<(Size, Choice)?>,

  changes: List<(Size, Choice)> = [],  // the uses that these few moves have added or removed
}

fn Ledger.shortfall(self) -> Int { @missing.sum(credits => max(credits, 0)) }

// Adds a use in place of any that it clashes with. Returns one of their goals that's then short.
fn Ledger.give(edit self, goal: Size, choice: Choice) -> Size? {
  first = @changes.size
  if copy @spent[choice.course] is some(other) { @change(other) }
  if copy @counted[choice.counts_as] is some(other) { @change(other) }
  @change((goal, choice))
  @changes[first..].first_where(use => @missing[use.0] > 0).map(use => use.0)
}

fn Ledger.change(edit self, use: (Size, Choice)) {
  @toggle(use)
  @changes.push(use)
}

fn Ledger.undo(edit self) {
  while @changes.pop() is some(use) { @toggle(use) }
}

// Removes a use if it's there, and otherwise adds it.
fn Ledger.toggle(edit self, use: (Size, Choice)) {
  (goal, choice) = use
  is_there = @spent[choice.course] is not none
  @spent[choice.course] = if is_there { none } else { use }
  @counted[choice.counts_as] = @spent[choice.course]
  @missing[goal] += if is_there { choice.credits } else { -choice.credits }
}
