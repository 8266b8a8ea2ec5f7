// A second search, for when search.stet runs out of effort trying an apprentice's passes alone.
//
// It shares them out among the requirements that compete for them. One that's short takes a pass at
// random, whichever lost it takes another, and so on for a few moves, which are undone if they
// leave more credits missing. That finds an exact fit far sooner than trying every way in order
// does, but it never shows that there isn't one.
import random
import ./effort { Effort }
import ./problem { Pick, Problem }

const max_moves = 8

// Moves that lose credits are sometimes kept, or a near miss could never be left behind. This is
// the chance of that for a loss of one credit.
const chance_of_loss = 0.04

// Returns picks that meet every goal with passes alone.
pub fn share_out(problem: Problem, edit effort: Effort) -> List<Pick>? {
  options = problem.goals.map(goal => {
    goal.choices.filter(choice => problem.courses[choice.course].passed_in is not none)
  })

  var ledger = Ledger {
    missing: problem.goals.map(goal => goal.credits),
    spent: List.filled(problem.courses.size, none),
    counted: List.filled(problem.courses.size, none),
  }

  var rng = random.new(0)  // The same records have to give the same plan.
  while not effort.is_spent() {
    before = ledger.shortfall()
    if before == 0 { return ledger.spent.filter_map(pick => pick) }

    effort.spend(20 + 2 * options.size)
    var goal = rng.below(options.size)
    while ledger.missing[goal] <= 0 { goal = (goal + 1) % options.size }
    for _ in 0..=rng.below(max_moves) {
      effort.spend(20)
      goal = ledger.add(Pick { goal, choice: try rng.choice(options[goal]) }) else break
    }

    loss = ledger.shortfall() - before
    if loss > 0 and not rng.chance(chance_of_loss.powi(loss)) { ledger.undo() }
    ledger.changes.clear()
  }

  none
}

type Ledger {
  missing: List<Int>,  // for each goal, which is negative if it has credits to spare

  // For each course, the pick that spends it, and the one that counts as it.
  spent: List<Pick?>,
  counted: List<Pick?>,

  changes: List<Pick> = [],  // the picks that these few moves have added or removed
}

fn Ledger.shortfall(self) -> Int { @missing.sum(credits => max(credits, 0)) }

// Adds a pick in place of any that it clashes with. Returns one of their goals that's then short.
fn Ledger.add(edit self, pick: Pick) -> Size? {
  first = @changes.size
  if copy @spent[pick.choice.course] is some(other) { @change(other) }
  if copy @counted[pick.choice.counts_as] is some(other) { @change(other) }
  @change(pick)
  @changes[first..].first_where(changed => @missing[changed.goal] > 0)?.goal
}

fn Ledger.change(edit self, pick: Pick) {
  @toggle(pick)
  @changes.push(pick)
}

fn Ledger.undo(edit self) {
  while @changes.pop() is some(pick) { @toggle(pick) }
}

// Removes a pick if it's there, and otherwise adds it.
fn Ledger.toggle(edit self, pick: Pick) {
  Pick { goal, choice } = pick
  is_there = @spent[choice.course] is not none
  @spent[choice.course] = if is_there { none } else { pick }
  @counted[choice.counts_as] = @spent[choice.course]
  @missing[goal] += if is_there { choice.credits } else { -choice.credits }
}
