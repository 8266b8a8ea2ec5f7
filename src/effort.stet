// A limit on a search's work. It's counted in steps, and not in time, so the same records always
// give the same answer. A step takes a nanosecond or so. src/allowance.stet has the amounts.
import ./allowance

pub type Effort { pub readonly left: Int }

pub fn Effort.new(steps: Int) -> Effort { Effort { left: steps } }

pub fn Effort.spend(edit self, steps: Int) { @left -= steps }

pub fn Effort.is_spent(self) -> Bool { @left <= 0 }

// Runs one part of a search with at most this many steps, so that it can't starve the rest.
pub fn Effort.lend<R: Owned>(edit self, steps: Int, part: fn(edit Effort) -> R) -> R {
  lent = min(steps, @left)
  var share = Effort(lent)
  outcome = part(edit share)
  @spend(lent - share.left)
  outcome
}

// The effort for many searches. Once enough of it has gone, each search gets only a ration.
pub type Budget { effort: Effort, rationed_below: Int, ration: Int }

pub fn Budget.new(steps: Int, apprentices: Size = 1) -> Budget {
  Budget {
    effort: Effort(steps),
    rationed_below: steps - allowance.before_rationing(steps),
    ration: allowance.ration(steps, apprentices),
  }
}

pub fn Budget.spend(edit self, steps: Int) { @effort.spend(steps) }

// Spends steps that bring the rationing no nearer, for a search that has to be made in full anyway.
pub fn Budget.spend_unrationed(edit self, steps: Int) {
  @spend(steps)
  @rationed_below -= steps
}

pub fn Budget.left(self) -> Int { max(@effort.left, 0) }

pub fn Budget.is_spent(self) -> Bool { @effort.is_spent() }

pub fn Budget.is_rationed(self) -> Bool { @effort.left < @rationed_below }

pub fn Budget.lend<R: Owned>(edit self, search: fn(edit Effort) -> R) -> R {
  @effort.lend(if @is_rationed() { @ration } else { allowance.search_before_retries }, search)
}

// Runs one stage of the work with a budget of its own, which is rationed afresh.
pub fn Budget.share<R: Owned>(
  edit self,
  steps: Int,
  apprentices: Size,
  stage: fn(edit Budget) -> R,
) -> R {
  var share = Budget(steps, apprentices)
  outcome = stage(edit share)
  @spend(steps - share.effort.left)
  outcome
}
