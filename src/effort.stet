// A limit on a search's work. It's counted in steps, and not in time, so the same records always
// give the same answer. A step takes a few nanoseconds.

pub type Effort { pub readonly left: Int }

pub fn Effort.new(steps: Int) -> Effort { Effort { left: steps } }

pub fn Effort.spend(edit self, steps: Int) { @left -= steps }

pub fn Effort.is_spent(self) -> Bool { @left <= 0 }

// Runs one part of a search with at most this many steps, so that it can't starve the rest.
pub fn Effort.lend<R: Owned>(edit self, steps: Int, part: fn(edit Effort) -> R) -> R {
  lent = min(steps, @left)
  var share = Effort(lent)
  outcome = part(edit share)
  @spend(lent - share.left)
  outcome
}
