// What lets a search start again in a better order: noticing that it has stalled and on what, and
// putting that first.
import random
import ./effort { Effort }
import ./problem { Choice, Pick, Problem }

// How far one attempt has got. It stalls when its effort is spent, or once it has spent `patience`
// steps without making more picks than it ever had.
pub type Progress {
  pub readonly patience: Int,
  pub readonly stuck_on: Pick? = none,  // the first pick that it tried where it got furthest
  most_picks: Int = -1,
  effort_left_at_stall: Int = 0,
}

pub fn Progress.new(patience: Int) -> Progress { Progress { patience } }

// Notes that the attempt is about to try this pick, having made `picks` others.
pub fn Progress.note(edit self, pick: Pick, picks: Size, effort: Effort) {
  if picks <= @most_picks { return }
  @most_picks = picks
  @stuck_on = pick
  @effort_left_at_stall = max(effort.left - @patience, 0)
}

pub fn Progress.has_stalled(self, effort: Effort) -> Bool { effort.left <= @effort_left_at_stall }

// Which goals and choices are tried first, which are those with the lowest rank. They start level.
pub type Ranking {
  goals: List<Int>,
  counts_as: List<Int>,   // for each course, the rank of the choices that count as it
  tie_breaks: List<Int>,  // for each course, a random rank for the choices that spend it
  promotions: Int = 0,
}

pub fn Ranking.new(problem: Problem) -> Ranking {
  level = List.filled(problem.courses.size, 0)
  Ranking { goals: List.filled(problem.goals.size, 0), counts_as: level, tie_breaks: level }
}

pub fn Ranking.of_goal(self, goal: Size) -> Int { @goals[goal] }

pub fn Ranking.of_choice(self, choice: Choice) -> (Int, Int) {
  (@counts_as[choice.counts_as], @tie_breaks[choice.course])
}

// Puts this pick ahead of all others, even those that were promoted before, and breaks ties afresh.
pub fn Ranking.promote(edit self, pick: Pick, edit rng: random.Rng) {
  @promotions += 1
  @goals[pick.goal] = -@promotions
  @counts_as[pick.choice.counts_as] = -@promotions
  for edit tie_break in @tie_breaks { tie_break = rng.below(1_000) }
}
