// One apprentice's situation, in the form that the search works on. Courses go by their positions
// in `Problem.courses`, and terms are numbered from `Problem.start`.
import ./apprentice { Apprentice }
import ./catalog { Catalog, Code }
import ./effort { Effort }
import ./plan { Use }
import ./school { School }
import ./terms { Term }
import ./timetable { TermSet, only }

// Runs of retired courses that are being tried out, in terms that are `from` on. A course that's
// open isn't pinned to a term yet, and so can be taken in any in which it's retired.
pub data TrialRuns { from: Term, open: Set<Code>, pinned: Map<Code, Term> = Map() }

// Since `earlier`, runs have only been dropped, or pinned for open courses in terms that are
// allowed.
pub spec fn TrialRuns.narrows(self, earlier: TrialRuns) -> Bool {
  @from == earlier.from
    and (every code in @open { earlier.open.has(code) })
    and every code, term in @pinned {
      earlier.pinned.get(code) == term or (earlier.open.has(code) and term >= @from)
    }
}

// These steer the search to the courses that run anyway, and then to those that others need.
const pinned_surcharge = 1_000
const open_surcharge = 100_000

// One way to take a course. There's more than one if it changes between editions.
pub data Offer { credits: Int, needs: List<Size>, terms: TermSet, surcharge: Int = 0 }

pub data Node {
  code: Code,
  stand_ins: List<Size> = [],  // the course itself and its equivalents
  passed_in: Int? = none,      // This is negative for a term before the start.
  offers: List<Offer> = [],
  demand: Int = 0,  // how many ways there are to spend it

  // A guess at the work that it takes, with its prerequisites, or none if it's out of reach.
  cost: Int? = none,
}

// A course that could be spent on a goal. The courses that the program lists have the first
// positions, so `counts_as` is below `catalog.max_listed`.
pub data Choice { course: Size, counts_as: Size, credits: Int }

// A choice that a search has made, for the goal at this position. In a plan, it becomes a `Use`.
pub data Pick { goal: Size, choice: Choice }

// A requirement, in its place in the program. If its choices are too few even with nothing else to
// take, `stuck_on` has the courses that it lists and that are out of reach.
pub data Goal { credits: Int, choices: List<Choice>, stuck_on: List<Code> }

pub type Problem {
  pub readonly start: Term,
  pub readonly room: List<Int>,  // the credits that each term can take
  pub readonly courses: List<Node> = [],
  pub readonly goals: List<Goal> = [],
  positions: Map<Code, Size> = Map(),
}

// Returns none if that takes more effort than there is.
pub fn pose(school: School, who: Apprentice, trial: TrialRuns?, edit effort: Effort) -> Problem? {
  own = school.edition(who.edition) else panic("an apprentice's edition is published")
  requirements = own.programs[who.program].requirements
  start = max(school.term, who.first_term)
  var problem = Problem { start, room: room_from(start, who) }
  for requirement in requirements {
    for code in requirement.courses { _ = problem.position_of(code) }
  }

  // Describing a course adds the ones that it refers to.
  spans = spans_of(school, start, problem.room.size)
  var at = 0
  while at < problem.courses.size {
    problem.describe(at, school, who, spans, trial)
    effort.spend(problem.courses[at].weight() * (40 + problem.room.size))
    if effort.is_spent() { return none }
    at += 1
  }

  problem.find_costs()
  problem.goals = requirements.map(requirement => problem.goal_for(own, requirement))
  for goal in problem.goals {
    for choice in goal.choices { problem.courses[choice.course].demand += 1 }
  }

  problem
}

pub fn Problem.terms_after(self, term: Int) -> TermSet {
  if term >= @room.size { 0 } else { timetable.after(max(term, -1)) }
}

pub fn Problem.uses_of(self, picks: [Pick]) -> List<Use> {
  picks.map(pick => Use {
    course: @courses[pick.choice.course].code,
    counts_as: @courses[pick.choice.counts_as].code,
    requirement: pick.goal,
  })
}

pub fn Problem.stuck_on(self) -> List<Code> {
  Set.of(@goals.flat_map(goal => goal.stuck_on)).keys()
}

// A retired course that has both a run and a trial run has an offer for the first, and then one for
// either. That spares runs, but doubles the search for each such course. This leaves just the
// second, and returns whether there was any.
pub fn Problem.loosen(edit self) -> Bool {
  var is_looser = false
  for edit node in @courses {
    offers = copy node.offers
    node.offers.retain(offer => not offers.any(other => other.widens(offer)))
    if node.offers.size < offers.size { is_looser = true }
  }

  is_looser
}

fn Offer.widens(self, other: Offer) -> Bool {
  @surcharge > other.surcharge
    and @credits == other.credits
    and @needs == other.needs
    and (other.terms & ~@terms) == 0
}

fn Node.weight(self) -> Int { @stand_ins.size + @offers.sum(offer => 1 + offer.needs.size) }

fn room_from(start: Term, who: Apprentice) -> List<Int> {
  count = max(Int(who.last_term) - Int(start) + 1, 0)
  var room = List.filled(count, Int(who.max_credits_per_term))
  for _, pass in who.passes {
    term = Int(pass.term) - Int(start)
    if 0 <= term < count { room[term] = max(room[term] - pass.credits, 0) }
  }

  room
}

// The terms in which an edition is in force, by their place in the year.
data Span {
  edition: Frozen<Catalog>,
  terms_at: [TermSet; terms.terms_per_year] = [0; terms.terms_per_year],
}

fn Span.all_terms(self) -> TermSet { @terms_at[0] | @terms_at[1] | @terms_at[2] }

fn spans_of(school: School, start: Term, count: Size) -> List<Span> {
  var spans = List<Span>()
  for offset in 0..count {
    term = Term(Int(start) + offset)
    edition = school.edition_in(term) else continue
    if spans.last()?.edition.year != edition.year { spans.push(Span { edition }) }
    spans[spans.size - 1].terms_at[term.place() - 1] |= only(offset)
  }

  spans
}

// The set of just this term, which is empty if it isn't one that the apprentice has left.
fn Problem.just(self, term: Term) -> TermSet {
  offset = Int(term) - Int(@start)
  if 0 <= offset < @room.size { only(offset) } else { 0 }
}

fn Problem.position_of(edit self, code: Code) -> Size {
  if @positions.get(code) is some(position) { return position }
  @positions[code] = @courses.size
  @courses.push(Node { code })
  @courses.size - 1
}

fn Problem.describe(
  edit self,
  at: Size,
  school: School,
  who: Apprentice,
  spans: [Span],
  trial: TrialRuns?,
) {
  code = copy @courses[at].code
  equivalents = school.equivalents_of(code).map(other => @position_of(other))
  @courses[at].stand_ins = [at] + equivalents
  if who.passes.get(code) is some(pass) {
    @courses[at].passed_in = Int(pass.term) - Int(@start)
    return
  }

  var extra: TermSet = 0
  for term in school.extra_terms(code) { extra |= @just(term) }

  for span in spans {
    course = span.edition.courses.get(code) else continue
    var on_offer = extra & span.all_terms()
    if not course.retired {
      for place in course.terms { on_offer |= span.terms_at[place - 1] }
    } else if span.edition.last_runs.get(code) is some(term) {
      on_offer |= @just(term) & span.all_terms()
    }

    (on_trial, surcharge) = if trial is some(runs) and course.retired {
      @trial_terms(runs, code, span)
    } else {
      (0, 0)
    }

    if (on_offer | on_trial) == 0 { continue }

    needs = course.prerequisites.map(needed => @position_of(needed))
    @courses[at].add_offer(Offer { credits: course.credits, needs, terms: on_offer })
    if on_trial == 0 { continue }
    either = on_offer | on_trial
    @courses[at].add_offer(Offer { credits: course.credits, needs, terms: either, surcharge })
  }
}

// The terms of a span in which a course has a trial run, and what it costs to use one.
fn Problem.trial_terms(self, runs: TrialRuns, code: Code, span: Span) -> (TermSet, Int) {
  if runs.pinned.get(code) is some(term) {
    return (@just(term) & span.all_terms(), pinned_surcharge)
  }

  if not runs.open.has(code) { return (0, 0) }
  (@terms_after(Int(runs.from) - Int(@start) - 1) & span.all_terms(), open_surcharge)
}

fn Offer.is_like(self, other: Offer) -> Bool {
  @credits == other.credits and @needs == other.needs and @surcharge == other.surcharge
}

fn Node.add_offer(edit self, take offer: Offer) {
  if offer.terms == 0 { return }
  match @offers.find_where(other => other.is_like(offer)) {
    some(same) => @offers[same].terms |= offer.terms
    none => @offers.push(offer)
  }
}

// Goes through the terms in order, as if there were no limit on how many courses fit in each. That
// removes from each offer the terms that come too soon for its prerequisites.
fn Problem.find_costs(edit self) {
  // The least that it costs to have had each course, or an equivalent, in the terms so far.
  var ready: List<Int?> = List.filled(@courses.size, none)
  for term, room in @room {
    for node in @courses {
      cost = (if node.passed_in is some(passed) and passed < term { some(0) } else { node.cost })
        else continue
      for other in node.stand_ins { ready[other] = min(ready[other] else cost, cost) }
    }

    for edit node in @courses {
      for edit offer in node.offers {
        if (offer.terms & only(term)) == 0 { continue }
        if offer.credits <= room and offer.cost(ready) is some(cost) {
          node.cost = min(node.cost else cost, cost)
        } else {
          offer.terms &= ~only(term)
        }
      }
    }
  }

  for edit node in @courses {
    node.offers.retain(offer => offer.terms != 0)
    if node.passed_in is not none { node.cost = 0 }
  }
}

fn Offer.cost(self, ready: [Int?]) -> Int? {
  var dearest = 0
  for needed in @needs { dearest = max(dearest, try ready[needed]) }
  @credits + @surcharge + dearest
}

fn Problem.goal_for(self, own: Catalog, requirement: catalog.Requirement) -> Goal {
  var choices = List<Choice>(), out_of_reach = List<Code>(), within_reach = 0
  for code in requirement.courses {
    (counts_as, credits) = (@positions[code], own.credits_of(code))
    usable = @courses[counts_as].stand_ins.filter(course => @courses[course].cost is not none)
    if usable.is_empty() { out_of_reach.push(code) } else { within_reach += credits }
    for course in usable { choices.push(Choice { course, counts_as, credits }) }
  }

  required = own.credits_required(requirement)
  Goal {
    credits: required,
    choices,
    stuck_on: if within_reach < required { out_of_reach } else { [] },
  }
}
