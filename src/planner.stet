// Finds a verified plan for one apprentice.
import ./apprentice { Apprentice }
import ./catalog { Code }
import ./effort { Effort }
import ./plan { Plan }
import ./problem
import ./promises
import ./school { School }
import ./search

// There's no case for "impossible", since the search never shows that. `stuck_on` is a hint: the
// courses that it saw no way to take, where a requirement falls short without them.
pub type Outcome = planned(Plan) | not_found(stuck_on: List<Code>)

// `earlier` is a plan that the apprentice was given before. What's left of it is kept while it's
// valid, unless there's now one with fewer courses.
pub fn plan_for(school: School, who: Apprentice, earlier: Plan?, edit effort: Effort) -> Outcome {
  claim if result is :planned(found) { promises.are_kept(school, who, found) }

  // However little effort there is, nobody loses a plan that still works.
  claim if earlier is some(given) and promises.are_kept(school, who, given.remainder(who)) {
    result is :planned(_)
  }

  fresh = search_for(school, who, edit effort)
  kept = (earlier else return fresh).remainder(who)
  if fresh is :planned(found) and found.terms.size < kept.terms.size { return fresh }
  if kept.is_valid(school, who) { :planned(kept) } else { fresh }
}

fn search_for(school: School, who: Apprentice, edit effort: Effort) -> Outcome {
  claim if result is :planned(found) { promises.are_kept(school, who, found) }

  posed = problem.pose(school, who, none, edit effort) else return :not_found([])
  proposed = search.find(posed, edit effort) else return :not_found(posed.stuck_on())
  if not proposed.is_valid(school, who) { panic("the search proposed an invalid plan") }
  :planned(proposed)
}
