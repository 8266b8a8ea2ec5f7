// Finds a verified plan for one apprentice.
import ./apprentice { Apprentice }
import ./catalog { Code }
import ./effort { Effort }
import ./plan { Plan }
import ./problem
import ./promises
import ./school { School }
import ./search

// The most effort that goes into one search, which is some tens of milliseconds.
pub const steps_per_search = 5_000_000

// There's no case for "impossible", since the search never shows that. `stuck_on` is a hint: the
// courses that it saw no way to take, where a requirement falls short without them.
pub type Outcome = planned(Plan) | not_found(stuck_on: List<Code>)

pub fn plan_for(school: School, who: Apprentice, edit effort: Effort) -> Outcome {
  claim if result is :planned(found) { promises.are_kept(school, who, found) }

  posed = problem.pose(school, who, edit effort) else return :not_found([])
  proposed = search.find(posed, edit effort) else return :not_found(posed.stuck_on())
  if not proposed.is_valid(school, who) { panic("the search proposed an invalid plan") }
  :planned(proposed)
}
