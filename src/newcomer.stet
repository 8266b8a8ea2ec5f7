// Tries an edition's programs for an imagined newcomer. This is kept apart from the proposal, so
// the newcomer can't cause a last run or use up a real apprentice's share of the effort.
import ./apprentice { Apprentice }
import ./catalog { Catalog, Code }
import ./planner
import ./school { School }
import ./terms { Term }

pub data StuckProgram { program: Code, stuck_on: List<Code> }

// Returns the programs for which no plan was found, in order of code.
pub fn programs_without_plan(edition: Catalog, now: Term) -> List<StuckProgram> {
  school = without_last_runs(edition, now)
  var stuck = List<StuckProgram>()
  for program in edition.programs.keys().sorted() {
    if planner.shown(school, newcomer(edition, now, program), []) is :not_found(stuck_on) {
      stuck.push(StuckProgram { program, stuck_on })
    }
  }

  stuck
}

// No earlier edition is in force in a newcomer's terms.
fn without_last_runs(edition: Catalog, now: Term) -> School {
  School { editions: [Frozen.of(Catalog { ..edition, last_runs: Map() })], term: now }
}

fn newcomer(edition: Catalog, now: Term, program: Code) -> Apprentice {
  first_term = max(now, terms.term_of(edition.year, 1))
  Apprentice {
    name: "a newcomer",
    program,
    edition: edition.year,
    first_term,
    last_term: Term.of(Int(first_term) + apprentice.max_terms - 1) else terms.end_of_calendar,
    max_credits_per_term: 60,
  }
}
