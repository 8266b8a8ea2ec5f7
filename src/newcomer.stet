// Tries an edition's programs for an imagined newcomer. This is kept apart from the proposal, so
// the newcomer can't cause a last run or use up a real apprentice's share of the effort.
import ./apprentice { Apprentice }
import ./catalog { Catalog, Code }
import ./plan { Plan }
import ./planner
import ./promises
import ./school { School }
import ./terms { Term }

pub data StuckProgram { program: Code, stuck_on: List<Code> }

pub spec fn has_plan(edition: Catalog, now: Term, program: Code) -> Bool {
  any plan: Plan {
    promises.are_kept(regular_school(edition, now), newcomer(edition, now, program), plan)
      and every code, _ in plan.terms { edition.courses.get(code)?.retired == false }
  }
}

// Returns the programs for which no plan was found, in order of code.
pub fn programs_without_plan(edition: Catalog, now: Term) -> List<StuckProgram> {
  claim every program, _ in edition.programs {
    has_plan(edition, now, program) or any each in result { each.program == program }
  }

  school = regular_school(edition, now)
  var stuck = List<StuckProgram>()
  programs = edition.programs.keys().sorted()
  for at, program in programs {
    invariant every i in 0..at {
      has_plan(edition, now, programs[i]) or any each in stuck { each.program == programs[i] }
    }

    match planner.shown(school, newcomer(edition, now, program), []) {
      :planned(found) => {
        prove every code, _ in found.terms { edition.courses.get(code)?.retired == false }
        prove has_plan(edition, now, program)
      }
      :not_found(stuck_on) => stuck.push(StuckProgram { program, stuck_on })
    }
  }

  stuck
}

// A newcomer takes no last run or extra run, and no earlier edition is in force in their terms.
fn regular_school(edition: Catalog, now: Term) -> School {
  claim result.extra_runs.is_empty()

  regular = Catalog { ..edition, last_runs: Map() }
  School { editions: [Frozen.of(regular)], term: now, extra_runs: Map() }
}

fn newcomer(edition: Catalog, now: Term, program: Code) -> Apprentice {
  claim result.program == program and result.edition == edition.year
  claim result.passes.is_empty() and result.max_credits_per_term == 60
  claim result.first_term >= now and result.first_term.year() >= edition.year

  first_term = max(now, terms.term_of(edition.year, 1))
  Apprentice {
    name: "a newcomer",
    program,
    edition: edition.year,
    first_term,
    last_term: apprentice.latest_last_term(first_term),
    max_credits_per_term: 60,
  }
}
