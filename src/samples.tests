// Small schools for tests of plans.
import ./apprentice { Apprentice, Pass }
import ./catalog { Catalog, Code, Course, Credits, Listed, Prerequisites, Program, Requirement }
import ./catalog { RequiredCredits, Terms }
import ./school { Run, School }
import ./terms { Term, Year }

pub fn term(text: Str) -> Term { Term.read(text) else panic("that isn't a term") }

pub fn course(terms: Terms = [1, 2, 3], needs: Prerequisites = [], credits: Credits = 4) -> Course {
  Course { title: "A course", credits, prerequisites: needs, terms }
}

pub fn requirement(courses: Listed, credits: RequiredCredits? = none) -> Requirement {
  Requirement { name: "From {courses[0]} on", courses, credits }
}

// The 2026 edition, with one program.
pub fn edition(courses: [(Code, Course)], required: catalog.Requirements) -> Catalog {
  program = Program { title: "Welding", requirements: required }
  Catalog {
    year: 2026,
    courses: Map.of_pairs(courses),
    programs: Map.of_pairs([("WELD", program)]),
  }
}

// The next year's edition, in which these courses are retired.
pub fn next_edition(earlier: Catalog, retired: [Code] = []) -> Catalog {
  var next = Catalog { ..earlier, year: earlier.year + 1 }
  for code in retired { next.courses[code].retired = true }
  next
}

pub fn school_of(editions: [Catalog], now: Str = "2027-1", extra_runs: [Run] = []) -> School {
  frozen = editions.map(each => Frozen.of(each))
  School { editions: frozen, term: term(now), extra_runs: Map() }.with_runs(extra_runs)
}

// An apprentice under the 2026 edition, who passed these courses in its first term.
pub fn welder(last_term: Str, passed: [Code] = [], max_credits: Credits = 8) -> Apprentice {
  Apprentice {
    name: "ann",
    program: "WELD",
    edition: 2026,
    first_term: term("2026-1"),
    last_term: term(last_term),
    max_credits_per_term: max_credits,
    passes: Map.of(passed, code => (code, Pass { term: term("2026-1"), credits: 4 })),
  }
}
