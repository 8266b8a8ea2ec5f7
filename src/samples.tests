// Small schools for tests of plans.
import random
import ./apprentice { Apprentice, Pass }
import ./candidate { Candidate }
import ./catalog { Catalog, Code, Course, Credits, Listed, Prerequisites, Program, Requirement }
import ./catalog { RequiredCredits, Terms }
import ./school { Run, School }
import ./terms { Term, Year }

pub fn term(text: Str) -> Term { Term.read(text) else panic("that isn't a term") }

pub fn course(terms: Terms = [1, 2, 3], needs: Prerequisites = [], credits: Credits = 4) -> Course {
  Course { title: "A course", credits, prerequisites: needs, terms }
}

pub fn requirement(courses: Listed, credits: RequiredCredits? = none) -> Requirement {
  Requirement { name: "From {courses[0]} on", courses, credits }
}

// The 2026 edition, with one program.
pub fn edition(courses: [(Code, Course)], required: catalog.Requirements) -> Catalog {
  program = Program { title: "Welding", requirements: required }
  Catalog {
    year: 2026,
    courses: Map.of_pairs(courses),
    programs: Map.of_pairs([("WELD", program)]),
  }
}

// The next year's edition, in which these courses are retired.
pub fn next_edition(earlier: Catalog, retired: [Code] = []) -> Catalog {
  var next = Catalog { ..earlier, year: earlier.year + 1 }
  for code in retired { next.courses[code].retired = true }
  next
}

pub fn school_of(editions: [Catalog], now: Str = "2027-1", extra_runs: [Run] = []) -> School {
  frozen = editions.map(each => Frozen.of(each))
  School { editions: frozen, term: term(now), extra_runs: Map() }.with_runs(extra_runs)
}

// An apprentice under the 2026 edition, who passed these courses in its first term.
pub fn welder(last_term: Str, passed: [Code] = [], max_credits: Credits = 8) -> Apprentice {
  Apprentice {
    name: "ann",
    program: "WELD",
    edition: 2026,
    first_term: term("2026-1"),
    last_term: term(last_term),
    max_credits_per_term: max_credits,
    passes: Map.of(passed, code => (code, Pass { term: term("2026-1"), credits: 4 })),
  }
}

// Someone who hasn't been given a plan before.
pub fn candidate(who: Apprentice, id: Str = "ann", has_exception: Bool = false) -> Candidate {
  Candidate { id, who, earlier: [], has_exception }
}

// The 2026 edition, whose program takes all of its courses, and the next, which replaces nearly all
// of them with equivalents that run in fewer terms.
pub fn renumbered(count: Size, edit rng: random.Rng) -> (Catalog, Catalog) {
  courses =
    List.filled_by<(Code, Course)>(count, at => ("C{at}", course(credits: 2 + rng.below(4))))
  own = edition(courses, [requirement(courses.map(each => copy each.0))])
  var next = next_edition(own)
  for (code, each) in courses {
    if rng.below(10) == 0 { continue }
    var places: Terms = [1 + rng.below(3)]
    if rng.below(2) == 0 { places.push_unique(1 + rng.below(3)) }
    next.courses[code].retired = true
    next.courses["N{code}"] = course(places, [], each.credits)
    next.pair(code, "N{code}")
  }

  (own, next)
}

// An apprentice with barely the room, from 2027-1 on, for the courses that they haven't passed. The
// search often runs out of effort for them.
pub fn hurried_welder(own: Catalog, edit rng: random.Rng) -> Apprentice {
  passed = own.courses.keys().filter(_ => rng.below(6) == 0)
  left =
    own.courses.keys().sum(code => if passed.has(code) { 0 } else { Int(own.credits_of(code)) })
  span = own.courses.size / 3 + rng.below(3)
  last_term = Term(Int(term("2027-1")) + span - 1)
  welder("{last_term}", passed, max(left.ceil_div(span), 5) + rng.below(2))
}

// The search only just finds this apprentice's plan, and misses it once C0 runs in 2027-2. If
// a better search finds it then too, the tests that use this need another seed.
pub fn only_just_planned() -> (Catalog, Catalog, Apprentice) {
  var rng = random.new(948)
  (own, next) = renumbered(36, edit rng)
  (own, next, hurried_welder(own, edit rng))
}
