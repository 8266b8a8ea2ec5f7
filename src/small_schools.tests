// Random schools that are small enough to try every plan in.
import random
import ./apprentice { Apprentice }
import ./catalog { Code }
import ./plan { Plan, Use }
import ./samples { course, edition, next_edition, requirement, school_of, welder }
import ./school { School }
import ./terms { Term }

pub const small_codes: List<Code> = ["A", "B", "C", "D"]

fn random_course(edit rng: random.Rng, code: Code) -> catalog.Course {
  var terms = List<terms.TermOfYear>(), needs = List<Code>()
  for place in 1..=3 {
    if rng.below(3) > 0 { terms.push(place) }
  }

  for other in small_codes {
    if other < code and rng.below(3) == 0 { needs.push(other) }
  }

  catalog.Course { ..course(terms, needs, 1 + rng.below(3)), retired: rng.below(8) == 0 }
}

// Four courses, some of which change in a second edition, and up to three terms to take them in.
pub fn draw(seed: Int) -> (School, Apprentice) {
  var rng = random.new(seed), required = List<catalog.Requirement>(), passed = List<Code>()
  courses = small_codes.map(code => (code, random_course(edit rng, code)))
  for _ in 0..=rng.below(2) {
    var listed = copy small_codes
    rng.shuffle(edit listed)
    listed.truncate(1 + rng.below(3))
    required.push(requirement(listed, if rng.below(3) == 0 { none } else { 1 + rng.below(3) }))
  }

  own = edition(courses, required)
  var next = next_edition(own)
  for code in small_codes {
    if rng.below(3) == 0 { next.courses[code] = random_course(edit rng, code) }
    if rng.below(5) == 0 { passed.push(code) }
    if next.courses[code].retired and rng.below(2) == 0 {
      next.last_runs[code] = terms.term_of(2027, 1 + rng.below(3))
    }

    other = small_codes[rng.below(4)]
    if other != code and rng.below(3) == 0 { next.pair(code, other) }
  }

  (now, last) = [("2026-1", "2026-3"), ("2026-3", "2027-2"), ("2027-2", "2027-3")][rng.below(3)]
  (school_of([own, next], now), welder(last, passed, 2 + rng.below(4)))
}

pub fn can_finish(school: School, who: Apprentice) -> Bool {
  can_take(school, who, Plan {}, small_codes)
}

// Tries every term for every course in `codes`, and then every way to spend them.
fn can_take(school: School, who: Apprentice, so_far: Plan, codes: [Code]) -> Bool {
  code = codes.first() else return can_spend(school, who, so_far, small_codes)
  for term in Int(school.term)..=Int(who.last_term) {
    var more = copy so_far
    more.terms[code] = Term(term)
    if school.offering(code, Term(term)) is not none and can_take(school, who, more, codes[1..]) {
      return true
    }
  }

  can_take(school, who, so_far, codes[1..])
}

fn can_spend(school: School, who: Apprentice, so_far: Plan, codes: [Code]) -> Bool {
  code = codes.first() else return so_far.is_valid(school, who)
  if so_far.terms.has(code) or who.passes.has(code) {
    for position, required in school.editions[0].programs["WELD"].requirements {
      for listed in required.courses {
        if listed != code and not school.editions[1].are_equivalent(code, listed) { continue }
        var more = copy so_far
        more.uses.push(Use { course: code, counts_as: listed, requirement: position })
        if can_spend(school, who, more, codes[1..]) { return true }
      }
    }
  }

  can_spend(school, who, so_far, codes[1..])
}
