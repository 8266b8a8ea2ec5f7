import random
import ./apprentice { Apprentice }
import ./catalog { Catalog, Code }
import ./samples { course, edition, next_edition, requirement, school_of, welder }
import ./school { Run, School }
import ./small_schools
import ./terms { Term }

// The plan's courses in order, as in "2027-1 A, 2027-2 B", or none if no plan was found.
fn found(school: School, who: Apprentice) -> Text? {
  var effort = Effort(1_000_000)
  proposed = try find(try problem.pose(school, who, none, edit effort), edit effort)
  expect proposed.is_valid(school, who)
  proposed.terms.map((code, term) => "{term} {code}").sorted().join(", ")
}

test "prerequisites come first, even if no requirement lists them" {
  courses: List<(Code, catalog.Course)> = [
    ("A", course([2])),
    ("B", course(needs: ["A"])),
    ("C", course([1], ["B"])),
  ]
  school = school_of([edition(courses, [requirement(["C"])])])
  expect found(school, welder("2028-1")) == "2027-2 A, 2027-3 B, 2028-1 C"
  expect found(school, welder("2027-3")) is none
  expect found(school, welder("2027-1", ["B"])) == "2027-1 C"
  expect found(school, welder("2026-1", ["C"])) == ""
}

test "a course that merges two others is spent on the one that has no other way" {
  own = edition([("A", course([3])), ("B", course())], [requirement(["A"]), requirement(["B"])])
  var next = next_edition(own, retired: ["B"])
  next.courses["AB"] = course(credits: 1)
  for code in ["A", "B"] { next.pair("AB", code) }
  expect found(school_of([own, next]), welder("2027-3")) == "2027-1 AB, 2027-3 A"
  expect found(school_of([own, next]), welder("2027-2")) is none
}

test "a course isn't its own prerequisite by way of an equivalent" {
  var own = edition([("A", course([2])), ("A2", course(needs: ["A"]))], [requirement(["A2"])])
  own.pair("A", "A2")
  expect found(school_of([own]), welder("2027-1")) is none
  expect found(school_of([own]), welder("2027-3")) == "2027-2 A"
}

test "passes are moved between requirements before another course is added" {
  courses = Map.of(["A", "B", "C", "D"], code => (code, course()))
  required: catalog.Requirements = [requirement(["A", "B"], 4), requirement(["A", "C", "D"], 4)]
  school = school_of([edition(courses.map((code, each) => (code, each)), required)])
  expect found(school, welder("2027-3", ["A", "B"])) == ""
}

test "a small elective is dropped if a larger one covers the requirement alone" {
  own = edition([("A", course(credits: 2)), ("B", course())], [requirement(["A", "B"], 4)])
  expect found(school_of([own]), welder("2027-3")) == "2027-1 B"
}

test "in a small school, the search finds a plan exactly when trying everything does" {
  var finishers = 0
  for seed in 0..3_000 {
    (school, who) = small_schools.draw(seed)
    has_plan = small_schools.can_finish(school, who)
    expect (seed, found(school, who) is not none) == (seed, has_plan)
    if has_plan { finishers += 1 }
  }

  expect 1_000 < finishers < 2_000  // Both answers are common.
}

// Builds a catalog around a hidden plan of four courses in each of nine terms. The apprentice's
// limit is that plan's heaviest term. Two thirds of it is required, and the rest is among decoy
// electives.
fn school_around_plan(seed: Int) -> (School, Apprentice) {
  var rng = random.new(seed), courses = List<(Code, catalog.Course)>(), loads = [0; 9]
  var core = List<Code>(), pools = List.filled(3, List<Code>()), pool_credits = [0; 3]
  for number in 0..54 {
    (term, credits) = (if number < 36 { number / 4 } else { rng.below(9) }, 2 + rng.below(3))
    var terms: List<terms.TermOfYear> = [term % 3 + 1], needs = List<Code>()
    if rng.below(2) == 0 { terms.push_unique(1 + rng.below(3)) }
    for _ in 0..rng.below(3) {
      if term > 0 { needs.push_unique("C{rng.below(term * 4)}") }
    }

    courses.push(("C{number}", course(terms, needs, credits)))
    pool = rng.below(3)
    if number < 36 { loads[term] += credits }
    if number < 36 and number % 3 == 0 { pool_credits[pool] += credits }
    if number < 36 and number % 3 != 0 {
      core.push("C{number}")
    } else {
      pools[pool].push("C{number}")
    }
  }

  var required = List<catalog.Requirement>()
  rng.shuffle(edit core)
  required.push(requirement(core))
  for at, edit pool in pools {
    rng.shuffle(edit pool)
    if pool_credits[at] > 0 { required.push(requirement(pool, pool_credits[at])) }
  }

  heaviest = loads.max() else panic("there are nine terms")
  (school_of([edition(courses, required)]), welder("2029-3", max_credits: heaviest))
}

test "the search finds a plan for a full three-year program with little room to spare" {
  missed = List.filled_by(300, seed => seed).filter(seed => {
    (school, who) = school_around_plan(seed)
    found(school, who) is none
  })

  expect missed == []
}

// There's room for one course a term. Each G runs just once, and may be a prerequisite. The S with
// its number runs just then too, but has an equivalent. So does each of many other courses.
fn school_with_clashes(seed: Int) -> School {
  var rng = random.new(seed)
  var own = Catalog { year: 2026 }
  var listed = List<Code>()
  var runs = List<Run>()
  for at in 0..10 + rng.below(12) {
    for kind in ["D", "E"] { own.courses["{kind}{at}"] = course(credits: 3) }
    own.pair("D{at}", "E{at}")
    listed.push("D{at}")
  }

  for at in 0..=rng.below(3) {
    for (code, credits) in [("S{at}", 2), ("G{at}", 4)] {
      own.courses[code] = catalog.Course { ..course(credits: credits), retired: true }
      runs.push(Run { course: code, term: Term(Int(samples.term("2027-2")) + 2 * at) })
    }

    own.courses["T{at}"] = course(credits: 3)
    own.courses["P{at}"] = course(needs: ["G{at}"])
    own.pair("S{at}", "T{at}")
    listed.extend(["S{at}", if rng.below(2) == 0 { "G{at}" } else { "P{at}" }])
  }

  rng.shuffle(edit listed)
  requirements = listed.chunks([1, 5, 100][rng.below(3)]).map(part => requirement(copy part))
  own.programs["WELD"] = catalog.Program { title: "Welding", requirements }
  school_of([own], "2027-1", runs)
}

test "an early choice never crowds out a course that has just one run" {
  set_time_limit(2m)
  (first_term, last_term) = (samples.term("2027-1"), samples.term("2036-3"))
  who = Apprentice { ..welder("2027-1", max_credits: 4), first_term, last_term }
  missed =
    List.filled_by(300, seed => seed).count(seed => found(school_with_clashes(seed), who) is none)
  expect missed == 0
}
