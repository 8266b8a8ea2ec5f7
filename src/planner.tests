import random
import ./catalog
import ./plan { Use }
import ./samples { course, edition, requirement, school_of, term, welder }

// The program takes A, and one of B and C.
fn electives(now: Str) -> School {
  courses: List<(Code, catalog.Course)> = [("A", course()), ("B", course()), ("C", course())]
  required: catalog.Requirements = [requirement(["A"]), requirement(["B", "C"], 4)]
  school_of([edition(courses, required)], now)
}

// It's slower than the search's own plan would be, and has the other elective.
fn given() -> Plan {
  Plan {
    terms: Map.of_pairs([("A", term("2026-1")), ("C", term("2027-2"))]),
    uses: [
      Use { course: "A", counts_as: "A", requirement: 0 },
      Use { course: "C", counts_as: "C", requirement: 1 },
    ],
  }
}

fn steps_left(now: Str, passed: [Code], steps: Int = allowance.search_before_retries) -> Text? {
  var effort = Effort(steps)
  outcome = plan_for(electives(now), welder("2027-3", passed), [Frozen.of(given())], edit effort)
  :planned(found) = outcome else return none
  found.terms.map((code, when) => "{when} {code}").sorted().join(", ")
}

test "a plan stays as it was given while it's followed, even with no effort for a search" {
  expect steps_left("2026-1", [], each(0, allowance.search_before_retries)) == "2026-1 A, 2027-2 C"
  expect steps_left("2027-1", ["A"], each(0, allowance.search_before_retries)) == "2027-2 C"
}

test "a plan is replaced once it has been missed, or has a course that isn't needed" {
  expect steps_left("2027-1", []) == "2027-1 A, 2027-1 B"
  expect steps_left("2027-1", [], steps: 0) is none
  expect steps_left("2027-1", ["A", "B"]) == ""
}

// How many courses the plan has, for someone who wasn't given one before.
fn courses_left(
  school: School,
  who: Apprentice,
  steps: Int = allowance.search_before_retries,
) -> Int? {
  var effort = Effort(steps)
  :planned(found) = plan_for(school, who, [], edit effort) else return none
  found.terms.size
}

test "passes that two requirements need between them aren't used up by a third" {
  shop = List.filled_by<Code>(20, at => "SHOP{at}")
  theory = List.filled_by<Code>(8, at => "THEORY{at}")
  required: catalog.Requirements = [
    requirement(shop[..8] + theory, 32),
    requirement(shop, 40),
    requirement(shop, 40),
  ]
  school = school_of([edition((shop + theory).map(code => (code, course())), required)])
  expect courses_left(school, welder("2027-3", shop + theory)) == 0
}

// A program of two to five lists of electives, each of which has 25 of the same 60 courses. The
// apprentice has chosen from each list at random, and has passed just enough.
fn school_with_finisher(seed: Int) -> (School, Apprentice) {
  var rng = random.new(seed), required = List<catalog.Requirement>(), passed = List<Code>()
  courses = List.filled_by<(Code, catalog.Course)>(60, at => {
    ("C{at}", course(credits: 2 + rng.below(3)))
  })

  for _ in 0..2 + rng.below(4) {
    var pool = copy courses, earned = 0
    rng.shuffle(edit pool)
    pool.truncate(25)
    for (code, each) in pool {
      if earned >= 18 or passed.has(code) { continue }
      passed.push(code)
      earned += each.credits
    }

    required.push(requirement(pool.map(each => copy each.0).sorted(), min(earned, 18)))
  }

  (school_of([edition(courses, required)]), welder("2028-3", passed))
}

test "someone who has passed enough for overlapping requirements has nothing left to take" {
  set_time_limit(2m)
  misled = List.filled_by(1_000, seed => seed).filter(seed => {
    (school, who) = school_with_finisher(seed)
    courses_left(school, who) != 0
  })

  expect misled == []
}

test "someone whose last term has just enough room for what's left gets a plan" {
  set_time_limit(2m)
  missed = List.filled_by(1_000, seed => seed).filter(seed => {
    (school, finisher) = school_with_finisher(seed)
    var rng = random.new(seed), passed = finisher.passes.keys()
    rng.shuffle(edit passed)
    left = passed.split_off(passed.size - 1 - seed % 4)
    room = left.sum(code => Int(school.editions[0].credits_of(code)))
    who = welder("2027-1", passed, room)
    courses_left(school, who) is none
  })

  expect missed == []
}

// Requirements that each list some of the same courses, and the most credits that a course has.
data Overlap {
  requirements: Int,
  passes_each: Int,
  listed: Int,
  courses: Int,
  most_credits: Int = 5,
}

// The apprentice's passes meet every requirement with no credit to spare. In some schools, a few of
// them are of equivalents.
fn school_with_exact_fit(shape: Overlap, seed: Int) -> (School, Apprentice) {
  var rng = random.new(seed), required = List<catalog.Requirement>()
  courses = List.filled_by<(Code, catalog.Course)>(shape.courses, at => {
    ("C{at}", course(credits: rng.between(2, shape.most_credits)))
  })

  var pool = copy courses
  rng.shuffle(edit pool)
  pool.truncate(shape.requirements * shape.passes_each)
  for spent in pool.chunks(shape.passes_each) {
    var listed = spent.map(each => copy each.0)
    while listed.size < shape.listed { listed.push_unique("C{rng.below(shape.courses)}") }
    required.push(requirement(listed.sorted(), spent.sum(each => Int(each.1.credits))))
  }

  var own = edition(courses, required), passed = pool.map(each => copy each.0)
  for at in 0..seed % 4 {
    own.courses["E{at}"] = course()
    own.pair(replace(edit passed[at], "E{at}"), "E{at}")
  }

  (school_of([own]), welder("2027-3", passed))
}

// How many of them are shown no plan, or one with courses to take.
fn finishers_missed(shape: Overlap, schools: Int) -> Int {
  List.filled_by(schools, seed => seed).count(seed => {
    (school, who) = school_with_exact_fit(shape, seed)
    courses_left(school, who) != 0
  })
}

test "someone whose passes fit overlapping requirements exactly has nothing left to take" {
  set_time_limit(2m)
  missed = [
    Overlap { requirements: 3, passes_each: 6, listed: 18, courses: 18 },
    Overlap { requirements: 4, passes_each: 3, listed: 13, courses: 13 },
    Overlap { requirements: 5, passes_each: 3, listed: 15, courses: 15 },
    Overlap { requirements: 5, passes_each: 3, listed: 20, courses: 20 },
    Overlap { requirements: 5, passes_each: 5, listed: 25, courses: 60 },
    Overlap { requirements: 8, passes_each: 5, listed: 25, courses: 60 },
  ].map(shape => finishers_missed(shape, 1_000))
  expect missed == [0, 0, 0, 0, 0, 0]
}

// README.md gives these limits.
test "a finisher can be missed where many requirements overlap, or credits vary widely" {
  set_time_limit(5m)
  (shape, schools, most_missed) = each(
    (Overlap { requirements: 8, passes_each: 3, listed: 24, courses: 24 }, 500, 1),
    (Overlap { requirements: 20, passes_each: 3, listed: 10, courses: 60 }, 40, 24),
    (
      Overlap { requirements: 5, passes_each: 3, listed: 16, courses: 16, most_credits: 60 },
      200,
      10,
    ),
    (
      Overlap { requirements: 8, passes_each: 3, listed: 24, courses: 24, most_credits: 60 },
      40,
      26,
    ),
  )
  expect finishers_missed(shape, schools) <= most_missed
}
