import ./apprentice { Apprentice }
import ./catalog { Catalog, Code }
import ./samples { course, edition, next_edition, requirement, school_of, welder }
import ./school { School }

// The plan's courses in order, as in "2027-1 A, 2027-2 B", or none if no plan was found.
fn found(school: School, who: Apprentice) -> Text? {
  var effort = Effort(1_000_000)
  proposed = try find(try problem.pose(school, who, edit effort), edit effort)
  expect proposed.is_valid(school, who)
  proposed.terms.map((code, term) => "{term} {code}").sorted().join(", ")
}

test "prerequisites come first, even if no requirement lists them" {
  courses: List<(Code, catalog.Course)> = [
    ("A", course([2])),
    ("B", course(needs: ["A"])),
    ("C", course([1], ["B"])),
  ]
  school = school_of([edition(courses, [requirement(["C"])])])
  expect found(school, welder("2028-1")) == "2027-2 A, 2027-3 B, 2028-1 C"
  expect found(school, welder("2027-3")) is none
  expect found(school, welder("2027-1", ["B"])) == "2027-1 C"
  expect found(school, welder("2026-1", ["C"])) == ""
}

test "a course that merges two others is spent on the one that has no other way" {
  own = edition([("A", course([3])), ("B", course())], [requirement(["A"]), requirement(["B"])])
  var next = next_edition(own, retired: ["B"])
  next.courses["AB"] = course(credits: 1)
  for code in ["A", "B"] { next.pair("AB", code) }
  expect found(school_of([own, next]), welder("2027-3")) == "2027-1 AB, 2027-3 A"
  expect found(school_of([own, next]), welder("2027-2")) is none
}

test "a course isn't its own prerequisite by way of an equivalent" {
  var own = edition([("A", course([2])), ("A2", course(needs: ["A"]))], [requirement(["A2"])])
  own.pair("A", "A2")
  expect found(school_of([own]), welder("2027-1")) is none
  expect found(school_of([own]), welder("2027-3")) == "2027-2 A"
}

test "passes are moved between requirements before another course is added" {
  courses = Map.of(["A", "B", "C", "D"], code => (code, course()))
  required: catalog.Requirements = [requirement(["A", "B"], 4), requirement(["A", "C", "D"], 4)]
  school = school_of([edition(courses.map((code, each) => (code, each)), required)])
  expect found(school, welder("2027-3", ["A", "B"])) == ""
}

test "a small elective is dropped if a larger one covers the requirement alone" {
  own = edition([("A", course(credits: 2)), ("B", course())], [requirement(["A", "B"], 4)])
  expect found(school_of([own]), welder("2027-3")) == "2027-1 B"
}
