fn course(prerequisites: Prerequisites = []) -> Course {
  Course { title: "A course", credits: 3, prerequisites, terms: [1] }
}

fn flaw_of(courses: [(Code, Course)]) -> Flaw? {
  Catalog { year: 2027, courses: Map.of_pairs(courses) }.flaw()
}

test "a code has one spelling" {
  expect is_code("WELD-101")
  expect not is_code(each("", "weld-101", "WELD 101", "ÉCOLE", "A".repeat(17)))
}

test "a prerequisite has to exist, and can't lead back to its course" {
  expect flaw_of([("B", course(["A"])), ("A", course())]) is none
  expect flaw_of([("B", course(["A"]))]) == Flaw { kind: :unknown_prerequisite, code: "B" }
  expect flaw_of([("A", course(["A"]))]) == Flaw { kind: :prerequisite_cycle, code: "A" }

  cycle = flaw_of([("D", course(["A"])), ("A", course(["B"])), ("B", course(["A"]))])
  expect cycle is some(Flaw { kind: :prerequisite_cycle, code }) and code != "D"
}

test "only a retired course may have no terms" {
  expect flaw_of([("A", Course { ..course(), terms: [] })])?.kind == :no_terms
  expect flaw_of([("A", Course { ..course(), terms: [], retired: true })]) is none
}

test "a catalog has at most 2,000 courses" {
  var courses = List<(Code, Course)>()
  for number in 0..2_000 { courses.push(("C{number}", course())) }
  expect flaw_of(courses) is none
  courses.push(("EXTRA", course()))
  expect flaw_of(courses)?.kind == :too_many_courses
}
