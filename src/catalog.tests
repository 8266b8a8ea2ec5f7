fn course(prerequisites: Prerequisites = []) -> Course {
  Course { title: "A course", credits: 3, prerequisites, terms: [1] }
}

fn flaw_of(courses: [(Code, Course)]) -> Flaw? {
  Catalog { year: 2027, courses: Map.of_pairs(courses) }.flaw()
}

test "a code has one spelling" {
  expect is_code("WELD-101")
  expect not is_code(each("", "weld-101", "WELD 101", "ÉCOLE", "A".repeat(17)))
}

test "a prerequisite has to exist, and can't lead back to its course" {
  expect flaw_of([("B", course(["A"])), ("A", course())]) is none
  expect flaw_of([("B", course(["A"]))]) == Flaw { kind: :unknown_prerequisite, code: "B" }
  expect flaw_of([("A", course(["A"]))]) == Flaw { kind: :prerequisite_cycle, code: "A" }

  cycle = flaw_of([("D", course(["A"])), ("A", course(["B"])), ("B", course(["A"]))])
  expect cycle is some(Flaw { kind: :prerequisite_cycle, code }) and code != "D"
}

test "only a retired course may have no terms" {
  expect flaw_of([("A", Course { ..course(), terms: [] })])?.kind == :no_terms
  expect flaw_of([("A", Course { ..course(), terms: [], retired: true })]) is none
}

test "a catalog has at most 2,000 courses" {
  var courses = List<(Code, Course)>()
  for number in 0..2_000 { courses.push(("C{number}", course())) }
  expect flaw_of(courses) is none
  courses.push(("EXTRA", course()))
  expect flaw_of(courses)?.kind == :too_many_courses
}

fn numbered_courses(count: Int) -> Catalog {
  var catalog = Catalog { year: 2027 }
  for number in 0..count { catalog.courses["C{number}"] = course() }
  catalog
}

test "equivalents work in both directions, and don't chain" {
  var catalog = numbered_courses(3)
  catalog.pair("C0", "C1")
  catalog.pair("C1", "C2")
  expect catalog.are_equivalent("C0", "C1") and catalog.are_equivalent("C1", "C0")
  expect not catalog.are_equivalent("C0", "C2")

  catalog.unpair("C1", "C0")
  catalog.unpair("C1", "C2")
  expect catalog == numbered_courses(3)
}

test "a course has at most 10 equivalents, which have to exist" {
  var catalog = numbered_courses(12)
  for number in 1..=10 { catalog.pair("C0", "C{number}") }
  expect catalog.flaw() is none

  catalog.pair("C11", "GONE")
  expect catalog.flaw() == Flaw { kind: :unknown_equivalent, code: "C11" }
  catalog.pair("C0", "C11")
  expect catalog.flaw() == Flaw { kind: :too_many_equivalents, code: "C0" }
}

fn program_of(courses: Listed, credits: RequiredCredits? = none) -> Program {
  Program { title: "Welding", requirements: [Requirement { name: "Core", courses, credits }] }
}

fn flaw_with(program: Program) -> FlawKind? {
  Catalog { ..numbered_courses(201), programs: Map.of_pairs([("WELD", program)]) }.flaw()?.kind
}

test "a requirement can't ask for more than its courses give" {
  expect flaw_with(program_of(["C0", "C1"], 6)) is none
  expect flaw_with(program_of(["C0", "C1"], 7)) == :too_few_credits
  expect flaw_with(program_of(["C0", "GONE"])) == :unknown_course
  expect numbered_courses(2).credits_required(program_of(["C0", "C1"]).requirements[0]) == 6
}

test "a catalog has at most 200 programs, which each list at most 200 courses" {
  expect flaw_with(program_of(numbered_courses(200).courses.keys())) is none
  expect flaw_with(program_of(numbered_courses(201).courses.keys())) == :too_many_listed

  var catalog = numbered_courses(1)
  for number in 0..200 { catalog.programs["P{number}"] = program_of(["C0"]) }
  expect catalog.flaw() is none
  catalog.programs["EXTRA"] = program_of(["C0"])
  expect catalog.flaw()?.kind == :too_many_programs
}
