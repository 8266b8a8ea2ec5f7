import ./catalog { Course }
import ./samples { course, edition, requirement, term }

fn stuck(catalog: Catalog, now: Str = "2026-1") -> List<Code> {
  programs_without_plan(catalog, term(now)).map(each => copy each.program)
}

// A program of so many courses of 60 credits, which can only be taken one to a term.
fn full_terms(count: Size) -> Catalog {
  codes = List.filled_by<Code>(count, at => "C{at}")
  edition(codes.map(code => (code, course(credits: 60))), [requirement(codes)])
}

test "a newcomer has 30 terms of 60 credits, however early or late the check is made" {
  now = each("2025-2", "2026-1", "2026-3", "2031-2")
  expect stuck(full_terms(30), now) == []
  expect stuck(full_terms(31), now) == ["WELD"]

  var heavier = full_terms(30)
  heavier.courses["EXTRA"] = course(credits: 1)
  heavier.programs["WELD"].requirements.push(requirement(["EXTRA"]))
  expect stuck(heavier, now) == ["WELD"]
}

test "a newcomer starts in the edition's first term, or in the current one if that's later" {
  // Ten courses that run in the third term, each after the last, and then one more.
  var chain = edition([("C0", course([3]))], [requirement(["LAST"])])
  for at in 1..10 { chain.courses["C{at}"] = course([3], needs: ["C{at - 1}"]) }
  chain.courses["LAST"] = course(needs: ["C9"])
  expect stuck(chain, each("2025-3", "2026-1")) == ["WELD"]
  expect stuck(chain, each("2026-2", "2026-3")) == []
}

test "a newcomer has no terms after the calendar's last" {
  expect stuck(Catalog { ..full_terms(3), year: 2199 }) == []
  expect stuck(Catalog { ..full_terms(4), year: 2199 }) == ["WELD"]
}

test "a newcomer takes no retired course, even as a prerequisite with a last run" {
  retired = Course { ..course(), retired: true }
  var catalog = edition([("A", retired), ("B", course(needs: ["A"]))], [requirement(["B"])])
  catalog.last_runs["A"] = term("2026-1")
  expect programs_without_plan(catalog, term("2026-1"))
    == [StuckProgram { program: "WELD", stuck_on: ["B"] }]

  catalog.courses["A2"] = course()
  catalog.pair("A", "A2")
  expect stuck(catalog) == []
}

test "the programs without a plan are in order of code" {
  var catalog = full_terms(31)
  for code in ["Z", "A9", "A10"] { catalog.programs[code] = catalog.programs["WELD"] }
  catalog.programs["WELD"].requirements = [requirement(["C0"])]
  expect stuck(catalog) == ["A10", "A9", "Z"]
}
