// The editions that the scenes publish. A course runs in every term unless it lists some.
import ./catalog { Catalog, Code, Course, Listed, Program, Requirement }
import ./samples { course, edition, next_edition, requirement, term }

fn core(courses: Listed) -> Requirement { Requirement { name: "Core", courses } }

pub fn needs_safe_and(code: Code) -> Program {
  Program { title: "A program", requirements: [core(["SAFE", code])] }
}

// WELD is just GAS, which runs in third terms.
pub fn just_gas() -> Catalog { edition([("GAS", course([3]))], [core(["GAS"])]) }

// WELD is SAFE, then GAS, and then PIPE.
pub fn safe_gas_pipe() -> Catalog {
  edition(
    [
      ("SAFE", Course { title: "Shop safety", credits: 2, terms: [1, 2, 3] }),
      ("GAS", Course { title: "Gas welding", credits: 4, terms: [1, 2], prerequisites: ["SAFE"] }),
      ("PIPE", Course { title: "Pipework", credits: 4, terms: [2, 3], prerequisites: ["GAS"] }),
    ],
    [core(["SAFE", "GAS", "PIPE"])],
  )
}

// WELD is SAFE and four credits of electives.
pub fn shop() -> Catalog {
  edition(
    [
      ("SAFE", course(credits: 2)),
      ("TIG", course()),
      ("BEND", course(credits: 2)),
      ("CUT", course(needs: ["SAFE"], credits: 2)),
    ],
    [core(["SAFE"]), requirement(["TIG", "BEND", "CUT"], 4)],
  )
}

// In 2026, WELD is SAFE and then GAS, and FIT is SAFE and then PIPE, which only runs in third
// terms. The 2027 edition drops WELD and retires GAS, whose last run is in 2027-1.
pub fn until_gas_retires() -> List<Catalog> {
  var own = edition(
    [
      ("SAFE", course(credits: 2)),
      ("GAS", course(needs: ["SAFE"])),
      ("PIPE", course([3], needs: ["SAFE"])),
    ],
    [core(["SAFE", "GAS"])],
  )
  own.programs["FIT"] = needs_safe_and("PIPE")

  var next = next_edition(own, retired: ["GAS"])
  next.last_runs["GAS"] = term("2027-1")
  _ = next.programs.swap_remove("WELD")
  [own, next]
}

// The 2026 edition requires GAS. The 2027 one retires it for TIG, which needs ELEC first.
pub fn gas_then_tig() -> (Catalog, Catalog) {
  own = edition([("GAS", course())], [requirement(["GAS"])])
  var next = next_edition(own, retired: ["GAS"])
  next.courses["ELEC"] = course(credits: 2)
  next.courses["TIG"] = course(needs: ["ELEC"])
  next.pair("GAS", "TIG")
  next.programs["WELD"].requirements = [requirement(["TIG"])]
  (own, next)
}

// WELD takes SAFE, GAS and twelve courses that each have an equivalent. The 2027 edition replaces
// SAFE with SAFE2, and gives GAS a last run in 2027-2.
pub fn day_and_evening() -> (Catalog, Catalog) {
  var courses: List<(Code, Course)> = [("SAFE", course(credits: 2)), ("GAS", course())]
  for kind in ["D", "E"] {
    for number in 1..=12 { courses.push(("{kind}{number}", course(credits: 3))) }
  }

  var own = edition(courses, [requirement(courses[..14].map(each => copy each.0))])
  for number in 1..=12 { own.pair("D{number}", "E{number}") }
  var next = next_edition(own, retired: ["SAFE", "GAS"])
  next.courses["SAFE2"] = course(credits: 3)
  next.pair("SAFE", "SAFE2")
  next.last_runs["GAS"] = term("2027-2")
  (own, next)
}
