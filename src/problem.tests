import ./samples { course, edition, next_edition, requirement, school_of, welder }

fn posed(school: School, who: Apprentice) -> Problem {
  var effort = Effort(1_000_000)
  pose(school, who, none, edit effort) else panic("it had effort to spare")
}

fn Problem.terms_for(self, code: Code) -> List<TermSet> {
  @courses[@positions[code]].offers.map(offer => offer.terms)
}

fn chain() -> Catalog {
  edition(
    [("A", course([2])), ("B", course(needs: ["A"])), ("C", course(needs: ["B"])), ("X", course())],
    [requirement(["C"])],
  )
}

test "a course is on offer only once its prerequisites could have been taken" {
  problem = posed(school_of([chain()]), welder("2028-2"))
  expect problem.courses.map(node => node.code) == ["C", "B", "A"]
  expect problem.terms_for("A") == [0b10010]
  expect problem.terms_for("B") == [0b11100]
  expect problem.terms_for("C") == [0b11000]

  expect posed(school_of([chain()]), welder("2027-3")).stuck_on() == ["C"]
  expect posed(school_of([chain()]), welder("2026-3")).room.is_empty()
  expect posed(school_of([chain()]), welder("2027-1", ["B"])).terms_for("C") == [0b1]
}

test "each edition's version of a course is on offer in that edition's terms" {
  var next = next_edition(chain(), retired: ["A"])
  next.courses["C"].prerequisites = ["X"]
  problem = posed(school_of([chain(), next], "2026-1"), welder("2027-3", ["B"]))
  expect problem.terms_for("C") == [0b000110, 0b111000]
  expect problem.terms_for("X") == [0b111111]
  expect problem.room == [4, 8, 8, 8, 8, 8]
}

test "an equivalent can be chosen in place of a retired course" {
  var next = next_edition(chain(), retired: ["C"])
  next.pair("C", "X")
  problem = posed(school_of([chain(), next]), welder("2027-1"))
  expect problem.goals[0].choices == [Choice { course: 1, counts_as: 0, credits: 4 }]
}
