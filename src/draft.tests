import ./samples { course, edition, requirement }

fn with_courses(codes: [Code]) -> Catalog {
  edition(codes.map(code => (code, course())), [requirement([codes[0]])])
}

test "there is one draft at a time, which loads as it was last saved" {
  var draft = Draft()
  for whole in [with_courses(["A", "B"]), with_courses(["C", "B"]), Catalog { year: 2027 }] {
    draft.save(whole)
    expect draft.load() == whole and draft.outlines.size() == 1
  }

  draft.discard()
  expect draft.load() is none
}

test "saving a draft touches only the rows that differ" {
  var draft = Draft()
  draft.save(with_courses(["A", "B"]))
  before = copy draft
  draft.save(with_courses(["A", "B"]))
  expect draft.is_same_as(before)

  draft.save(with_courses(["A", "B", "C"]))
  expect not draft.is_same_as(before)
  expect draft.courses.all_changes(before.courses, (code, _, _) => code == "C")
}
