import ./samples { course, edition, requirement }

fn Rehearsal.kept_for(self, school: School, candidates: [Candidate]) -> List<Text> {
  @next_round(school, copy candidates, Budget(0)).found.to_keep.keys()
}

test "scheduling tries someone again once their record or the school has changed" {
  (own, next, who) = samples.only_just_planned()
  school = samples.school_of([own, next])
  run = Run { course: "C0", term: samples.term("2027-2") }
  ann = samples.candidate(who)
  first = Rehearsal { action: :schedule, run }.next_round(school, [ann], Budget(0))
  expect first.found.to_keep.keys() == ["ann"]

  expect first.next_round(school, [ann], Budget(0)).found.to_keep == first.found.to_keep
  expect first.kept_for(school, []) == []
  expect first.kept_for(school, [Candidate { ..ann, id: "bo" }]) == ["bo"]
  expect first.kept_for(school, [Candidate { ..ann, who: samples.welder("2027-2") }]) == []
  expect first.kept_for(School { ..school, term: run.term }, [ann]) == []
}

test "cancelling tries someone again once their record or the school has changed" {
  own = edition([("GAS", course([1]))], [requirement(["GAS"])])
  runs = ["2027-2", "2027-3"].map(when => Run { course: "GAS", term: samples.term(when) })
  school = samples.school_of([own], "2027-2", runs)
  ann = samples.candidate(samples.welder("2027-3"))
  budget = Budget(allowance.cancelling_in_change)
  first = Rehearsal { action: :cancel, run: runs[0] }.next_round(school, [ann], budget)
  expect not first.found.has_given_up

  // Someone who hasn't changed takes no effort, in the next round or the one after.
  second = first.next_round(school, [ann], Budget(0))
  expect not second.found.has_given_up
  expect not second.next_round(school, [ann], Budget(0)).found.has_given_up

  hurried = Candidate { ..ann, id: each("ann", "bo"), who: samples.welder("2027-2") }
  expect first.next_round(school, [hurried], budget).found.has_given_up
  expect first.next_round(school.without_run(runs[1]), [ann], budget).found.has_given_up
}
