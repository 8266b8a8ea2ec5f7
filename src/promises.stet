// What a plan promises an apprentice, for claims. This is kept apart from the check in plan.stet,
// so that one slip can't change both.
import ./apprentice { Apprentice, Pass }
import ./catalog { Catalog, Code, Course, Requirement }
import ./plan { Plan }
import ./school { Run, School }
import ./terms { Term }

pub spec fn are_kept(school: School, who: Apprentice, plan: Plan) -> Bool {
  can_be_taken(school, who, plan)
    and has_prerequisites_first(school, who, plan)
    and fits_workload(school, who, plan)
    and spends_each_course_once(plan)
    and meets_requirements(school, who, plan)
}

// The course as it's taught in a term, by the edition that's in force then.
spec fn taught(school: School, code: Code, term: Term) -> Course? {
  edition = try school.edition_in(term)
  course = try edition.courses.get(code)
  if edition.last_runs.get(code) is some(last) and last == term { return course }
  if school.extra_runs.get(code) is some(extra) and extra.has(term) { return course }
  if course.retired { return none }
  if any place in course.terms { place == term.place() } { course } else { none }
}

spec fn stands_for(school: School, taken: Code, wanted: Code) -> Bool {
  taken == wanted
    or (school.editions.last()?.equivalents.get(wanted) is some(others) and others.has(taken))
}

pub spec fn can_be_taken(school: School, who: Apprentice, plan: Plan) -> Bool {
  every code, term in plan.terms {
    term >= school.term
      and term >= who.first_term
      and term <= who.last_term
      and taught(school, code, term) is not none
      and who.passes.get(code) is none
  }
}

pub spec fn has_prerequisites_first(school: School, who: Apprentice, plan: Plan) -> Bool {
  every code, term in plan.terms {
    if taught(school, code, term) is some(course) {
      every needed in course.prerequisites {
        (any taken, pass in who.passes { stands_for(school, taken, needed) and pass.term < term })
          or any taken, earlier in plan.terms {
            stands_for(school, taken, needed) and earlier < term
          }
      }
    }
  }
}

// What one of a plan's courses adds to a term's workload.
spec fn load(school: School, step: MapEntry<Code, Term>, term: Term) -> Int {
  if step.value == term { taught(school, step.key, term)?.credits else 0 } else { 0 }
}

pub spec fn workload(school: School, who: Apprentice, plan: Plan, term: Term) -> Int {
  planned = plan.terms.entry_list().sum(step => load(school, step, term))
  planned + who.passes.values().sum(pass => if pass.term == term { pass.credits } else { 0 })
}

pub spec fn fits_workload(school: School, who: Apprentice, plan: Plan) -> Bool {
  every _, term in plan.terms {
    workload(school, who, plan, term) <= who.max_credits_per_term
  }
}

// The second half stops a course and its equivalent from earning the same credits twice.
pub spec fn spends_each_course_once(plan: Plan) -> Bool {
  every i in 0..plan.uses.size {
    every j in 0..i {
      plan.uses[i].course != plan.uses[j].course
        and plan.uses[i].counts_as != plan.uses[j].counts_as
    }
  }
}

spec fn promised_credits(own: Catalog, code: Code) -> Int { own.courses.get(code)?.credits else 0 }

pub spec fn earned(own: Catalog, plan: Plan, position: Int) -> Int {
  plan.uses.sum(use => if use.requirement == position {
    promised_credits(own, use.counts_as)
  } else {
    0
  })
}

pub spec fn owed(own: Catalog, requirement: Requirement) -> Int {
  requirement.credits else requirement.courses.sum(code => promised_credits(own, code))
}

pub spec fn meets_requirements(school: School, who: Apprentice, plan: Plan) -> Bool {
  own = school.edition(who.edition) else return false
  program = own.programs.get(who.program) else return false
  required = program.requirements
  are_uses_fair = every use in plan.uses {
    use.requirement < required.size
      and required[use.requirement].courses.has(use.counts_as)
      and stands_for(school, use.course, use.counts_as)
      and (who.passes.has(use.course) or plan.terms.has(use.course))
  }

  are_uses_fair and every i in 0..required.size { earned(own, plan, i) >= owed(own, required[i]) }
}

// The harms that these promises are meant to rule out, stated without their details.

// Someone who has passed nothing and has no terms left is never told that they can finish.
pub proof fn nothing_comes_from_nothing(school: School, who: Apprentice, plan: Plan) {
  require who.passes.is_empty() and who.last_term < school.term
  require school.edition(who.edition) is some(own)
    and own.programs.get(who.program) is some(program)
    and any requirement in program.requirements { owed(own, requirement) > 0 }
  claim not are_kept(school, who, plan)
}

// Whatever a new edition does to courses and programs, what counted before it still counts.
pub proof fn new_edition_takes_nothing_away(
  before: School,
  after: School,
  who: Apprentice,
  plan: Plan,
) {
  require before.editions.last() is some(latest)
    and after.editions.last() is some(new)
    and identical(after.editions[..after.editions.size - 1], before.editions[..])
    and new.year > who.edition
    and new.can_follow(latest)
  claim if meets_requirements(before, who, plan) { meets_requirements(after, who, plan) }
}

// Passing one of a plan's courses, in its term, leaves the rest of the plan working.
pub proof fn passing_breaks_no_plan(
  school: School,
  before: Apprentice,
  after: Apprentice,
  plan: Plan,
  code: Code,
) {
  require are_kept(school, before, plan)
  require identical(after, Apprentice { ..before, passes: after.passes })
  require plan.terms.get(code) is some(term)
    and taught(school, code, term) is some(course)
    and after.passes.entry_list()
      == before.passes.entry_list()
        + [MapEntry { key: code, value: Pass { term, credits: course.credits } }]
  claim are_kept(school, after, plan.remainder(after))

  rest = plan.remainder(after)
  prove every other: Code {
    other == code or after.passes.get(other) == before.passes.get(other)
  }

  prove after.passes.get(code)?.term == plan.terms.get(code)
  prove every other: Code {
    other == code or rest.terms.get(other) == plan.terms.get(other)
  }

  prove can_be_taken(school, after, rest)
  prove every taken, pass in before.passes { after.passes.get(taken) == pass }
  prove every taken, term in plan.terms {
    rest.terms.get(taken) == term or after.passes.get(taken)?.term == term
  }

  prove every taken, term in rest.terms { plan.terms.get(taken) == term }
  prove has_prerequisites_first(school, after, rest)
  prove meets_requirements(school, after, rest)
  steps = plan.terms.entry_list()
  at = map_index(steps, code)
  prove at >= 0 and steps[at].value == plan.terms.get(code)
  prove every i, step in steps { after.passes.has(step.key) == (i == at) }
  prove rest.terms.entry_list() == steps.filter(step => not after.passes.has(step.key))
  prove every _, term in rest.terms {
    workload(school, after, rest, term) == workload(school, before, plan, term)
  } by {
    filter_sum(steps, step => not after.passes.has(step.key), step => load(school, step, term))
    sum_differs_at(
      steps,
      at,
      step => load(school, step, term),
      step => if not after.passes.has(step.key) { load(school, step, term) } else { 0 },
    )
  }
}

// So does moving on from a term in which it has nothing left.
pub proof fn moving_on_breaks_no_plan(school: School, who: Apprentice, plan: Plan, next: Term) {
  require are_kept(school, who, plan) and every _, term in plan.terms { term >= next }
  claim are_kept(School { ..school, term: next }, who, plan)
}

pub spec fn teaches_all_of(after: School, before: School) -> Bool {
  every code: Code {
    every term: Term {
      if term >= before.term and taught(before, code, term) is not none {
        taught(after, code, term) == taught(before, code, term)
      }
    }
  }
}

// Adding last runs to the newest edition breaks no plan, if those that are ahead stay where they
// are.
pub proof fn more_runs_break_no_plan(before: School, after: School, who: Apprentice, plan: Plan) {
  require after.term == before.term and after.editions.size == before.editions.size
  require identical(after.extra_runs, before.extra_runs)
  require every i in 0..before.editions.size - 1 {
    identical(after.editions[i], before.editions[i])
  }

  require before.editions.last() is some(draft)
    and after.editions.last() is some(amended)
    and identical(amended.value, Catalog { ..draft.value, last_runs: amended.last_runs })
    and every code, term in draft.last_runs {
      if draft.is_ahead(term, before.term) { amended.last_runs.get(code) == term }
    }

  require are_kept(before, who, plan)
  claim are_kept(after, who, plan)

  prove teaches_all_of(after, before)
  prove can_be_taken(after, who, plan)
  prove has_prerequisites_first(after, who, plan)
  prove every _, term in plan.terms {
    workload(after, who, plan, term) == workload(before, who, plan, term)
  }
}

pub spec fn only_adds_extra_runs(after: School, before: School) -> Bool {
  identical(after, School { ..before, extra_runs: after.extra_runs }) and every run: Run {
    if before.has_extra(run) { after.has_extra(run) }
  }
}

// Nor does adding extra runs.
pub proof fn extra_runs_break_no_plan(before: School, after: School, who: Apprentice, plan: Plan) {
  require only_adds_extra_runs(after, before) and are_kept(before, who, plan)
  claim are_kept(after, who, plan)

  prove every course: Code {
    every term: Term {
      if before.has_extra(Run { course, term }) { after.has_extra(Run { course, term }) }
    }
  }

  prove teaches_all_of(after, before)
  prove can_be_taken(after, who, plan)
  prove has_prerequisites_first(after, who, plan)
  prove every _, term in plan.terms {
    workload(after, who, plan, term) == workload(before, who, plan, term)
  }
}

// A valid plan has no course that's been passed, so all of it is left.
pub proof fn valid_plan_is_all_left(school: School, who: Apprentice, plan: Plan) {
  require are_kept(school, who, plan)
  claim are_kept(school, who, plan.remainder(who))

  steps = plan.terms.entry_list()
  prove plan.remainder(who).terms.entry_list() == steps
}

// Maps that are equal may be in different orders, which makes no difference to a plan.
pub proof fn equal_records_keep_a_plan(
  school: School,
  same_school: School,
  who: Apprentice,
  same_who: Apprentice,
  plan: Plan,
) {
  require school == same_school and who == same_who and are_kept(school, who, plan)
  claim are_kept(same_school, same_who, plan)

  permutation_of_equal_maps(who.passes, same_who.passes)
  prove teaches_all_of(same_school, school)
  prove every taken: Code {
    every wanted: Code {
      stands_for(same_school, taken, wanted) == stands_for(school, taken, wanted)
    }
  }

  prove can_be_taken(same_school, same_who, plan)
  prove has_prerequisites_first(same_school, same_who, plan)
  prove every _, term in plan.terms {
    workload(same_school, same_who, plan, term) == workload(school, who, plan, term)
  }

  if school.edition(who.edition) is some(own) and same_school.edition(who.edition) is some(same) {
    equal_catalogs_give_equal_credits(own.value, same.value, plan)
  }
}

proof fn equal_catalogs_give_equal_credits(own: Catalog, same: Catalog, plan: Plan) {
  require own == same
  claim every position: Int { earned(own, plan, position) == earned(same, plan, position) }
  claim every required: Requirement { owed(own, required) == owed(same, required) }

  prove every code: Code { promised_credits(own, code) == promised_credits(same, code) }
}
