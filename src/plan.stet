// A finishing plan, and the check that decides whether one is valid. Nothing relies on the search
// that proposed it.
import ./apprentice { Apprentice }
import ./catalog { Catalog, Code, Requirement }
import ./promises
import ./school { School }
import ./terms { Term }

// Spends a course, passed or planned, on the requirement at this position in the program.
// `counts_as` is what that requirement lists, which is the course itself or an equivalent.
pub data Use { course: Code, counts_as: Code, requirement: Size }

// `terms` has the courses that are still to be taken. One that's only a prerequisite has no use.
pub data Plan { terms: Map<Code, Term> = Map(), uses: List<Use> = [] }

// The plan without the courses that have been passed since it was made.
pub fn Plan.remainder(self, who: Apprentice) -> Plan {
  claim result.uses == @uses
  claim every code: Code {
    result.terms.get(code) == if who.passes.has(code) { none } else { @terms.get(code) }
  }

  var rest = copy self
  rest.terms.retain((code, _) => not who.passes.has(code))
  rest
}

pub fn Plan.is_valid(self, school: School, who: Apprentice) -> Bool {
  claim result == promises.are_kept(school, who, self)

  @can_be_taken(school, who)
    and @has_prerequisites_first(school, who)
    and @fits_workload(school, who)
    and @spends_each_course_once()
    and @meets_requirements(school, who)
}

fn Plan.can_be_taken(self, school: School, who: Apprentice) -> Bool {
  claim result == promises.can_be_taken(school, who, self)

  @terms.all((code, term) => {
    max(school.term, who.first_term) <= term <= who.last_term
      and school.offering(code, term) is not none
      and not who.passes.has(code)
  })
}

fn Plan.has_prerequisites_first(self, school: School, who: Apprentice) -> Bool {
  claim result == promises.has_prerequisites_first(school, who, self)

  @terms.all((code, term) => {
    course = school.offering(code, term) else return true
    course.prerequisites.all(needed => {
      @is_done_before(who, needed, term)
        or school.equivalents_of(needed).any(other => @is_done_before(who, other, term))
    })
  })
}

fn Plan.is_done_before(self, who: Apprentice, code: Code, term: Term) -> Bool {
  (who.passes.get(code) is some(pass) and pass.term < term)
    or (@terms.get(code) is some(planned) and planned < term)
}

fn Plan.fits_workload(self, school: School, who: Apprentice) -> Bool {
  claim result == promises.fits_workload(school, who, self)

  Set.of(@terms.values()).all(term => @workload(school, who, term) <= who.max_credits_per_term)
}

fn Plan.workload(self, school: School, who: Apprentice, term: Term) -> Int {
  claim result == promises.workload(school, who, self, term)

  var total = 0
  for code, planned in @terms {
    if planned == term and school.offering(code, term) is some(course) { total += course.credits }
  }

  for _, pass in who.passes {
    if pass.term == term { total += pass.credits }
  }

  total
}

fn Plan.spends_each_course_once(self) -> Bool {
  claim result == promises.spends_each_course_once(self)

  var spent = Set<Code>(), counted = Set<Code>()
  for at, use in @uses {
    invariant every code in spent {
      any j in 0..at { @uses[j].course == code }
    }

    invariant every code in counted {
      any j in 0..at { @uses[j].counts_as == code }
    }

    if spent.has(use.course) or counted.has(use.counts_as) { return false }
    spent.add(use.course)
    counted.add(use.counts_as)
  }

  true
}

fn Plan.meets_requirements(self, school: School, who: Apprentice) -> Bool {
  claim result == promises.meets_requirements(school, who, self)

  own = school.edition(who.edition) else return false
  program = own.programs.get(who.program) else return false
  for use in @uses {
    requirement = program.requirements.get(use.requirement) else return false
    is_held = who.passes.has(use.course) or @terms.has(use.course)
    is_alike = use.course == use.counts_as or school.equivalents_of(use.counts_as).has(use.course)
    if not (is_held and is_alike and requirement.courses.has(use.counts_as)) { return false }
  }

  for position, requirement in program.requirements {
    if @credits_toward(own, position) < own.credits_required(requirement) { return false }
  }

  true
}

// A course earns what the apprentice's own edition promised for the one that it counts as.
fn Plan.credits_toward(self, own: Catalog, position: Size) -> Int {
  claim result == promises.earned(own, self, position)

  var total = 0
  for use in @uses {
    if use.requirement == position { total += own.credits_of(use.counts_as) }
  }

  total
}
