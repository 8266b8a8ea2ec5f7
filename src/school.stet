// The editions and the extra runs, and what they offer in a term.
import ./catalog { Catalog, Code, Course }
import ./terms { Term, Year }

const max_extra_runs = 1_000  // that aren't past

pub data Run { course: Code, term: Term }

// `term` is the current one. `extra_runs` has the terms of each course's, leaving out past ones.
pub data School { editions: List<Frozen<Catalog>>, term: Term, extra_runs: Map<Code, List<Term>> }
  where are_in_order(editions)

pub fn are_in_order(editions: [Frozen<Catalog>]) -> Bool {
  every j in 0..editions.size {
    every i in 0..j { editions[i].year < editions[j].year }
  }
}

pub fn School.with_edition(self, newest: Frozen<Catalog>) -> School {
  School { editions: @editions + [newest], term: @term, extra_runs: @extra_runs }
}

pub spec fn School.has_extra(self, run: Run) -> Bool {
  @extra_runs.get(run.course) is some(terms) and terms.has(run.term)
}

pub fn School.with_runs(self, runs: [Run]) -> School {
  claim identical(result, School { ..self, extra_runs: result.extra_runs })
  claim every run: Run { result.has_extra(run) == (@has_extra(run) or runs.has(run)) }

  var school = copy self
  for run in runs {
    school.extra_runs.get_or_insert(run.course, []).push(run.term)
  }

  school
}

pub fn School.without_run(self, run: Run) -> School {
  claim identical(result, School { ..self, extra_runs: result.extra_runs })
  claim every other: Run {
    result.has_extra(other) == (@has_extra(other) and other != run)
  }

  var school = copy self
  if edit school.extra_runs.get(run.course) is some(terms) {
    terms.retain(term => term != run.term)
  }

  school
}

pub fn School.edition(self, year: Year) -> read Frozen<Catalog>? {
  claim if result is some(found) { found.year == year }
  claim every edition in @editions {
    if edition.year == year { result is some(found) and identical(found, edition) }
  }

  claim (result is none) == every edition in @editions { edition.year != year }

  @editions.last_where(edition => edition.year == year)
}

// An edition is in force from the start of its year until that of the next edition's.
pub fn School.edition_in(self, term: Term) -> read Frozen<Catalog>? {
  claim (result is none) == every edition in @editions { edition.year > term.year() }
  claim if result is some(found) {
    found.year <= term.year() and any i in 0..@editions.size {
      identical(@editions[i], found)
        and every later in i + 1..@editions.size { @editions[later].year > term.year() }
    }
  }

  claim if result is some(found) {
    every other in @editions { other.year <= found.year or other.year > term.year() }
  }

  @editions.last_where(edition => edition.year <= term.year())
}

// Returns a course as it's taught in a term, or none if it doesn't run then.
pub fn School.offering(self, code: Code, term: Term) -> read Course? {
  edition = try @edition_in(term)
  course = try edition.courses.get(code)
  if runs_in(edition, code, course, term) or @extra_terms(code).has(term) { course } else { none }
}

fn runs_in(edition: Catalog, code: Code, course: Course, term: Term) -> Bool {
  is_regular = not course.retired and course.terms.has(term.place())
  is_regular or edition.last_runs.get(code) == term
}

// Whether a course runs in a term without an extra run.
pub fn School.edition_runs(self, code: Code, term: Term) -> Bool {
  edition = @edition_in(term) else return false
  edition.courses.get(code) is some(course) and runs_in(edition, code, course, term)
}

// Whether a course is retired in a term, and has no run in it.
pub fn School.is_dormant(self, code: Code, term: Term) -> Bool {
  @edition_in(term)?.courses.get(code)?.retired == true and @offering(code, term) is none
}

pub fn School.extra_terms(self, code: Code) -> [Term] { @extra_runs.get(code) else return [] }

// How many more extra runs can be scheduled. Putting the term back can leave more than the limit.
pub fn School.room_for_runs(self) -> Size {
  max(max_extra_runs - @extra_runs.values().sum(terms => terms.size), 0)
}

// No equivalence is ever withdrawn, so the newest edition has them all.
pub fn School.equivalents_of(self, code: Code) -> [Code] {
  newest = @editions.last() else return []
  newest.equivalents.get(code) else return []
}
