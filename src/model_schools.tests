// Random schools of several editions, which are small enough for the model.
import random
import ./apprentice { Apprentice, Pass }
import ./candidate { Candidate }
import ./catalog { Catalog, Code, Course, Program, Requirement }
import ./model { Model, all_codes, number_of }
import ./samples { course, requirement, school_of }
import ./school { Run }
import ./terms { Term, TermOfYear, Year, term_of }

pub const programs: List<Code> = ["WELD", "FIT"]

fn random_course(edit rng: random.Rng, code: Code) -> Course {
  var places: List<TermOfYear> = [1 + rng.below(3)], needs = List<Code>()
  for _ in 0..rng.below(4) { places.push_unique(1 + rng.below(3)) }
  for other in all_codes {
    if other < code and rng.below(5) == 0 { needs.push(other) }
  }

  course(places, needs, 1 + rng.below(3))
}

fn random_program(edit rng: random.Rng, codes: [Code]) -> Program {
  var required = List<Requirement>()
  for _ in 0..=rng.below(2) {
    var listed = copy codes
    rng.shuffle(edit listed)
    listed.truncate(1 + rng.below(3))
    required.push(
      requirement(listed, if rng.below(3) == 0 { none } else { 1 + rng.below(listed.size) })
    )
  }

  Program { title: "A program", requirements: required }
}

// There are four courses in 2026, and one more each year.
pub fn revise(edit draft: Catalog, edit rng: random.Rng) {
  codes = all_codes[..4 + draft.year - 2026]
  for code in codes {
    if not draft.courses.has(code) or (not draft.courses[code].retired and rng.below(4) == 0) {
      draft.courses[code] = random_course(edit rng, code)
    } else if rng.below(3) == 0 {
      draft.courses[code].retired = true
    }
  }

  (a, b) = (codes[rng.below(codes.size)], codes[rng.below(codes.size)])
  if a != b and rng.below(2) == 0 { draft.pair(a, b) }
  for code in programs { draft.programs[code] = random_program(edit rng, codes) }
  expect draft.flaw() is none
}

pub fn recruit(edit rng: random.Rng, program: Code, edition: Year) -> Candidate {
  who = Apprentice {
    name: "{program} {edition}",
    program,
    edition,
    first_term: term_of(edition, 1 + rng.below(3)),
    last_term: term_of(edition + 1 + rng.below(2031 - edition), 1 + rng.below(3)),
    max_credits_per_term: 2 + rng.below(4),
  }

  samples.candidate(who, who.name)
}

// An apprentice under the 2026 edition who is there for at most three terms, in 2027 or just after.
pub fn brief_recruit(edit rng: random.Rng, id: Str) -> Candidate {
  first_term = term_of(2027, 1 + rng.below(3))
  who = Apprentice {
    name: id,
    program: programs[rng.below(programs.size)],
    edition: 2026,
    first_term,
    last_term: Term(Int(first_term) + [0, 0, 1, 2][rng.below(4)]),
    max_credits_per_term: 3 + rng.below(3),
  }

  samples.candidate(who, id)
}

// The apprentice passes half of the planned courses whose terms are over.
pub fn study(
  edit student: Candidate,
  editions: [Catalog],
  extra_runs: [Run],
  now: Term,
  edit rng: random.Rng,
) {
  given = copy student.earlier.first() else return
  for code, term in given.terms {
    if term >= now or rng.below(2) == 0 { continue }
    taken = Model { editions, extra_runs, who: student.who }.taught(code, number_of(term))
      else panic("a planned course runs")
    student.who.passes[code] = Pass { term, credits: taken.credits }
  }
}

// Adds this many runs of the newest edition's courses, in the four terms from `now`.
pub fn schedule_runs(
  edit runs: List<Run>,
  count: Int,
  newest: Catalog,
  now: Term,
  edit rng: random.Rng,
) {
  codes = newest.courses.keys()
  for _ in 0..count {
    runs.push_unique(Run {
      course: codes[rng.below(codes.size)],
      term: Term(Int(now) + rng.below(4)),
    })
  }
}

// A school between releases, where the 2028 edition may not be in force yet.
pub data Interim {
  editions: List<Catalog>,
  extra_runs: List<Run>,
  now: Term,
  candidates: List<Candidate>,
}

pub fn draw_interim(seed: Int) -> Interim {
  var rng = random.new(seed), editions: List<Catalog> = [Catalog { year: 2026 }]
  revise(edit editions[0], edit rng)
  for year in 2027..=2028 {
    var next = editions[editions.size - 1].draft_for(year)
    for code in next.courses.keys() {
      if rng.below(3) == 0 { next.courses[code].retired = not next.courses[code].retired }
    }

    next.last_runs.clear()
    revise(edit next, edit rng)
    for code in next.courses.keys() {
      if next.courses[code].retired and rng.below(2) == 0 {
        next.last_runs[code] = term_of(year, 1 + rng.below(3))
      }
    }

    editions.push(next)
  }

  now = term_of(2027, 1 + rng.below(3))
  var extra_runs = List<Run>()
  schedule_runs(edit extra_runs, rng.below(4), editions[1], now, edit rng)
  candidates = List.filled_by(6, at => {
    var student = brief_recruit(edit rng, "{at}")
    student.who = Apprentice {
      ..student.who,
      last_term: Term(Int(student.who.last_term) + rng.below(3)),
    }

    student.has_exception = rng.below(6) == 0
    if rng.below(2) == 0 {
      student.who.passes[all_codes[rng.below(4)]] = Pass { term: term_of(2026, 1), credits: 1 }
    }

    student
  })

  Interim { editions, extra_runs, now, candidates }
}

pub fn Interim.school(self) -> school.School { school_of(@editions, "{@now}", @extra_runs) }

pub fn Interim.can_finish(self, who: Apprentice, more_runs: [Run] = []) -> Bool {
  Model { editions: @editions, extra_runs: @extra_runs + more_runs, who }.can_finish(@now)
}

pub fn Interim.earliest_last_term(self, who: Apprentice) -> Term? {
  for term in Int(who.last_term) + 1..Int(who.first_term) + 30 {
    if @can_finish(Apprentice { ..copy who, last_term: Term(term) }) { return Term(term) }
  }

  none
}

// Every run that could be suggested, up to the end of 2029.
pub fn Interim.possible_runs(self) -> List<Run> {
  model = Model { editions: @editions, extra_runs: @extra_runs, who: @candidates[0].who }
  var runs = List<Run>()
  for term in Int(@now)..=Int(term_of(2029, 3)) {
    number = number_of(Term(term))
    for code, offered in @editions[min(number / 3, 2)].courses {
      if offered.retired and model.taught(code, number) is none {
        runs.push(Run { course: code, term: Term(term) })
      }
    }
  }

  runs
}
