// One year's catalog, whether it's a draft or a published edition.
import graph { Graph }
import json { Json }
import ./promises
import ./terms { Term, TermOfYear, Year }

pub const max_courses = 2_000
pub const max_programs = 200
pub const max_equivalents = 10  // for each course
pub const max_listed = 200      // in all of a program's requirements together

fn is_code(text: Str) -> Bool {
  1 <= text.size <= 16 and text.bytes.all(byte => byte is 'A'..='Z' | '0'..='9' | '-')
}

// There's only one way to spell a code, so two spellings can't become two courses.
pub type Code = Text where is_code(it), "must be 1 to 16 capital letters, digits or dashes"
pub type Title = Text where 1 <= it.size <= 200
pub type Credits = Int where 1 <= it <= 60

pub type Prerequisites = List<Code> where it.size <= 10, "can list at most 10 courses"
pub type Terms = List<TermOfYear> where it.size <= terms.terms_per_year, "lists too many terms"

pub data Course is Json {
  title: Title,
  credits: Credits,
  prerequisites: Prerequisites = [],
  terms: Terms = [],
  retired: Bool = false,  // A retired course doesn't run in its `terms`.
}

pub type Listed = List<Code>
  where not it.is_empty() and Set.of(it).size == it.size, "must list some courses, each once"

pub type RequiredCredits = Int where 1 <= it <= 1_000

// So many credits from these courses. If `credits` is none, it takes all of them.
pub data Requirement is Json { name: Title, courses: Listed, credits: RequiredCredits? = none }

pub type Requirements = List<Requirement> where not it.is_empty(), "can't be empty"

pub data Program is Json { title: Title, requirements: Requirements }

pub data Catalog is Json {
  year: Year,
  courses: Map<Code, Course> = Map(),
  equivalents: Map<Code, List<Code>> = Map(),  // Each pair is here under both of its courses.
  programs: Map<Code, Program> = Map(),
  last_runs: Map<Code, Term> = Map(),  // The one term in which each of these retired courses runs.
}

// Starts the draft of a later year. It keeps the last runs that were announced for then or later.
pub fn Catalog.draft_for(self, year: Year) -> Catalog {
  claim identical(result, Catalog { ..self, year, last_runs: result.last_runs })
  claim every code, term in @last_runs {
    if term.year() >= year { result.last_runs.get(code) == term }
  }

  var draft = Catalog { ..self, year }
  draft.last_runs.retain((_, term) => term.year() >= year)
  draft
}

// The retired courses that have no last run in this term or a later one.
pub fn Catalog.retired_without_run(self, from: Term) -> List<Code> {
  @courses.keys().filter(code => {
    @courses[code].retired and (@last_runs.get(code) is not some(term) or term < from)
  })
}

// A release may add a last run only for a retired course that has none ahead, and only in a term
// that's still ahead and in which this catalog is in force.
pub spec fn Catalog.may_add_run(self, code: Code, term: Term, now: Term) -> Bool {
  @courses.get(code)?.retired == true
    and @is_ahead(term, now)
    and not (@last_runs.get(code) is some(announced) and @is_ahead(announced, now))
}

pub spec fn Catalog.is_ahead(self, term: Term, now: Term) -> Bool {
  term >= now and term.year() >= @year
}

pub fn Catalog.are_equivalent(self, a: Code, b: Code) -> Bool {
  @equivalents.get(a) is some(others) and others.has(b)
}

pub spec fn Catalog.pairs_both_ways(self) -> Bool {
  every a: Code {
    every b: Code { @are_equivalent(a, b) == @are_equivalent(b, a) }
  }
}

spec fn is_same_pair(a: Code, b: Code, x: Code, y: Code) -> Bool {
  (x == a and y == b) or (x == b and y == a)
}

pub fn Catalog.pair(edit self, a: Code, b: Code) {
  // It adds both directions, and no other pair, so equivalents don't chain.
  claim every x: Code {
    every y: Code {
      @are_equivalent(x, y) == ((old self).are_equivalent(x, y) or is_same_pair(a, b, x, y))
    }
  }

  @equivalents.get_or_insert(a, []).push_unique(b)
  @equivalents.get_or_insert(b, []).push_unique(a)
}

pub fn Catalog.unpair(edit self, a: Code, b: Code) {
  claim every x: Code {
    every y: Code {
      @are_equivalent(x, y) == ((old self).are_equivalent(x, y) and not is_same_pair(a, b, x, y))
    }
  }

  if edit @equivalents.get(a) is some(others) { others.retain(other => other != b) }
  if edit @equivalents.get(b) is some(others) { others.retain(other => other != a) }
  @equivalents.retain((_, others) => not others.is_empty())
}

// The credits of one of this catalog's courses.
pub fn Catalog.credits_of(self, code: Code) -> Credits { @courses[code].credits }

// The credits that one of this catalog's requirements asks for.
pub fn Catalog.credits_required(self, requirement: Requirement) -> Int {
  claim result == promises.owed(self, requirement)

  requirement.credits else @credits_listed(requirement)
}

fn Catalog.credits_listed(self, requirement: Requirement) -> Int {
  var total = 0
  for code in requirement.courses { total += @credits_of(code) }
  total
}

// What's wrong with a catalog, and the code of the course or program where it shows.
pub data Flaw { kind: FlawKind, code: Code }

pub type FlawKind =
  | too_many_courses
  | no_terms
  | unknown_prerequisite
  | prerequisite_cycle
  | too_many_equivalents
  | unknown_equivalent
  | too_many_programs
  | too_many_listed
  | unknown_course
  | too_few_credits
  | not_retired
  | early_last_run
  | published_course
  | published_equivalent

pub fn Catalog.flaw(self) -> Flaw? {
  @course_flaw() else @equivalent_flaw() else @program_flaw() else @last_run_flaw()
}

fn Catalog.course_flaw(self) -> Flaw? {
  codes = @courses.keys()
  if codes.get(max_courses) is some(code) { return Flaw { kind: :too_many_courses, code } }

  for code, course in @courses {
    if course.terms.is_empty() and not course.retired { return Flaw { kind: :no_terms, code } }
    if not @has_courses(course.prerequisites) { return Flaw { kind: :unknown_prerequisite, code } }
  }

  @course_on_cycle().map(code => Flaw { kind: :prerequisite_cycle, code })
}

fn Catalog.equivalent_flaw(self) -> Flaw? {
  for code, others in @equivalents {
    if others.size > max_equivalents { return Flaw { kind: :too_many_equivalents, code } }
    if not @has_courses(others) { return Flaw { kind: :unknown_equivalent, code } }
  }

  none
}

fn Catalog.program_flaw(self) -> Flaw? {
  if @programs.keys().get(max_programs) is some(code) {
    return Flaw { kind: :too_many_programs, code }
  }

  for code, program in @programs {
    listed = program.requirements.sum(requirement => requirement.courses.size)
    if listed > max_listed { return Flaw { kind: :too_many_listed, code } }

    for requirement in program.requirements {
      if not @has_courses(requirement.courses) { return Flaw { kind: :unknown_course, code } }
      if @credits_listed(requirement) < @credits_required(requirement) {
        return Flaw { kind: :too_few_credits, code }
      }
    }
  }

  none
}

fn Catalog.last_run_flaw(self) -> Flaw? {
  for code, term in @last_runs {
    if @courses.get(code)?.retired != true { return Flaw { kind: :not_retired, code } }
    if term.year() < @year { return Flaw { kind: :early_last_run, code } }
  }

  none
}

// Transcripts and older programs name the courses that were published, and an apprentice may have
// taken one course for another, so neither a course nor an equivalence is ever dropped.
pub fn Catalog.dropped_from(self, earlier: Catalog) -> Flaw? {
  claim (result is none) == @keeps_all_of(earlier)

  for code, _ in earlier.courses {
    if not @courses.has(code) { return Flaw { kind: :published_course, code } }
  }

  for code, others in earlier.equivalents {
    if not others.all(other => @are_equivalent(code, other)) {
      return Flaw { kind: :published_equivalent, code }
    }
  }

  none
}

pub spec fn Catalog.keeps_all_of(self, earlier: Catalog) -> Bool {
  @keeps_pairs_of(earlier) and every code: Code {
    if earlier.courses.has(code) { @courses.has(code) }
  }
}

pub spec fn Catalog.keeps_pairs_of(self, earlier: Catalog) -> Bool {
  every a: Code {
    every b: Code {
      if earlier.are_equivalent(a, b) { @are_equivalent(a, b) }
    }
  }
}

// Whether this is the draft, apart from its last runs.
pub fn Catalog.is_edition_of(self, draft: Catalog) -> Bool {
  claim if result {
    @year == draft.year and @keeps_all_of(draft) and draft.keeps_pairs_of(self)
  }

  Catalog { year, courses, equivalents, programs, last_runs: _ } = draft
  @year == year and @courses == courses and @equivalents == equivalents and @programs == programs
}

pub fn Catalog.can_follow(self, earlier: Catalog) -> Bool {
  @year > earlier.year and @dropped_from(earlier) is none
}

fn Catalog.has_courses(self, codes: [Code]) -> Bool { codes.all(code => @courses.has(code)) }

// Returns a course that is its own prerequisite, however indirectly.
fn Catalog.course_on_cycle(self) -> Code? {
  codes = @courses.keys()
  var positions = Map<Code, Int>()
  for position, code in codes { positions[code] = position }

  needs = Graph.of(codes, (edges, code) => {
    edges.add_all(@courses[code].prerequisites.map(needed => positions[needed]))
  })

  _ = needs.reverse_toposort() catch cycle { return codes[cycle.nodes[0]] }
  none
}
