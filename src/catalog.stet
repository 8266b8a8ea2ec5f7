// One year's catalog, whether it's a draft or a published edition.
import graph { Graph }
import json { Json }
import ./terms { TermOfYear, Year }

pub const max_courses = 2_000

fn is_code(text: Str) -> Bool {
  1 <= text.size <= 16 and text.bytes.all(byte => byte is 'A'..='Z' | '0'..='9' | '-')
}

// There's only one way to spell a code, so two spellings can't become two courses.
pub type Code = Text where is_code(it), "must be 1 to 16 capital letters, digits or dashes"
pub type Title = Text where 1 <= it.size <= 200
pub type Credits = Int where 1 <= it <= 60

pub type Prerequisites = List<Code> where it.size <= 10, "can list at most 10 courses"
pub type Terms = List<TermOfYear> where it.size <= terms.terms_per_year, "lists too many terms"

pub data Course is Json {
  title: Title,
  credits: Credits,
  prerequisites: Prerequisites = [],
  terms: Terms = [],
  retired: Bool = false,  // A retired course doesn't run in its `terms`.
}

pub data Catalog is Json { year: Year, courses: Map<Code, Course> = Map() }

// What's wrong with a catalog, and the code of the course or program where it shows.
pub data Flaw { kind: FlawKind, code: Code }

pub type FlawKind = too_many_courses | no_terms | unknown_prerequisite | prerequisite_cycle

pub fn Catalog.flaw(self) -> Flaw? {
  codes = @courses.keys()
  if codes.get(max_courses) is some(code) { return Flaw { kind: :too_many_courses, code } }

  for code, course in @courses {
    if course.terms.is_empty() and not course.retired { return Flaw { kind: :no_terms, code } }
    if not @has_courses(course.prerequisites) { return Flaw { kind: :unknown_prerequisite, code } }
  }

  @course_on_cycle().map(code => Flaw { kind: :prerequisite_cycle, code })
}

fn Catalog.has_courses(self, codes: [Code]) -> Bool { codes.all(code => @courses.has(code)) }

// Returns a course that is its own prerequisite, however indirectly.
fn Catalog.course_on_cycle(self) -> Code? {
  codes = @courses.keys()
  var positions = Map<Code, Int>()
  for position, code in codes { positions[code] = position }

  needs = Graph.of(codes, (edges, code) => {
    edges.add_all(@courses[code].prerequisites.map(needed => positions[needed]))
  })

  _ = needs.reverse_toposort() catch cycle { return codes[cycle.nodes[0]] }
  none
}
