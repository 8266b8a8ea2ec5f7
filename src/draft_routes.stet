// The routes for drafting the next edition.
import error
import json { Json }
import server/http { Created, Reply, Request, Response }
import server/verbs { Verbs }
import ./catalog { Catalog, Code, Course, Flaw, Program }
import ./roles { Coordinator, Instructor }
import ./state { database, write_as }
import ./terms { Term, Year }

pub fn add_routes(edit router: http.Router<Text>) {
  router.write("POST /draft", open)
  router.read("GET /draft", show)
  router.write("DELETE /draft", discard)

  // allow(mass-assignment): An instructor writes every field of a course.
  router.write("PUT /draft/courses/:code", put_course)
  router.write("DELETE /draft/courses/:code", remove_course)
  router.write("PUT /draft/equivalents/:code/:other", pair)
  router.write("DELETE /draft/equivalents/:code/:other", unpair)

  // allow(mass-assignment): An instructor writes every field of a program.
  router.write("PUT /draft/programs/:code", put_program)
  router.write("DELETE /draft/programs/:code", remove_program)
  router.write("PUT /draft/last-runs/:code", put_last_run)
  router.write("DELETE /draft/last-runs/:code", remove_last_run)
}

data NewDraft is Json { year: Year }

fn open(by: Coordinator, request: Request, new: NewDraft) -> Response {
  write_as(by, request, (state, _) => {
    if state.draft.year() is not none {
      fail error.conflict("a draft is already open", code: "draft_open")
    }

    // A mistyped year would shut out every year before it, once it was published.
    if new.year > state.current_term().year() + 1 {
      fail error.conflict("a draft can be for next year at the latest", code: "bad_year")
    }

    draft = match state.latest_edition() {
      none => Catalog { year: new.year }
      some(latest) if latest.year < new.year => latest.draft_for(new.year)
      some(_) => fail error.conflict("a draft must follow the latest edition", code: "bad_year")
    }

    state.draft.save(draft)
    Created(draft).respond()
  })
}

fn show(_: Instructor, request: Request) -> Response {
  database.read(request, state => http.json_of(200, state.whole_draft()))
}

fn discard(by: Coordinator, request: Request) -> Response {
  write_as(by, request, (state, _) => {
    year = state.draft_year()
    state.draft.discard()
    _ = state.exceptions.remove_range(:under(year))
    http.empty(204)
  })
}

// Saves an edit to the draft, unless that would leave it with a flaw.
inline fn revise(
  by: Instructor,
  request: Request,
  make_edit: fn(edit Catalog) fails error.Error,
) -> Response {
  write_as(by, request, (state, _) => {
    var draft = state.whole_draft()
    make_edit(edit draft)
    if state.latest_edition() is some(latest) and draft.dropped_from(latest) is some(flaw) {
      fail refusal(flaw)
    }

    if draft.flaw() is some(flaw) { fail refusal(flaw) }
    state.draft.save(draft)
    http.empty(204)
  })
}

fn refusal(flaw: Flaw) -> error.Error {
  reason: error.Sentence = match flaw.kind {
    :too_many_courses => "a catalog can have at most {catalog.max_courses} courses"
    :no_terms => "needs a term, unless it's retired"
    :unknown_prerequisite => "would have a prerequisite that isn't in the catalog"
    :prerequisite_cycle => "would be its own prerequisite"
    :too_many_equivalents => "can have at most {catalog.max_equivalents} equivalents"
    :unknown_equivalent => "would have an equivalent that isn't in the catalog"
    :too_many_programs => "a catalog can have at most {catalog.max_programs} programs"
    :too_many_listed => "can list at most {catalog.max_listed} courses"
    :unknown_course => "would require a course that isn't in the catalog"
    :too_few_credits => "would have a requirement for more credits than its courses have"
    :not_retired => "must be a retired course for as long as it has a last run"
    :early_last_run => "can't have its last run before the draft's year"
    :published_course => "has been published, so it can only be retired"
    :published_equivalent => "has been published with that equivalent"
  }

  error.with_field(error.conflict(reason, code: "{flaw.kind}"), flaw.code)
}

fn remove<T>(edit entries: Map<Code, T>, code: Code) { _ = error.found(entries.swap_remove(code)) }

fn put_course(by: Instructor, request: Request, code: Code, course: Course) -> Response {
  revise(by, request, draft => draft.courses[code] = course)
}

fn remove_course(by: Instructor, request: Request, code: Code) -> Response {
  revise(by, request, draft => remove(edit draft.courses, code))
}

fn pair(by: Instructor, request: Request, code: Code, other: Code) -> Response {
  error.check(code != other, "a course can't be paired with itself")
  revise(by, request, draft => draft.pair(code, other))
}

fn unpair(by: Instructor, request: Request, code: Code, other: Code) -> Response {
  revise(by, request, draft => {
    if not draft.are_equivalent(code, other) { fail error.not_found() }
    draft.unpair(code, other)
  })
}

fn put_program(by: Instructor, request: Request, code: Code, program: Program) -> Response {
  revise(by, request, draft => draft.programs[code] = program)
}

fn remove_program(by: Instructor, request: Request, code: Code) -> Response {
  revise(by, request, draft => remove(edit draft.programs, code))
}

data LastRun is Json { term: Term }

fn put_last_run(by: Instructor, request: Request, code: Code, run: LastRun) -> Response {
  revise(by, request, draft => draft.last_runs[code] = run.term)
}

fn remove_last_run(by: Instructor, request: Request, code: Code) -> Response {
  revise(by, request, draft => remove(edit draft.last_runs, code))
}
