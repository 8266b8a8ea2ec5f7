// The routes for apprentices' records.
import error
import json { Json }
import server/http { Request, Response, SignedIn }
import server/members
import server/verbs { Verbs }
import ./accounts
import ./apprentice { Apprentice, Pass, Status }
import ./catalog { Catalog, Code, Credits }
import ./planner
import ./roles { Coordinator }
import ./state { database, GivenPlans, write_as }
import ./terms { Term, Year }

pub fn add_routes(edit router: http.Router<Text>) {
  router.read("GET /me", show_own)
  router.write("POST /apprentices", enroll)
  router.read("GET /apprentices", list)
  router.read("GET /apprentices/:id", show)
  router.write("PATCH /apprentices/:id", amend)
  router.write("DELETE /apprentices/:id", remove)
  router.write("PUT /apprentices/:id/passes/:code", record_pass)
  router.write("DELETE /apprentices/:id/passes/:code", remove_pass)
}

data Record is Json {
  id: Text,
  name: Text,
  program: Code,
  edition: Year,
  first_term: Term,
  last_term: Term,
  max_credits_per_term: Credits,
  status: Status,
  passes: Map<Code, Pass>,
}

fn record_of(id: Str, who: Apprentice) -> Record {
  Apprentice {
    name,
    program,
    edition,
    first_term,
    last_term,
    max_credits_per_term,
    status,
    passes,
  } = who

  Record { id, name, program, edition, first_term, last_term, max_credits_per_term, status, passes }
}

fn show_own(caller: SignedIn<Text>) -> Record {
  record_of(caller.id, database.state().apprentice(caller.id))
}

fn show(_: Coordinator, id: Str) -> Record { record_of(id, database.state().apprentice(id)) }

type PageSize = Int where 1 <= it <= 200
data Wanted is http.Query { from: Text = "", limit: PageSize = 50 }

data Records { apprentices: List<Record>, next: Text? }
Records is Json { writes_null = true }

fn list(_: Coordinator, request: Request, wanted: Wanted) -> Records {
  database.read(request, state => {
    page = state.apprentices.all().page(wanted.from, wanted.limit, (id, who) => record_of(id, who))
    Records { apprentices: page.items, next: page.next }
  })
}

fn bad_span() -> error.Error {
  error.with_field(
    error.bad_request("must be one of the {apprentice.max_terms} terms from the first term on"),
    "last_term",
  )
}

fn no_program(edition: Catalog) -> error.Error {
  error.conflict("the {edition.year} edition has no such program", code: "no_program")
}

data Enrollment is Json {
  name: Text,
  program: Code,
  first_term: Term,
  last_term: Term,
  max_credits_per_term: Credits,
}

fn enroll(by: Coordinator, request: Request, new: Enrollment) -> Response {
  Enrollment { name, program, first_term, last_term, max_credits_per_term } = new
  if not apprentice.is_span(first_term, last_term) { fail bad_span() }

  write_as(by, request, (state, tx) => {
    school = state.school()
    edition = school.edition_in(first_term)
      else fail error.conflict("no edition is in force in that term", code: "no_edition")
    if not edition.programs.has(program) { fail no_program(edition) }

    // `State.rules` finds this same edition by its year.
    prove if state.is_valid() {
      state.editions.row(edition.year) is some(own) and identical(own, edition)
    }

    (id, response) = accounts.invite(edit tx, name)
    state.apprentices.insert(id, Apprentice {
      name,
      program,
      edition: edition.year,
      first_term,
      last_term,
      max_credits_per_term,
    })

    response
  })
}

// The edition isn't here, since it's what the apprentice was promised. So a transfer is to another
// of that edition's programs.
data Amendable is Json {
  program: Code,
  last_term: Term,
  max_credits_per_term: Credits,
  status: Status,
}

fn amend(by: Coordinator, request: Request, id: Str, patch: http.Patch<Amendable>) -> Response {
  write_as(by, request, (state, _) => {
    who = state.apprentice(id)
    Amendable { program, last_term, max_credits_per_term, status } = patch.applied_to(Amendable {
      program: who.program,
      last_term: who.last_term,
      max_credits_per_term: who.max_credits_per_term,
      status: who.status,
    })

    if not apprentice.is_span(who.first_term, last_term) { fail bad_span() }
    own = state.editions.get(who.edition) else panic("an apprentice's edition is published")
    if not own.programs.has(program) { fail no_program(own) }

    amended = Apprentice { ..who, program, last_term, max_credits_per_term, status }
    state.apprentices.put(id, amended)
    http.json_of(200, record_of(id, amended))
  })
}

// This undoes a mistaken enrollment.
fn remove(by: Coordinator, request: Request, id: Str) -> Response {
  write_as(by, request, (state, tx) => {
    if not state.apprentice(id).passes.is_empty() {
      fail error.conflict("an apprentice with passes can only be withdrawn", code: "has_passes")
    }

    state.apprentices.remove(id)
    state.plans.remove(id)
    if state.draft.year() is some(year) { state.exceptions.remove((year, id)) }
    members.remove_account(edit tx, id, members.allowed_by_app(), database)
    http.empty(204)
  })
}

data NewPass is Json { term: Term }

fn record_pass(by: Coordinator, request: Request, id: Str, code: Code, new: NewPass) -> Response {
  write_as(by, request, (state, _) => {
    var who = state.apprentice(id)
    school = state.school()
    if new.term > school.term {
      fail error.conflict("that term hasn't begun", code: "future_term")
    }

    // Prior learning may be credited to a term before its course was first published.
    course = school.edition_in(new.term)?.courses.get(code)
      else school.editions.last()?.courses.get(code)
      else fail error.not_found("no such course has been published")

    // A search might choose other courses once this pass is in.
    if planner.plans_to_keep_for_pass(school, who, state.plans_of(id), code, new.term)
        is some(plans) {
      state.plans.put(id, GivenPlans { plans })
    }

    who.passes[code] = Pass { term: new.term, credits: course.credits }
    state.apprentices.put(id, who)
    http.empty(204)
  })
}

fn remove_pass(by: Coordinator, request: Request, id: Str, code: Code) -> Response {
  write_as(by, request, (state, _) => {
    var who = state.apprentice(id)
    if not who.passes.has(code) { fail error.not_found() }
    who.passes.retain((other, _) => other != code)
    state.apprentices.put(id, who)
    http.empty(204)
  })
}
