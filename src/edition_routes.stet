// The routes for the school's calendar and its published editions.
import error
import json { Json }
import server/http { Anyone, Request, Response }
import server/verbs { Verbs }
import ./roles { Coordinator }
import ./state { database, write_as }
import ./terms { Term, Year }

pub fn add_routes(edit router: http.Router<Text>) {
  router.read("GET /term", show_term)
  router.write("PUT /term", set_term)
  router.read("GET /editions", list)
  router.read("GET /editions/:year", show)
}

data CurrentTerm is Json { term: Term }

fn show_term(_: Anyone) -> CurrentTerm { CurrentTerm { term: database.state().current_term() } }

fn set_term(by: Coordinator, request: Request, new: CurrentTerm) -> Response {
  write_as(by, request, (state, _) => {
    state.term = new.term
    http.empty(204)
  })
}

data Editions is Json { years: List<Year> }

fn list(_: Anyone) -> Editions { Editions { years: database.state().editions.all().keys() } }

fn show(_: Anyone, request: Request, year: Year) -> Response {
  database.read(request, state => http.json_of(200, error.found(state.editions.get(year)).value))
}
