// The routes for exceptions, which let a catalog be released without a plan for an apprentice.
import error
import format
import json { Json }
import server/http { Request, Response }
import server/verbs { Verbs }
import ./apprentice { Exception, Reason }
import ./roles { Coordinator }
import ./state { database, write_as }
import ./terms { Year }

pub fn add_routes(edit router: http.Router<Text>) {
  router.write("PUT /draft/exceptions/:id", record)
  router.write("DELETE /draft/exceptions/:id", remove)
  router.read("GET /exceptions/:year", list)
}

data NewException is Json { reason: Reason }

fn record(by: Coordinator, request: Request, id: Str, new: NewException) -> Response {
  write_as(by, request, (state, tx) => {
    year = state.draft_year()
    if state.apprentice(id).status is not :current {
      fail error.conflict("only a current apprentice needs an exception", code: "not_current")
    }

    recorder = tx.members.get(tx.user_id) else panic("the caller has an account")
    exception = Exception { reason: new.reason, recorded_by: recorder.name, recorded_at: tx.now }
    state.exceptions.put((year, id), exception)
    http.empty(204)
  })
}

fn remove(by: Coordinator, request: Request, id: Str) -> Response {
  write_as(by, request, (state, _) => {
    year = state.draft_year()
    if not state.exceptions.has((year, id)) { fail error.not_found() }
    state.exceptions.remove((year, id))
    http.empty(204)
  })
}

data Entry { id: Text, exception: format.Flat<Exception> }
data Exceptions is Json { exceptions: List<Entry> }

fn list(_: Coordinator, request: Request, year: Year) -> Exceptions {
  database.read(request, state => {
    var entries = List<Entry>()
    for row in state.exceptions.all().under(year) {
      entries.push(Entry { id: row.key().1, exception: format.Flat(row.value()) })
    }

    Exceptions { exceptions: entries }
  })
}
