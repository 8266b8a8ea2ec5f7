// The routes for drafting the next edition.
import error
import json { Json }
import server/http { Created, Reply, Request, Response }
import server/verbs { Verbs }
import ./catalog { Catalog }
import ./roles { Coordinator }
import ./state { database }
import ./terms { Year }

pub fn add_routes(edit router: http.Router<Text>) { router.write("POST /draft", open) }

data NewDraft is Json { year: Year }

fn open(by: Coordinator, request: Request, new: NewDraft) -> Response {
  database.write(request, by.caller, (state, _) => {
    if state.drafts.size() > 0 {
      fail error.conflict("a draft is already open", code: "draft_open")
    }

    draft = Catalog { year: new.year }
    state.drafts.insert(new.year, Frozen.of(draft))
    Created(draft).respond()
  })
}
