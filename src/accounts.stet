// Accounts. Nobody signs up alone: the coordinator hands each person a code, with which they choose
// their password.
import error
import json { Json }
import server/account
import server/auth
import server/http { Anyone, NoLimit, Request, Response, SignedIn }
import server/members
import server/password_reset
import server/saved_state { Tx }
import server/verbs { Verbs }
import ./roles { Coordinator }
import ./state { database }

pub fn add_routes(edit router: http.Router<Text>) {
  router.write("POST /logout", log_out)
  router.write("POST /instructors", add_instructor)
  router.read("GET /instructors", list_instructors)
  router.write("DELETE /instructors/:id", remove_instructor)
  router.read("GET /coordinators", list_coordinators)
  router.write("DELETE /coordinators/:id", remove_coordinator)
  router.write("POST /people/:id/invitation", invite_again)

  // These hash a password, so they get a longer time limit.
  router.with(members.slow, group => {
    group.write("POST /join", join)
    group.write("POST /login", log_in)
    group.write("PUT /me/password", change_password)
  })
}

data Join is Json { code: Text, password: account.Password }

// server/members limits the rate of this and of `log_in` itself.
fn join(_: Anyone<NoLimit>, request: Request, form: Join) -> Response {
  password_reset.finish(request, form.code, form.password, database, (_, _) => http.empty(204))
}

fn log_in(_: Anyone<NoLimit>, request: Request) -> Response {
  members.log_in_by_name(request, database)
}

fn log_out(caller: SignedIn<Text>, request: Request) -> Response {
  members.log_out(request, caller, database)
}

data NewPassword is Json { old_password: account.Password, password: account.Password }

fn change_password(caller: SignedIn<Text>, request: Request, form: NewPassword) -> Response {
  members.new_password(request, caller, form.old_password, form.password, database, (_, member) => {
    member.to_response()
  })
}

data Person is Json { id: Text, name: Text }

// Returns the account's id, and the response that shows its code. The code isn't saved.
fn issue_code(edit tx: Tx, name: Str, status: u16) -> (Text, Response) {
  code = auth.new_token()
  member = password_reset.invite_by_hand(edit tx, name, code, members.allowed_by_app(), database)
  tx.mark_response_secret()
  person = json.encode(Person { id: member.id, name: member.name })
  (member.id, http.json(status, person).with_token("code", code))
}

// Adds an account with the lowest role, and returns its id and the response that shows its code.
pub fn invite(edit tx: Tx, name: Str) -> (Text, Response) {
  // The library would hand over the account of someone who hasn't joined yet.
  if tx.members.any_by_name(name) is not none {
    fail error.conflict("that name is taken", code: "taken")
  }

  issue_code(edit tx, name, 201)
}

data NewInstructor is Json { name: Text }

fn add_instructor(by: Coordinator, request: Request, new: NewInstructor) -> Response {
  database.write(request, by.caller, (_, tx) => {
    (id, response) = invite(edit tx, new.name)
    members.set_role(edit tx, id, roles.instructor, members.allowed_by_app(), database)
    response
  })
}

fn people_with(role: Int) -> List<Person> {
  found = database.members().list().items.filter(member => member.role == role)
  found.map(member => Person { id: member.id, name: member.name })
}

data Instructors is Json { instructors: List<Person> }

fn list_instructors(_: Coordinator) -> Instructors {
  Instructors { instructors: people_with(roles.instructor) }
}

fn remove_instructor(by: Coordinator, request: Request, id: Str) -> Response {
  database.write(request, by.caller, (_, tx) => {
    if tx.members.get(id)?.role != roles.instructor { fail error.not_found() }
    members.remove_account(edit tx, id, members.allowed_by_app(), database)
    http.empty(204)
  })
}

data Coordinators is Json { coordinators: List<Person> }

fn list_coordinators(_: Coordinator) -> Coordinators {
  Coordinators { coordinators: people_with(roles.coordinator) }
}

// The caller always remains. If two remove each other at once, the library refuses the second
// change, since its caller is gone.
fn remove_coordinator(by: Coordinator, request: Request, id: Str) -> Response {
  database.write(request, by.caller, (_, tx) => {
    if id == tx.user_id {
      fail error.conflict("only another coordinator can remove you", code: "own_account")
    }

    if tx.members.get(id)?.role != roles.coordinator { fail error.not_found() }
    members.remove_account(edit tx, id, members.allowed_by_app(), database)
    http.empty(204)
  })
}

// This is for a lost code or a forgotten password. It ends the old one, and the person's sessions.
fn invite_again(by: Coordinator, request: Request, id: Str) -> Response {
  database.write(request, by.caller, (_, tx) => {
    member = error.found(tx.members.get(id))
    if member.role >= roles.coordinator { fail error.forbidden("that's a coordinator's account") }
    members.set_password(edit tx, id, members.no_password(), members.allowed_by_app(), database)
    issue_code(edit tx, member.name, 200).1
  })
}
