// Steps that the scenes share. A scene runs the real server on a simulated network, disk and clock.
import json
import random
import server/scenarios { Reply, TestClient, anonymous, as_user }
import ./apprentice { Apprentice }
import ./catalog { Catalog }
import ./main
import ./samples

pub fn with_server(scene: fn()) {
  settings = ["COORDINATOR_NAME=cora", "COORDINATOR_PASSWORD=cora password"]
  scenarios.run(main.main, settings: settings, scene)
}

pub fn restart() {
  scenarios.kill()
  scenarios.start([])
}

// Starts the server again, with this coordinator in its settings.
pub fn restart_with(name: Str) {
  scenarios.start(["COORDINATOR_NAME={name}", "COORDINATOR_PASSWORD={name} password"])
}

pub fn try_login(name: Str) -> Reply {
  anonymous().post("/login", "name={name}&password={name}+password", :form)
}

pub fn log_in(name: Str) -> TestClient { as_user(name).with_login(try_login(name)) }

// Accepts the invitation in a reply, and logs in.
pub fn join(invitation: Reply) -> TestClient {
  name = invitation.text_at("name")
  form = json.object().put("code", invitation.text_at("code")).put("password", "{name} password")
  expect anonymous().post("/join", form.finish()).status() == 204
  log_in(name)
}

pub fn hire(cora: TestClient, name: Str) -> TestClient {
  join(cora.post("/instructors", json.object().put("name", name).finish()))
}

pub fn set_term(cora: TestClient, term: Str) {
  expect cora.put("/term", json.object().put("term", term).finish()).status() == 204
}

// Opens a draft for a year, in that year's first term.
pub fn open_draft(cora: TestClient, year: Int) {
  set_term(cora, "{year}-1")
  expect cora.post("/draft", json.object().put("year", year).finish()).status() == 201
}

// Opens a draft for this edition's year, and puts all of the edition in it. Courses with the fewest
// prerequisites go in first.
pub fn draft_edition(cora: TestClient, edition: Catalog) {
  open_draft(cora, edition.year)
  codes = edition.courses.keys().sorted_by(code => edition.courses[code].prerequisites.size)
  var edits = codes.map(code => ("courses/{code}", json.encode(edition.courses[code])))
  for code, others in edition.equivalents {
    for other in others { edits.push(("equivalents/{code}/{other}", "")) }
  }

  for code, program in edition.programs { edits.push(("programs/{code}", json.encode(program))) }
  for code, term in edition.last_runs {
    edits.push(("last-runs/{code}", json.object().put("term", "{term}").finish()))
  }

  for (path, body) in edits { expect cora.put("/draft/{path}", body).status() == 204 }
}

pub fn publish_edition(cora: TestClient, edition: Catalog) {
  draft_edition(cora, edition)
  expect publish(cora, despite: ["WELD"]).status() == 201
}

// The body of a request to publish what a check showed.
pub fn approval(report: Reply, despite: [Text] = []) -> Text {
  var body = json.object().put("revision", report.int_at("revision"))
  if not despite.is_empty() { body = body.put("despite", despite) }
  body.finish()
}

pub fn publish(cora: TestClient, despite: [Text] = []) -> Reply {
  cora.post("/editions", approval(cora.get("/draft/check"), despite))
}

// Publishes a first edition, whose welding program is SAFE, then GAS, and then PIPE.
pub fn publish_2026(cora: TestClient) {
  open_draft(cora, 2026)
  for (path, body) in [
    ("courses/SAFE", `{"title":"Shop safety","credits":2,"terms":[1,2,3]}`),
    ("courses/GAS", `{"title":"Gas welding","credits":4,"terms":[1,2],"prerequisites":["SAFE"]}`),
    ("courses/PIPE", `{"title":"Pipework","credits":4,"terms":[2,3],"prerequisites":["GAS"]}`),
    (
      "programs/WELD",
      `{"title":"Welding","requirements":[{"name":"Core","courses":["SAFE","GAS","PIPE"]}]}`,
    ),
  ] {
    expect cora.put("/draft/{path}", body).status() == 204
  }

  expect publish(cora).status() == 201
}

// Drafts a first edition, whose welding program is SAFE and four credits of electives. Every course
// runs in every term.
pub fn draft_shop(cora: TestClient) {
  open_draft(cora, 2026)
  for (path, body) in [
    ("courses/SAFE", `{"title":"Shop safety","credits":2,"terms":[1,2,3]}`),
    ("courses/TIG", `{"title":"TIG welding","credits":4,"terms":[1,2,3]}`),
    ("courses/BEND", `{"title":"Bending","credits":2,"terms":[1,2,3]}`),
    ("courses/CUT", `{"title":"Cutting","credits":2,"terms":[1,2,3],"prerequisites":["SAFE"]}`),
    (
      "programs/WELD",
      `{"title":"Welding","requirements":[{"name":"Core","courses":["SAFE"]},`
        + `{"name":"Electives","courses":["TIG","BEND","CUT"],"credits":4}]}`,
    ),
  ] {
    expect cora.put("/draft/{path}", body).status() == 204
  }
}

pub fn publish_shop(cora: TestClient) {
  draft_shop(cora)
  expect publish(cora).status() == 201
}

// Publishes 2026, where WELD is SAFE and then GAS, and FIT is SAFE and then PIPE, which only runs
// in third terms. Then 2027 drops WELD and retires GAS, whose last run is in the current term,
// 2027-1.
pub fn retire_gas(cora: TestClient) {
  open_draft(cora, 2026)
  for (path, body) in [
    ("courses/SAFE", `{"title":"Shop safety","credits":2,"terms":[1,2,3]}`),
    ("courses/GAS", `{"title":"Gas welding","credits":4,"terms":[1,2,3],"prerequisites":["SAFE"]}`),
    ("courses/PIPE", `{"title":"Pipework","credits":4,"terms":[3],"prerequisites":["SAFE"]}`),
    ("programs/WELD", needs_safe_and("GAS")),
    ("programs/FIT", needs_safe_and("PIPE")),
  ] {
    expect cora.put("/draft/{path}", body).status() == 204
  }

  expect publish(cora).status() == 201
  expect cora.post("/draft", `{"year":2027}`).status() == 201
  gas = `{"title":"Gas welding","credits":4,"retired":true,"prerequisites":["SAFE"]}`
  expect cora.put("/draft/courses/GAS", gas).status() == 204
  expect cora.put("/draft/last-runs/GAS", `{"term":"2027-1"}`).status() == 204
  expect cora.delete("/draft/programs/WELD").status() == 204
  expect publish(cora).status() == 201
  set_term(cora, "2027-1")
}

pub fn needs_safe_and(code: Str) -> Text {
  `{"title":"A program","requirements":[{"name":"Core","courses":["SAFE","?"]}]}`.replace("?", code)
}

// `run` is as in "GAS/2027-2".
pub fn schedule_run(cora: TestClient, run: Str) {
  expect cora.put("/extra-runs/{run}", "").status() == 204
}

// Schedules this many extra runs of courses that nobody needs, after `retire_gas`.
pub fn schedule_far_runs(cora: TestClient, count: Int) {
  expect cora.post("/draft", `{"year":2028}`).status() == 201
  for number in 0..10 {
    _ = cora.put("/draft/courses/OLD{number}", `{"title":"Old","credits":1,"retired":true}`)
  }

  expect publish(cora).status() == 201
  for at in 0..count { schedule_run(cora, "OLD{at % 10}/{2050 + at / 10}-1") }
}

// The reply is the apprentice's invitation.
pub fn enroll(
  cora: TestClient,
  name: Str,
  first_term: Str,
  last_term: Str,
  max_credits: Int = 8,
  program: Str = "WELD",
) -> Reply {
  body = json.object()
    .put("name", name)
    .put("program", program)
    .put("first_term", first_term)
    .put("last_term", last_term)
    .put("max_credits_per_term", max_credits)
  cora.post("/apprentices", body.finish())
}

// Returns the apprentice's id.
pub fn enroll_from_2026(cora: TestClient, name: Str, program: Str, last_term: Str) -> Text {
  enroll(cora, name, "2026-1", last_term, program: program).text_at("id")
}

// The 2026 edition requires GAS. The 2027 one retires it for TIG, which needs ELEC first.
pub fn gas_then_tig() -> (Catalog, Catalog) {
  own = samples.edition([("GAS", samples.course())], [samples.requirement(["GAS"])])
  var next = samples.next_edition(own, retired: ["GAS"])
  next.courses["ELEC"] = samples.course(credits: 2)
  next.courses["TIG"] = samples.course(needs: ["ELEC"])
  next.pair("GAS", "TIG")
  next.programs["WELD"].requirements = [samples.requirement(["TIG"])]
  (own, next)
}

// Returns the ids of Ann, who has the time for TIG, and Bo, who hasn't. Flo has passed GAS.
pub fn enroll_ann_bo_and_flo(cora: TestClient) -> (Text, Text) {
  flo = enroll_from_2026(cora, "flo", "WELD", "2027-3")
  expect record_pass(cora, flo, "GAS", "2026-3").status() == 204
  (enroll_from_2026(cora, "ann", "WELD", "2027-3"), enroll_from_2026(cora, "bo", "WELD", "2027-1"))
}

// Enrolls this many apprentices who have barely room to finish, and returns their ids.
pub fn enroll_hurried(
  cora: TestClient,
  own: Catalog,
  count: Size,
  edit rng: random.Rng,
) -> List<Text> {
  List.filled_by(count, at => enroll_welder(cora, "a{at}", samples.hurried_welder(own, edit rng)))
}

// Enrolls someone from `samples.welder`, records their passes, and returns their id.
pub fn enroll_welder(cora: TestClient, name: Str, who: Apprentice) -> Text {
  id = enroll(cora, name, "2026-1", "{who.last_term}", who.max_credits_per_term).text_at("id")
  for code, _ in who.passes { expect record_pass(cora, id, code, "2026-1").status() == 204 }
  id
}

pub fn amend(client: TestClient, id: Str, body: Str) -> Reply {
  client.patch("/apprentices/{id}", body)
}

pub fn record_pass(cora: TestClient, id: Str, code: Str, term: Str) -> Reply {
  cora.put("/apprentices/{id}/passes/{code}", json.object().put("term", term).finish())
}

// The plan that an apprentice sees, as in "2027-1 SAFE, 2027-2 GAS".
pub fn steps_of(client: TestClient) -> Text { steps_in(client.get("/me/plan")).join(", ") }

// An apprentice's plan with its flags, as in "2027-1 SAFE, 2027-2 GAS (extra_run)", if they have
// one.
pub fn plan_of(cora: TestClient, id: Str) -> Text? {
  reply = cora.get("/apprentices/{id}/plan")
  if reply.contains("not_found") { return none }
  steps_in(reply, flags: ["last_run", "extra_run"]).join(", ")
}

// Each course of the plan in a reply, with its term and any of these flags that it has.
pub fn steps_in(reply: Reply, flags: [Str] = []) -> List<Text> {
  var steps = List<Text>()
  for term in 0..reply.int_at("plan.terms.size") {
    for course in 0..reply.int_at("plan.terms.{term}.courses.size") {
      at = "plan.terms.{term}.courses.{course}"
      var step = "{reply.text_at("plan.terms.{term}.term")} {reply.text_at("{at}.code")}"
      for flag in flags {
        if reply.json_at("{at}.{flag}") == "true" { step += " ({flag})" }
      }

      steps.push(step)
    }
  }

  steps
}

// Each run in this field of a check or a review, as in "GAS/2027-2", with the ids that it's planned
// for.
pub fn runs_in(reply: Reply, field: Str) -> List<(Text, List<Text>)> {
  List.filled_by(reply.int_at("{field}.size"), number => {
    at = "{field}.{number}"
    ids = List.filled_by(reply.int_at("{at}.planned_for.size"), each => {
      reply.text_at("{at}.planned_for.{each}")
    })

    ("{reply.text_at("{at}.course")}/{reply.text_at("{at}.term")}", ids)
  })
}
