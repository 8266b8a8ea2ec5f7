// Steps that the scenes share. A scene runs the real server on a simulated network, disk and clock.
import json
import random
import server/scenarios { Reply, TestClient, anonymous, as_user }
import ./apprentice { Apprentice }
import ./catalog { Catalog, Course, Program }
import ./main
import ./samples

pub fn with_server(scene: fn()) {
  settings = ["COORDINATOR_NAME=cora", "COORDINATOR_PASSWORD=cora password"]
  scenarios.run(main.main, settings: settings, scene)
}

pub fn restart() {
  scenarios.kill()
  scenarios.start([])
}

// Starts the server again, with this coordinator in its settings.
pub fn restart_with(name: Str) {
  scenarios.start(["COORDINATOR_NAME={name}", "COORDINATOR_PASSWORD={name} password"])
}

pub fn try_login(name: Str) -> Reply {
  anonymous().post("/login", "name={name}&password={name}+password", :form)
}

pub fn log_in(name: Str) -> TestClient { as_user(name).with_login(try_login(name)) }

// Accepts the invitation in a reply, and logs in.
pub fn join(invitation: Reply) -> TestClient {
  name = invitation.text_at("name")
  form = json.object().put("code", invitation.text_at("code")).put("password", "{name} password")
  expect anonymous().post("/join", form.finish()).status() == 204
  log_in(name)
}

pub fn hire(cora: TestClient, name: Str) -> TestClient {
  join(cora.post("/instructors", json.object().put("name", name).finish()))
}

pub fn set_term(cora: TestClient, term: Str) {
  expect cora.put("/term", json.object().put("term", term).finish()).status() == 204
}

// Opens a draft for a year, in that year's first term.
pub fn open_draft(cora: TestClient, year: Int) { _ = opened_draft(cora, year) }

fn opened_draft(cora: TestClient, year: Int) -> Catalog {
  set_term(cora, "{year}-1")
  reply = cora.post("/draft", json.object().put("year", year).finish())
  expect reply.status() == 201
  json.try_decode<Catalog>(reply.body) else panic("the reply is the draft")
}

// It leaves out the fields that have their defaults, as an instructor would.
pub fn draft_course(cora: TestClient, code: Str, course: Course) {
  Course { title, credits, terms, prerequisites, retired } = course
  var body = json.object().put("title", title).put("credits", credits).put("terms", terms)
  if not prerequisites.is_empty() { body = body.put("prerequisites", prerequisites) }
  if retired { body = body.put("retired", true) }
  expect cora.put("/draft/courses/{code}", body.finish()).status() == 204
}

pub fn draft_program(cora: TestClient, code: Str, program: Program) {
  expect cora.put("/draft/programs/{code}", json.encode(program)).status() == 204
}

// Moves on to this edition's year, and drafts all of it, without any program that it has dropped.
// Courses with the fewest prerequisites go in first.
pub fn draft_edition(cora: TestClient, edition: Catalog) {
  for code, _ in opened_draft(cora, edition.year).programs {
    if edition.programs.has(code) { continue }
    expect cora.delete("/draft/programs/{code}").status() == 204
  }

  for code in edition.courses.keys().sorted_by(code => edition.courses[code].prerequisites.size) {
    draft_course(cora, code, edition.courses[code])
  }

  for code, others in edition.equivalents {
    for other in others {
      expect cora.put("/draft/equivalents/{code}/{other}", "").status() == 204
    }
  }

  for code, program in edition.programs { draft_program(cora, code, program) }
  for code, term in edition.last_runs {
    body = json.object().put("term", "{term}").finish()
    expect cora.put("/draft/last-runs/{code}", body).status() == 204
  }
}

// Publishes each in the first term of its year, so the last one's is then the current term.
pub fn publish_editions(cora: TestClient, editions: [Catalog], despite: [Text] = []) {
  for edition in editions {
    draft_edition(cora, edition)
    expect publish(cora, despite).status() == 201
  }
}

// The body of a request to publish what a check showed.
pub fn approval(report: Reply, despite: [Text] = []) -> Text {
  var body = json.object().put("revision", report.int_at("revision"))
  if not despite.is_empty() { body = body.put("despite", despite) }
  body.finish()
}

pub fn publish(cora: TestClient, despite: [Text] = []) -> Reply {
  cora.post("/editions", approval(cora.get("/draft/check"), despite))
}

// `run` is as in "GAS/2027-2".
pub fn schedule_run(cora: TestClient, run: Str) {
  expect cora.put("/extra-runs/{run}", "").status() == 204
}

// Publishes a 2028 edition with some courses that nobody needs, and schedules this many extra runs
// of them. The current term has to be in 2027, and stays as it is.
pub fn schedule_far_runs(cora: TestClient, count: Int) {
  expect cora.post("/draft", `{"year":2028}`).status() == 201
  retired = Course { title: "Old", credits: 1, retired: true }
  for number in 0..10 { draft_course(cora, "OLD{number}", retired) }
  expect publish(cora).status() == 201
  for at in 0..count { schedule_run(cora, "OLD{at % 10}/{2050 + at / 10}-1") }
}

// The reply is the apprentice's invitation.
pub fn enroll(
  cora: TestClient,
  name: Str,
  first_term: Str,
  last_term: Str,
  max_credits: Int = 8,
  program: Str = "WELD",
) -> Reply {
  body = json.object()
    .put("name", name)
    .put("program", program)
    .put("first_term", first_term)
    .put("last_term", last_term)
    .put("max_credits_per_term", max_credits)
  cora.post("/apprentices", body.finish())
}

// Returns the apprentice's id.
pub fn enroll_from_2026(cora: TestClient, name: Str, program: Str, last_term: Str) -> Text {
  enroll(cora, name, "2026-1", last_term, program: program).text_at("id")
}

// Enrolls this many apprentices who have barely room to finish, and returns their ids.
pub fn enroll_hurried(
  cora: TestClient,
  own: Catalog,
  count: Size,
  edit rng: random.Rng,
) -> List<Text> {
  List.filled_by(count, at => enroll_welder(cora, "a{at}", samples.hurried_welder(own, edit rng)))
}

// Enrolls someone from `samples.welder`, records their passes, and returns their id.
pub fn enroll_welder(cora: TestClient, name: Str, who: Apprentice) -> Text {
  id = enroll(cora, name, "2026-1", "{who.last_term}", who.max_credits_per_term).text_at("id")
  for code, _ in who.passes { expect record_pass(cora, id, code, "2026-1").status() == 204 }
  id
}

pub fn amend(client: TestClient, id: Str, body: Str) -> Reply {
  client.patch("/apprentices/{id}", body)
}

pub fn record_pass(cora: TestClient, id: Str, code: Str, term: Str) -> Reply {
  cora.put("/apprentices/{id}/passes/{code}", json.object().put("term", term).finish())
}

// The plan that an apprentice sees, as in "2027-1 SAFE, 2027-2 GAS".
pub fn steps_of(client: TestClient) -> Text { steps_in(client.get("/me/plan")).join(", ") }

// An apprentice's plan with its flags, as in "2027-1 SAFE, 2027-2 GAS (extra_run)", if they have
// one.
pub fn plan_of(cora: TestClient, id: Str) -> Text? {
  reply = cora.get("/apprentices/{id}/plan")
  if reply.contains("not_found") { return none }
  steps_in(reply, flags: ["last_run", "extra_run"]).join(", ")
}

// Each course of the plan in a reply, with its term and any of these flags that it has.
pub fn steps_in(reply: Reply, flags: [Str] = []) -> List<Text> {
  var steps = List<Text>()
  for term in 0..reply.int_at("plan.terms.size") {
    for course in 0..reply.int_at("plan.terms.{term}.courses.size") {
      at = "plan.terms.{term}.courses.{course}"
      var step = "{reply.text_at("plan.terms.{term}.term")} {reply.text_at("{at}.code")}"
      for flag in flags {
        if reply.json_at("{at}.{flag}") == "true" { step += " ({flag})" }
      }

      steps.push(step)
    }
  }

  steps
}

// Each run in this field of a check or a review, as in "GAS/2027-2", with the ids that it's planned
// for.
pub fn runs_in(reply: Reply, field: Str) -> List<(Text, List<Text>)> {
  List.filled_by(reply.int_at("{field}.size"), number => {
    at = "{field}.{number}"
    ids = List.filled_by(reply.int_at("{at}.planned_for.size"), each => {
      reply.text_at("{at}.planned_for.{each}")
    })

    ("{reply.text_at("{at}.course")}/{reply.text_at("{at}.term")}", ids)
  })
}
