// Holds each run's `planned_for` against the plans that the real server then shows.
import json
import random
import server/scenarios { Reply, TestClient }
import ./catalog { Catalog }
import ./sample_editions { gas_then_tig }
import ./samples { course }
import ./scenes { amend, enroll_from_2026, log_in, plan_of, publish_editions, runs_in, with_server }
import ./terms { Term }

with scenarios

// Returns the ids of Ann, who has the time for TIG, and Bo, who hasn't. Flo has passed GAS.
fn enroll_ann_bo_and_flo(cora: TestClient) -> (Text, Text) {
  flo = enroll_from_2026(cora, "flo", "WELD", "2027-3")
  expect scenes.record_pass(cora, flo, "GAS", "2026-3").status() == 204
  (enroll_from_2026(cora, "ann", "WELD", "2027-3"), enroll_from_2026(cora, "bo", "WELD", "2027-1"))
}

test "a last run is planned for those whom it draws, as well as those who need it" {
  (own, draft) = gas_then_tig()
  with_server(() => {
    cora = log_in("cora")
    publish_editions(cora, [own])
    scenes.draft_edition(cora, draft)
    (ann, bo) = enroll_ann_bo_and_flo(cora)
    expect scenes.hire(cora, "ivan").get("/draft/check").json_at("last_runs")
      == `[{"course":"GAS","term":"2027-1"}]`

    report = cora.get("/draft/check")
    expect runs_in(report, "last_runs") == [("GAS/2027-1", [ann, bo].sorted())]
    expect cora.post("/editions", scenes.approval(report)).status() == 201
    for id in [ann, bo] { expect plan_of(cora, id) == "2027-1 GAS (last_run)" }
  })
}

test "a suggested run is planned for those whom it would draw, though they aren't listed" {
  (own, next) = gas_then_tig()
  with_server(() => {
    cora = log_in("cora")
    publish_editions(cora, [own, next])
    (ann, bo) = enroll_ann_bo_and_flo(cora)
    expect plan_of(cora, ann) == "2027-1 ELEC, 2027-2 TIG"

    review = cora.get("/review")
    expect review.int_at("apprentices.size") == 1 and review.text_at("apprentices.0.name") == "bo"
    expect runs_in(review, "suggested_runs") == [("GAS/2027-1", [ann, bo])]
    expect plan_of(cora, ann) == "2027-1 ELEC, 2027-2 TIG"

    scenes.schedule_run(cora, "GAS/2027-1")
    for id in [ann, bo] { expect plan_of(cora, id) == "2027-1 GAS (extra_run)" }
  })
}

test "a suggested run is planned for people in order of name, including one with an exception" {
  var own = samples.edition(
    [("GAS", course()), ("ELEC", course(credits: 2)), ("TIG", course(needs: ["ELEC"]))],
    [samples.requirement(["GAS"])],
  )
  own.pair("TIG", "GAS")
  with_server(() => {
    cora = log_in("cora")
    publish_editions(cora, [own])
    scenes.set_term(cora, "2027-1")
    cy = enroll_from_2026(cora, "Cy", "WELD", "2027-3")
    ann = enroll_from_2026(cora, "ann", "WELD", "2027-3")
    scenes.draft_edition(cora, samples.next_edition(own, retired: ["GAS"]))
    excuse(cora, ann)
    expect scenes.publish(cora).json_at("last_runs") == "\{}"
    bo = enroll_from_2026(cora, "bo", "WELD", "2027-1")

    review = cora.get("/review")
    expect review.int_at("apprentices.size") == 1 and review.text_at("apprentices.0.id") == bo
    expect runs_in(review, "suggested_runs") == [("GAS/2027-1", [ann, bo, cy])]
    scenes.schedule_run(cora, "GAS/2027-1")
    for id in [ann, bo, cy] { expect plan_of(cora, id) == "2027-1 GAS (extra_run)" }
  })
}

// A renumbering in which some of the new courses need one more first, so the old ones draw people.
fn draw_editions(edit rng: random.Rng) -> (Catalog, Catalog) {
  (own, renumbered) = samples.renumbered(6 + rng.below(10), edit rng)
  var next = renumbered
  for code in own.courses.keys() {
    if not next.courses.has("N{code}") or rng.below(2) == 0 { continue }
    next.courses["P{code}"] = course(credits: 1)
    next.courses["N{code}"].prerequisites = ["P{code}"]
  }

  (own, next)
}

// Some are hurried, some have years to spare, and one has withdrawn. Returns the current ones' ids.
fn enroll_class(cora: TestClient, own: Catalog, edit rng: random.Rng) -> List<Text> {
  var ids = scenes.enroll_hurried(cora, own, 12, edit rng)
  for id in ids[6..] {
    expect amend(cora, id, `{"last_term":"2033-1"}`).status() == 200
  }

  withdrawn = ids.pop() else panic("there are twelve")
  expect amend(cora, withdrawn, `{"status":"withdrawn"}`).status() == 200
  ids
}

fn excuse(cora: TestClient, id: Str) {
  expect cora.put("/draft/exceptions/{id}", `{"reason":"On leave"}`).status() == 204
}

fn expect_class_lists(cora: TestClient, ids: [Text], runs: [(Text, List<Text>)]) {
  var sent = Map<Text, List<Text>>()
  for id in ids.sorted() {
    reply = cora.get("/apprentices/{id}/plan")
    if reply.contains("not_found") { continue }
    for step in scenes.steps_in(reply) {
      sent.get_or_insert("{step[7..]}/{step[..6]}", []).push(id)
    }
  }

  for (run, named) in runs { expect (run, named.sorted()) == (run, sent.get(run) else []) }
}

// Enrolls a class, and releases a renumbering. Returns their ids, and the check that was published.
fn release_to_class(cora: TestClient, edit rng: random.Rng) -> (List<Text>, Reply) {
  (own, draft) = draw_editions(edit rng)
  publish_editions(cora, [own])
  scenes.draft_edition(cora, draft)
  ids = enroll_class(cora, own, edit rng)
  for id in [ids[0], ids[6]] { excuse(cora, id) }
  if rng.below(2) == 0 { _ = cora.put("/draft/last-runs/C0", `{"term":"2027-3"}`) }

  var report = cora.get("/draft/check")
  while report.contains("unresolved") {
    for at in 0..ids.size {
      if report.text_at("apprentices.{at}.standing") == "unresolved" {
        excuse(cora, report.text_at("apprentices.{at}.id"))
      }
    }

    report = cora.get("/draft/check")
  }

  expect cora.post("/editions", scenes.approval(report)).status() == 201
  (ids, report)
}

test "a check's last runs are planned for just those whose plans have them after its release" {
  set_time_limit(5m)
  var rng = random.new(each(0..30))
  with_server(() => {
    cora = log_in("cora")
    (ids, report) = release_to_class(cora, edit rng)
    expect_class_lists(cora, ids, runs_in(report, "last_runs"))
  })
}

fn expect_review_to_foresee(cora: TestClient, ids: [Text]) {
  runs = runs_in(cora.get("/review"), "suggested_runs")
  for (run, _) in runs { scenes.schedule_run(cora, run) }
  expect_class_lists(cora, ids, runs)
}

test "suggested runs are planned for just those whose plans have them once they're scheduled" {
  set_time_limit(5m)
  var rng = random.new(each(0..30))
  with_server(() => {
    cora = log_in("cora")
    (ids, _) = release_to_class(cora, edit rng)

    // Everyone misses a term, and most get one more.
    scenes.set_term(cora, "2027-2")
    for id in ids[..5] {
      last = samples.term(cora.get("/apprentices/{id}").text_at("last_term"))
      body = json.object().put("last_term", "{Term(Int(last) + 1)}").finish()
      expect amend(cora, id, body).status() == 200
    }

    expect_review_to_foresee(cora, ids)
  })
}

// In these schools, the search finds someone a plan with some of the runs, and misses it with
// one more.
test "suggested runs are planned for those whose plans have to be kept while the runs are scheduled" {
  set_time_limit(5m)
  var rng = random.new(each(8, 141))
  (own, next) = samples.renumbered(36, edit rng)
  with_server(() => {
    cora = log_in("cora")
    publish_editions(cora, [own, next])
    expect_review_to_foresee(cora, scenes.enroll_hurried(cora, own, 12, edit rng))
  })
}
