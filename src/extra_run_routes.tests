import random
import tasks
import server/scenarios { TestClient, anonymous }
import ./sample_editions { day_and_evening, just_gas, until_gas_retires }
import ./samples { course, edition, next_edition, requirement }
import ./scenes { amend, enroll_from_2026, log_in, plan_of, publish_editions, restart }
import ./scenes { schedule_run, set_term, with_server }

with scenarios

// The extra runs that anyone can see, as in ["2027-2 GAS"].
fn listed() -> List<Text> {
  reply = anonymous().get("/extra-runs")
  List.filled_by(reply.int_at("extra_runs.size"), at => {
    "{reply.text_at("extra_runs.{at}.term")} {reply.text_at("extra_runs.{at}.course")}"
  })
}

fn refusal(client: TestClient, method: Str, run: Str) -> Text {
  reply = client.call(method, "/extra-runs/{run}", "")
  "{reply.status()} {reply.text_at("error")}"
}

test "the coordinator schedules a course in a term that it doesn't run in, and anyone can see that" {
  with_server(() => {
    cora = log_in("cora")
    publish_editions(cora, until_gas_retires())
    for run in ["GAS/2026-3", "NOPE/2026-3", "SAFE/2026-3"] {
      expect refusal(cora, "PUT", run) == "409 past_term"
    }

    expect refusal(cora, "PUT", "NOPE/2027-2") == "404 not_found"
    expect refusal(cora, "PUT", "GAS/2027-1") == "409 already_runs"
    expect refusal(cora, "PUT", "SAFE/2027-2") == "409 already_runs"
    expect anonymous().get("/extra-runs").body == `{"extra_runs":[]}`

    for run in ["PIPE/2027-2", "GAS/2027-2", "PIPE/2027-1", "GAS/2027-2"] {
      schedule_run(cora, run)
    }

    expect listed() == ["2027-1 PIPE", "2027-2 GAS", "2027-2 PIPE"]
    set_term(cora, "2027-2")
    expect listed() == ["2027-1 PIPE", "2027-2 GAS", "2027-2 PIPE"]
  })
}

test "a plan takes an extra run of a retired course or another, and no edition shows it" {
  with_server(() => {
    cora = log_in("cora")
    publish_editions(cora, until_gas_retires())
    ann = enroll_from_2026(cora, "ann", "WELD", "2027-2")
    bo = enroll_from_2026(cora, "bo", "WELD", "2027-1")
    cy = enroll_from_2026(cora, "cy", "FIT", "2027-2")
    _ = scenes.record_pass(cora, bo, "SAFE", "2026-3")
    edition = anonymous().get("/editions/2027").body
    expect plan_of(cora, ann) is none and plan_of(cora, cy) is none

    for run in ["GAS/2027-2", "PIPE/2027-2"] { schedule_run(cora, run) }
    for _ in 0..2 {
      expect plan_of(cora, ann) == "2027-1 SAFE, 2027-2 GAS (extra_run)"
      expect plan_of(cora, bo) == "2027-1 GAS (last_run)"
      expect plan_of(cora, cy) == "2027-1 SAFE, 2027-2 PIPE (extra_run)"
      expect anonymous().get("/editions/2027").body == edition
      restart()
    }
  })
}

test "an extra run outlasts a release, and is as that edition describes it" {
  with_server(() => {
    cora = log_in("cora")
    publish_editions(cora, until_gas_retires())
    ann = enroll_from_2026(cora, "ann", "WELD", "2028-1")
    schedule_run(cora, "GAS/2028-1")
    expect cora.post("/draft", `{"year":2028}`).status() == 201
    (gas, last_run, shown) = each(
      (`{"title":"Gas","credits":3,"retired":true}`, false, "2028-1 GAS (extra_run)"),
      (`{"title":"Gas","credits":3,"retired":true}`, true, "2028-1 GAS (last_run)"),
      (`{"title":"Gas","credits":3,"terms":[1]}`, false, "2028-1 GAS"),
    )
    expect cora.put("/draft/courses/GAS", gas).status() == 204
    if last_run {
      expect cora.put("/draft/last-runs/GAS", `{"term":"2028-1"}`).status() == 204
    }

    // A course that's only in the draft can't have one yet.
    _ = cora.put("/draft/courses/TIG", `{"title":"TIG welding","credits":3,"terms":[1]}`)
    expect refusal(cora, "PUT", "TIG/2028-2") == "404 not_found"
    set_term(cora, "2027-2")
    expect scenes.publish(cora).status() == 201
    expect refusal(cora, "PUT", "TIG/2027-2") == "404 not_found"

    expect listed() == ["2028-1 GAS"]
    expect plan_of(cora, ann) == "2027-2 SAFE, {shown}"
    expect cora.get("/apprentices/{ann}/plan").int_at("plan.terms.1.courses.0.credits") == 3
  })
}

test "at most 1,000 extra runs aren't past" {
  set_time_limit(2m)
  with_server(() => {
    cora = log_in("cora")
    publish_editions(cora, until_gas_retires())
    schedule_run(cora, "PIPE/2027-1")
    scenes.schedule_far_runs(cora, 999)
    expect refusal(cora, "PUT", "GAS/2027-2") == "409 too_many_runs"
    expect refusal(cora, "PUT", "GAS/2027-1") == "409 already_runs"
    schedule_run(cora, "PIPE/2027-1")

    set_term(cora, "2027-2")
    schedule_run(cora, "GAS/2027-2")
    expect refusal(cora, "PUT", "GAS/2027-3") == "409 too_many_runs"

    // Putting the term back leaves more than that ahead.
    set_term(cora, "2027-1")
    expect refusal(cora, "PUT", "GAS/2027-3") == "409 too_many_runs"
  })
}

// She has room for one course a term.
fn enroll_ann(cora: TestClient) -> Text {
  scenes.enroll(cora, "ann", "2026-3", "2036-2", max_credits: 4).text_at("id")
}

fn expect_safe2_and_gas(cora: TestClient, id: Str) {
  steps = scenes.steps_in(cora.get("/apprentices/{id}/plan"))
  expect steps.size == 14 and steps.has("2027-2 GAS") and steps.any(step => step.ends_with("SAFE2"))
}

test "an extra run that clashes with a last run takes away no plan" {
  (own, next) = day_and_evening()
  with_server(() => {
    cora = log_in("cora")
    publish_editions(cora, [own, next], despite: ["WELD"])
    early: Text? = if each(true, false) { enroll_ann(cora) } else { none }
    if early is some(id) { expect_safe2_and_gas(cora, id) }

    schedule_run(cora, "SAFE/2027-2")
    ann = early else enroll_ann(cora)
    expect_safe2_and_gas(cora, ann)
    restart()
    expect_safe2_and_gas(cora, ann)
    expect cora.get("/review").body == `{"term":"2027-1","suggested_runs":[],"apprentices":[]}`

    expect cora.post("/draft", `{"year":2028}`).status() == 201
    report = cora.get("/draft/check")
    expect report.text_at("apprentices.0.standing") == "planned"
    expect report.json_at("last_runs") == "[]"
  })
}

test "whichever runs are scheduled, everyone who had a plan still has one" {
  set_time_limit(5m)
  var rng = random.new(each(0..22))
  (own, next) = samples.renumbered(36, edit rng)
  with_server(() => {
    cora = log_in("cora")
    publish_editions(cora, [own, next])
    ids = scenes.enroll_hurried(cora, own, 12, edit rng)
    var planned = ids.filter(id => plan_of(cora, id) is not none)
    for code in rng.sample(next.retired_without_run(samples.term("2027-1")), 8) {
      schedule_run(cora, "{code}/2027-{1 + rng.below(3)}")
      before = replace(edit planned, ids.filter(id => plan_of(cora, id) is not none))
      expect before.filter(id => not planned.has(id)) == []
    }
  })
}

test "runs that are scheduled while a record changes take away no plan, even after a restart" {
  set_time_limit(5m)
  (own, next, who) = samples.only_just_planned()
  with_server(() => {
    cora = log_in("cora")
    publish_editions(cora, [own, next])
    ann = scenes.enroll_welder(cora, "ann", who)
    expect amend(cora, ann, `{"status":"withdrawn"}`).status() == 200
    had_plan = simulate(only: [], () => tasks.map_index(3, at => {
      if at < 2 {
        schedule_run(cora, ["C0/2027-2", "C1/2050-1"][at])
        return false
      }

      expect amend(cora, ann, `{"status":"current"}`).status() == 200
      plan_of(cora, ann) is not none
    }))[2]

    restart()
    expect listed() == ["2027-2 C0", "2050-1 C1"]
    expect (plan_of(cora, ann) is not none) == had_plan
  })
}

// Returns the id of Ann, who can take GAS in either of its two extra runs.
fn with_two_runs(cora: TestClient) -> Text {
  publish_editions(cora, until_gas_retires())
  for run in ["GAS/2027-2", "GAS/2027-3"] { schedule_run(cora, run) }
  enroll_from_2026(cora, "ann", "WELD", "2027-3")
}

test "a run can be cancelled unless a current apprentice would lose their plan" {
  with_server(() => {
    cora = log_in("cora")
    ann = with_two_runs(cora)

    // It makes no difference whether a release gave her the plan.
    if each(false, true) {
      expect cora.post("/draft", `{"year":2028}`).status() == 201
      expect scenes.publish(cora).status() == 201
    }

    _ = enroll_from_2026(cora, "ed", "WELD", "2027-1")
    expect plan_of(cora, ann) == "2027-1 SAFE, 2027-2 GAS (extra_run)"
    expect cora.delete("/extra-runs/GAS/2027-2").status() == 204
    expect plan_of(cora, ann) == "2027-1 SAFE, 2027-3 GAS (extra_run)"
    expect refusal(cora, "DELETE", "GAS/2027-3") == "409 run_needed"
    expect listed() == ["2027-3 GAS"]

    expect amend(cora, ann, `{"status":"withdrawn"}`).status() == 200
    expect cora.delete("/extra-runs/GAS/2027-3").status() == 204
    expect refusal(cora, "DELETE", "GAS/2027-3") == "404 not_found"
    expect listed() == []
  })
}

test "only the coordinator changes extra runs, and one that's past stays" {
  with_server(() => {
    cora = log_in("cora")
    expect refusal(cora, "DELETE", "PIPE/2027-1") == "404 not_found"
    publish_editions(cora, until_gas_retires())
    schedule_run(cora, "PIPE/2027-1")
    ann = scenes.join(scenes.enroll(cora, "ann", "2026-1", "2027-3"))
    for other in [scenes.hire(cora, "ivan"), ann] {
      expect other.put("/extra-runs/GAS/2027-2", "").status() == 403
      expect other.delete("/extra-runs/PIPE/2027-1").status() == 403
    }

    set_term(cora, "2027-2")
    expect refusal(cora, "DELETE", "PIPE/2027-1") == "409 past_term"
    expect refusal(cora, "DELETE", "GAS/2027-1") == "404 not_found"
    expect listed() == ["2027-1 PIPE"]
  })
}

test "cancelling a run makes a check stale" {
  with_server(() => {
    cora = log_in("cora")
    _ = with_two_runs(cora)
    expect cora.post("/draft", `{"year":2028}`).status() == 201
    checked = scenes.approval(cora.get("/draft/check"))
    expect cora.delete("/extra-runs/GAS/2027-3").status() == 204
    expect cora.post("/editions", checked).text_at("error") == "stale_check"
  })
}

test "of two runs that are cancelled at once, one goes if either will do, and both if neither is needed" {
  with_server(() => {
    cora = log_in("cora")
    ann = with_two_runs(cora)
    has_passed = each(false, true)
    if has_passed { _ = scenes.record_pass(cora, ann, "GAS", "2026-3") }
    statuses = simulate(only: [], () => tasks.map_index(2, at => {
      cora.delete("/extra-runs/GAS/2027-{2 + at}").status()
    }))

    expect statuses.sorted() == if has_passed { [204, 204] } else { [204, 409] }
    expect plan_of(cora, ann) is not none
  })
}

test "a cancellation goes by the records as they are when it's saved" {
  with_server(() => {
    cora = log_in("cora")
    ann = with_two_runs(cora)
    (last_term, is_needed) = each(("2027-2", true), ("2028-1", false))
    replies = simulate(only: [], () => tasks.map_index(2, at => {
      if at == 0 {
        return (cora.delete("/extra-runs/GAS/2027-2").status() == 204)
      }

      _ = amend(cora, ann, `{"last_term":"?"}`.replace("?", last_term))
      plan_of(cora, ann) is not none
    }))

    // If she had a plan once her last term was changed, she still has.
    (is_cancelled, had_plan) = (replies[0], replies[1])
    expect (plan_of(cora, ann) is not none) == had_plan
    expect is_cancelled == not (is_needed and had_plan)
  })
}

test "whatever fails, an acknowledged cancellation is kept, and a retry completes it" {
  with_server(() => {
    cora = log_in("cora")
    _ = with_two_runs(cora)
    retrying = cora.with_header("idempotency-key", "cancel-gas")
    reply = simulate(() => retrying.delete("/extra-runs/GAS/2027-2"))
    expect listed() == ["2027-3 GAS"] or reply.end is not :status(204)
    expect retrying.delete("/extra-runs/GAS/2027-2").status() == 204
    expect listed() == ["2027-3 GAS"]
  })
}

test "a new run draws someone whose plan is found afresh, but not someone with a released plan" {
  with_server(() => {
    cora = log_in("cora")
    publish_editions(cora, [just_gas()])
    ann = enroll_from_2026(cora, "ann", "WELD", "2027-3")
    expect cora.post("/draft", `{"year":2027}`).status() == 201
    expect scenes.publish(cora).status() == 201
    bo = enroll_from_2026(cora, "bo", "WELD", "2027-3")
    for id in [ann, bo] { expect plan_of(cora, id) == "2026-3 GAS" }

    schedule_run(cora, "GAS/2026-2")
    expect plan_of(cora, ann) == "2026-3 GAS"
    expect plan_of(cora, bo) == "2026-2 GAS (extra_run)"

    expect cora.delete("/extra-runs/GAS/2026-2").status() == 204
    for id in [ann, bo] { expect plan_of(cora, id) == "2026-3 GAS" }
  })
}

test "a repeated request to schedule a run gets its first response, once it's cancelled or past" {
  with_server(() => {
    cora = log_in("cora")
    publish_editions(cora, [just_gas()])
    retrying = cora.with_header("idempotency-key", "schedule-gas")
    schedule_run(retrying, "GAS/2026-2")
    expect cora.delete("/extra-runs/GAS/2026-2").status() == 204
    schedule_run(retrying, "GAS/2026-2")
    expect listed() == []

    set_term(cora, "2026-3")
    schedule_run(retrying, "GAS/2026-2")
    expect refusal(cora, "PUT", "GAS/2026-2") == "409 past_term"
    expect listed() == []
  })
}

test "a run that's past can't be cancelled, and is needed again once the term is put back" {
  with_server(() => {
    cora = log_in("cora")
    publish_editions(cora, [just_gas()])
    ann = enroll_from_2026(cora, "ann", "WELD", "2026-2")
    schedule_run(cora, "GAS/2026-2")
    set_term(cora, "2026-3")
    expect cora.get("/apprentices/{ann}/plan").json_at("not_found.stuck_on") == `["GAS"]`
    expect refusal(cora, "DELETE", "GAS/2026-2") == "409 past_term"

    set_term(cora, "2026-2")
    expect plan_of(cora, ann) == "2026-2 GAS (extra_run)"
    expect refusal(cora, "DELETE", "GAS/2026-2") == "409 run_needed"
  })
}

test "someone who has completed holds up no cancellation, and is reviewed once they're current" {
  with_server(() => {
    cora = log_in("cora")
    publish_editions(cora, [just_gas()])
    ann = enroll_from_2026(cora, "ann", "WELD", "2026-2")
    schedule_run(cora, "GAS/2026-2")
    expect amend(cora, ann, `{"status":"completed"}`).status() == 200
    expect cora.delete("/extra-runs/GAS/2026-2").status() == 204
    expect cora.get("/review").json_at("apprentices") == "[]"

    expect amend(cora, ann, `{"status":"current"}`).status() == 200
    review = cora.get("/review")
    expect review.json_at("suggested_runs") == "[]"
    expect review.int_at("apprentices.size") == 1 and review.text_at("apprentices.0.id") == ann
    expect review.json_at("apprentices.0.with_runs") == "false"
    expect review.text_at("apprentices.0.with_last_term") == "2026-3"
  })
}
