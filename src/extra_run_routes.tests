import server/scenarios { TestClient, anonymous }
import ./scenes { enroll_from_2026, log_in, plan_of, retire_gas, schedule_run, set_term }
import ./scenes { with_server }

with scenarios

// The extra runs that anyone can see, as in ["2027-2 GAS"].
fn listed() -> List<Text> {
  reply = anonymous().get("/extra-runs")
  List.filled_by(reply.int_at("extra_runs.size"), at => {
    "{reply.text_at("extra_runs.{at}.term")} {reply.text_at("extra_runs.{at}.course")}"
  })
}

fn refusal(client: TestClient, method: Str, run: Str) -> Text {
  reply = client.call(method, "/extra-runs/{run}", "")
  "{reply.status()} {reply.text_at("error")}"
}

test "the coordinator schedules a course in a term that it doesn't run in, and anyone can see that" {
  with_server(() => {
    cora = log_in("cora")
    retire_gas(cora)
    for run in ["GAS/2026-3", "NOPE/2026-3", "SAFE/2026-3"] {
      expect refusal(cora, "PUT", run) == "409 past_term"
    }

    expect refusal(cora, "PUT", "NOPE/2027-2") == "404 not_found"
    expect refusal(cora, "PUT", "GAS/2027-1") == "409 already_runs"
    expect refusal(cora, "PUT", "SAFE/2027-2") == "409 already_runs"
    expect anonymous().get("/extra-runs").body == `{"extra_runs":[]}`

    for run in ["PIPE/2027-2", "GAS/2027-2", "PIPE/2027-1", "GAS/2027-2"] {
      schedule_run(cora, run)
    }

    expect listed() == ["2027-1 PIPE", "2027-2 GAS", "2027-2 PIPE"]
    set_term(cora, "2027-2")
    expect listed() == ["2027-1 PIPE", "2027-2 GAS", "2027-2 PIPE"]
  })
}

test "a plan takes an extra run of a retired course or another, and no edition shows it" {
  with_server(() => {
    cora = log_in("cora")
    retire_gas(cora)
    ann = enroll_from_2026(cora, "ann", "WELD", "2027-2")
    bo = enroll_from_2026(cora, "bo", "WELD", "2027-1")
    cy = enroll_from_2026(cora, "cy", "FIT", "2027-2")
    _ = scenes.record_pass(cora, bo, "SAFE", "2026-3")
    edition = anonymous().get("/editions/2027").body
    expect plan_of(cora, ann) is none and plan_of(cora, cy) is none

    for run in ["GAS/2027-2", "PIPE/2027-2"] { schedule_run(cora, run) }
    for _ in 0..2 {
      expect plan_of(cora, ann) == "2027-1 SAFE, 2027-2 GAS (extra_run)"
      expect plan_of(cora, bo) == "2027-1 GAS (last_run)"
      expect plan_of(cora, cy) == "2027-1 SAFE, 2027-2 PIPE (extra_run)"
      expect anonymous().get("/editions/2027").body == edition
      scenarios.kill()
      scenarios.start([])
    }
  })
}

test "an extra run outlasts a release, and is as that edition describes it" {
  with_server(() => {
    cora = log_in("cora")
    retire_gas(cora)
    ann = enroll_from_2026(cora, "ann", "WELD", "2028-1")
    schedule_run(cora, "GAS/2028-1")
    expect cora.post("/draft", `{"year":2028}`).status() == 201
    (gas, last_run, shown) = each(
      (`{"title":"Gas","credits":3,"retired":true}`, false, "2028-1 GAS (extra_run)"),
      (`{"title":"Gas","credits":3,"retired":true}`, true, "2028-1 GAS (last_run)"),
      (`{"title":"Gas","credits":3,"terms":[1]}`, false, "2028-1 GAS"),
    )
    expect cora.put("/draft/courses/GAS", gas).status() == 204
    if last_run {
      expect cora.put("/draft/last-runs/GAS", `{"term":"2028-1"}`).status() == 204
    }

    // A course that's only in the draft can't have one yet.
    _ = cora.put("/draft/courses/TIG", `{"title":"TIG welding","credits":3,"terms":[1]}`)
    expect refusal(cora, "PUT", "TIG/2028-2") == "404 not_found"
    set_term(cora, "2027-2")
    expect scenes.publish(cora).status() == 201
    expect refusal(cora, "PUT", "TIG/2027-2") == "404 not_found"

    expect listed() == ["2028-1 GAS"]
    expect plan_of(cora, ann) == "2027-2 SAFE, {shown}"
    expect cora.get("/apprentices/{ann}/plan").int_at("plan.terms.1.courses.0.credits") == 3
  })
}

test "at most 1,000 extra runs aren't past" {
  set_time_limit(2m)
  with_server(() => {
    cora = log_in("cora")
    retire_gas(cora)
    schedule_run(cora, "PIPE/2027-1")
    scenes.schedule_far_runs(cora, 999)
    expect refusal(cora, "PUT", "GAS/2027-2") == "409 too_many_runs"
    expect refusal(cora, "PUT", "GAS/2027-1") == "409 already_runs"
    schedule_run(cora, "PIPE/2027-1")

    set_term(cora, "2027-2")
    schedule_run(cora, "GAS/2027-2")
    expect refusal(cora, "PUT", "GAS/2027-3") == "409 too_many_runs"

    // Putting the term back leaves more than that ahead.
    set_term(cora, "2027-1")
    expect refusal(cora, "PUT", "GAS/2027-3") == "409 too_many_runs"
  })
}
