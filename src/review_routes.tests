import server/scenarios { Reply, TestClient, anonymous }
import ./sample_editions { until_gas_retires }
import ./scenes { amend, enroll_from_2026, log_in, plan_of, publish_editions, restart }
import ./scenes { schedule_run, with_server }

with scenarios

fn names_in(review: Reply) -> List<Text> {
  List.filled_by(review.int_at("apprentices.size"), at => review.text_at("apprentices.{at}.name"))
}

fn with_runs_in(review: Reply) -> List<Bool> {
  List.filled_by(review.int_at("apprentices.size"), at => {
    review.json_at("apprentices.{at}.with_runs") == "true"
  })
}

fn suggested_in(review: Reply) -> List<(Text, List<Text>)> {
  scenes.runs_in(review, "suggested_runs")
}

test "the review lists the current apprentices who have no plan, in order of name" {
  with_server(() => {
    cora = log_in("cora")
    publish_editions(cora, until_gas_retires())
    ed = enroll_from_2026(cora, "Ed", "WELD", "2027-1")
    _ = enroll_from_2026(cora, "di", "WELD", "2028-1")
    ann = enroll_from_2026(cora, "ann", "WELD", "2027-2")
    _ = scenes.record_pass(cora, enroll_from_2026(cora, "bo", "WELD", "2027-1"), "SAFE", "2026-3")

    review = cora.get("/review")
    expect review.text_at("term") == "2027-1" and names_in(review) == ["ann", "di", "Ed"]
    expect review.text_at("apprentices.0.id") == ann
    expect review.int_at("apprentices.0.edition") == 2026
    expect review.json_at("apprentices.0.not_found.stuck_on") == `["GAS"]`
    expect review.json_at("apprentices.0.not_found")
      == cora.get("/apprentices/{ann}/plan").json_at("not_found")
    expect not review.contains("with_last_term")

    expect amend(cora, ed, each(`{"status":"withdrawn"}`, `{"status":"completed"}`)).status() == 200
    expect names_in(cora.get("/review")) == ["ann", "di"]
  })
}

test "the review gives the earliest later last term that would do" {
  with_server(() => {
    cora = log_in("cora")
    publish_editions(cora, until_gas_retires())
    cy = enroll_from_2026(cora, "cy", "FIT", each("2026-1", "2027-2"))
    review = cora.get("/review")
    expect review.text_at("apprentices.0.with_last_term") == "2027-3"

    // PIPE isn't retired.
    expect suggested_in(review) == [] and with_runs_in(review) == [false]

    expect amend(cora, cy, `{"last_term":"2027-3"}`).status() == 200
    expect plan_of(cora, cy) == "2027-1 SAFE, 2027-3 PIPE"
    expect names_in(cora.get("/review")) == []
  })
}

test "a later last term is within an apprentice's 30, and within the calendar" {
  with_server(() => {
    cora = log_in("cora")
    publish_editions(cora, until_gas_retires())
    year = each(2035, 2199)
    _ = scenes.enroll(
      cora,
      "cy",
      "{if year == 2035 { 2026 } else { year }}-1",
      "{year}-1",
      program: "FIT",
    )
    scenes.set_term(cora, "{year}-2")
    expect cora.get("/review").text_at("apprentices.0.with_last_term") == "{year}-3"

    scenes.set_term(cora, "{year}-3")
    review = cora.get("/review")
    expect names_in(review) == ["cy"] and not review.contains("with_last_term")
  })
}

test "only the coordinator sees the review, which ignores the draft and changes nothing" {
  with_server(() => {
    cora = log_in("cora")
    expect cora.get("/review").text_at("error") == "no_term"
    scenes.set_term(cora, "2026-1")
    expect names_in(cora.get("/review")) == []

    publish_editions(cora, until_gas_retires())
    ann = scenes.join(scenes.enroll(cora, "ann", "2026-1", "2028-3"))
    for other in [scenes.hire(cora, "ivan"), ann] { expect other.get("/review").status() == 403 }
    expect anonymous().get("/review").status() == 401

    before = cora.get("/review").body
    expect cora.post("/draft", `{"year":2028}`).status() == 201
    _ = cora.put("/draft/courses/GAS", `{"title":"Gas welding","credits":4,"terms":[1]}`)
    revision = cora.get("/draft/check").int_at("revision")
    expect cora.get("/review").body == before
    expect cora.get("/draft/check").int_at("revision") == revision
  })
}

test "the review suggests a run of a course whose last run comes too soon, and that run works" {
  with_server(() => {
    cora = log_in("cora")
    publish_editions(cora, until_gas_retires())
    ann = enroll_from_2026(cora, "ann", "WELD", "2027-2")
    _ = scenes.record_pass(cora, enroll_from_2026(cora, "bo", "WELD", "2027-1"), "SAFE", "2026-3")
    review = cora.get("/review")
    expect names_in(review) == ["ann"] and with_runs_in(review) == [true]
    expect suggested_in(review) == [("GAS/2027-2", [ann])]
    expect plan_of(cora, ann) is none
    restart()
    expect cora.get("/review").body == review.body

    schedule_run(cora, "GAS/2027-2")
    restart()
    expect plan_of(cora, ann) == "2027-1 SAFE, 2027-2 GAS (extra_run)"
    expect cora.get("/review").body == `{"term":"2027-1","suggested_runs":[],"apprentices":[]}`
  })
}

test "a course is suggested once, in the term that serves the most" {
  with_server(() => {
    cora = log_in("cora")
    publish_editions(cora, until_gas_retires())
    _ = enroll_from_2026(cora, "ed", "WELD", "2027-1")
    di = enroll_from_2026(cora, "di", "WELD", "2028-1")
    ann = enroll_from_2026(cora, "ann", "WELD", "2027-2")

    // A run that's too late for any of them is no bar to another.
    if each(false, true) { schedule_run(cora, "GAS/2028-2") }
    review = cora.get("/review")
    expect suggested_in(review) == [("GAS/2027-2", [ann, di])]
    expect names_in(review) == ["ann", "di", "ed"] and with_runs_in(review) == [true, true, false]
  })
}

test "no run is suggested for someone with a published exception, but they may use another's" {
  with_server(() => {
    cora = log_in("cora")
    publish_editions(cora, until_gas_retires())
    ann = enroll_from_2026(cora, "ann", "WELD", "2027-2")
    expect cora.post("/draft", `{"year":2028}`).status() == 201
    expect cora.put("/draft/exceptions/{ann}", `{"reason":"On leave"}`).status() == 204
    drafted = cora.get("/review")
    expect suggested_in(drafted) == [("GAS/2027-2", [ann])] and not drafted.contains("exception")

    expect scenes.publish(cora).status() == 201
    excepted = cora.get("/review")
    expect excepted.json_at("apprentices.0.exception")
      == cora.get("/apprentices/{ann}/plan").json_at("exception")
    expect suggested_in(excepted) == [] and with_runs_in(excepted) == [false]

    fay = enroll_from_2026(cora, "fay", "WELD", "2027-2")
    shared = cora.get("/review")
    expect suggested_in(shared) == [("GAS/2027-2", [ann, fay])]
    expect with_runs_in(shared) == [true, true]
  })
}

test "someone who needs both time and a run is offered the run once they have the time" {
  with_server(() => {
    cora = log_in("cora")
    publish_editions(cora, until_gas_retires())
    ed = enroll_from_2026(cora, "ed", "WELD", "2027-1")
    expect suggested_in(cora.get("/review")) == []
    expect amend(cora, ed, `{"last_term":"2027-2"}`).status() == 200
    expect suggested_in(cora.get("/review")) == [("GAS/2027-2", [ed])]
  })
}

test "no run is suggested that couldn't be scheduled" {
  set_time_limit(2m)
  with_server(() => {
    cora = log_in("cora")
    publish_editions(cora, until_gas_retires())
    scenes.schedule_far_runs(cora, 999)
    ann = enroll_from_2026(cora, "ann", "WELD", "2027-2")
    expect suggested_in(cora.get("/review")) == [("GAS/2027-2", [ann])]

    schedule_run(cora, "GAS/2030-1")
    review = cora.get("/review")
    expect suggested_in(review) == [] and with_runs_in(review) == [false]
    expect review.text_at("apprentices.0.with_last_term") == "2030-1"
  })
}
