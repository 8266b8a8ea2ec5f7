// Apprentices transfer between programs, through the real server.
import json
import random
import tasks
import server/scenarios { Reply, TestClient }
import ./apprentice { Pass }
import ./catalog { Catalog, Code }
import ./followers { Follower, programs, random_edition }
import ./sample_editions { needs_safe_and, shop, until_gas_retires }
import ./scenes { amend, approval, enroll, join, log_in, plan_of, publish_editions, record_pass }
import ./scenes { restart, steps_of, with_server }
import ./terms { Term, term_of }

with scenarios

fn transfer(client: TestClient, id: Str, program: Str) -> Reply {
  amend(client, id, json.object().put("program", program).finish())
}

fn record_of(cora: TestClient, id: Str) -> Text { cora.get("/apprentices/{id}").body }

// Enrolls someone from 2026-1 who has passed SAFE, and returns them with their id.
fn second_year(cora: TestClient, name: Str, program: Str, last_term: Str) -> (TestClient, Text) {
  invitation = enroll(cora, name, "2026-1", last_term, program: program)
  id = invitation.text_at("id")
  expect record_pass(cora, id, "SAFE", "2026-3").status() == 204
  (join(invitation), id)
}

fn expect_pipe_to_finish_fit(apprentice: TestClient) {
  reply = apprentice.get("/me/plan")
  expect reply.text_at("program") == "FIT" and scenes.steps_in(reply) == ["2027-3 PIPE"]
  expect reply.int_at("plan.requirements.size") == 1
  expect reply.json_at("plan.requirements.0.met_by")
    == `[{"course":"PIPE","counts_as":"PIPE","credits":4,"passed":false},`
      + `{"course":"SAFE","counts_as":"SAFE","credits":2,"passed":true}]`
}

test "a transfer changes just the program, and can be undone though the old one was dropped" {
  with_server(() => {
    cora = log_in("cora")
    publish_editions(cora, until_gas_retires())
    (ann, id) = second_year(cora, "ann", "WELD", "2027-3")
    record = record_of(cora, id)
    expect steps_of(ann) == "2027-1 GAS"

    reply = transfer(cora, id, "FIT")
    expect reply.status() == 200 and reply.body == record.replace(`"WELD"`, `"FIT"`)
    expect_pipe_to_finish_fit(ann)

    restart()
    expect_pipe_to_finish_fit(ann)
    expect transfer(cora, id, "FIT").body == reply.body
    expect_pipe_to_finish_fit(ann)

    expect transfer(cora, id, "WELD").status() == 200 and record_of(cora, id) == record
    expect steps_of(ann) == "2027-1 GAS"
  })
}

test "a pass that the new program has no use for stays, and meets no requirement" {
  with_server(() => {
    cora = log_in("cora")
    publish_editions(cora, until_gas_retires())
    (cy, id) = second_year(cora, "cy", "WELD", "2027-3")
    expect record_pass(cora, id, "GAS", "2027-1").status() == 204
    expect steps_of(cy) == ""

    expect transfer(cora, id, "FIT").status() == 200
    expect_pipe_to_finish_fit(cy)
    expect cy.get("/me").json_at("passes")
      == `{"SAFE":{"term":"2026-3","credits":2},"GAS":{"term":"2027-1","credits":4}}`
  })
}

test "one request can transfer someone and change their other fields" {
  with_server(() => {
    cora = log_in("cora")
    publish_editions(cora, until_gas_retires())
    (bo, id) = second_year(cora, "bo", "WELD", "2027-2")
    expect amend(cora, id, `{"program":"FIT","last_term":"2027-3"}`).status() == 200
    expect_pipe_to_finish_fit(bo)

    reply = amend(cora, id, `{"program":"WELD","max_credits_per_term":5,"status":"withdrawn"}`)
    expect reply.text_at("program") == "WELD" and reply.text_at("status") == "withdrawn"
    expect reply.int_at("max_credits_per_term") == 5 and reply.text_at("last_term") == "2027-3"
    expect transfer(cora, id, "FIT").body == reply.body.replace(`"WELD"`, `"FIT"`)
  })
}

test "a transfer that's refused changes nothing, whatever other fields it has" {
  with_server(() => {
    cora = log_in("cora")
    publish_editions(cora, until_gas_retires())
    (fay, id) = second_year(cora, "fay", "WELD", "2027-3")
    ivan = scenes.hire(cora, "ivan")
    expect cora.post("/draft", `{"year":2028}`).status() == 201
    scenes.draft_program(cora, "NEW", needs_safe_and("PIPE"))
    (record, check) = (record_of(cora, id), cora.get("/draft/check").body)

    for body in [
      `{"program":"NEW"}`,
      `{"program":"NOPE","last_term":"2028-1"}`,
      `{"program":"NOPE","max_credits_per_term":5,"status":"withdrawn"}`,
    ] {
      reply = amend(cora, id, body)
      expect reply.status() == 409 and reply.text_at("error") == "no_program"
    }

    for body in [
      `{"program":"FIT","last_term":"2025-1"}`,
      `{"program":"NOPE","last_term":"2025-1"}`,
      `{"program":"FIT","edition":2027}`,
      `{"program":"FIT","passes":{}}`,
      `{"program":"no pe"}`,
      `{"program":null}`,
    ] {
      expect amend(cora, id, body).status() == 400
    }

    for other in [ivan, fay] { expect transfer(other, id, "FIT").status() == 403 }
    expect transfer(cora, "nobody", "FIT").status() == 404
    expect record_of(cora, id) == record and cora.get("/draft/check").body == check
  })
}

test "a transfer is to a program as the apprentice's own edition has it" {
  with_server(() => {
    cora = log_in("cora")
    publish_editions(cora, until_gas_retires())
    (ann, id) = second_year(cora, "ann", "WELD", "2027-3")
    expect cora.post("/draft", `{"year":2028}`).status() == 201
    _ = cora.put("/draft/courses/TIG", `{"title":"TIG welding","credits":4,"terms":[1,2,3]}`)
    for program in ["FIT", "NEW"] {
      scenes.draft_program(cora, "{program}", needs_safe_and("TIG"))
    }

    expect scenes.publish(cora).status() == 201
    expect transfer(cora, id, "FIT").int_at("edition") == 2026
    expect_pipe_to_finish_fit(ann)

    // NEW came after Ann's edition, and WELD was dropped before Gil's.
    gil = enroll(cora, "gil", "2028-1", "2028-3", program: "FIT").text_at("id")
    expect transfer(cora, id, "NEW").text_at("error") == "no_program"
    expect transfer(cora, gil, "WELD").text_at("error") == "no_program"
    expect_pipe_to_finish_fit(ann)
    expect transfer(cora, gil, "NEW").status() == 200
    expect plan_of(cora, gil) == "2028-1 SAFE, 2028-1 TIG"
  })
}

test "a transfer that leaves no plan goes through, and the review lists them" {
  with_server(() => {
    cora = log_in("cora")
    publish_editions(cora, until_gas_retires())
    (bo, id) = second_year(cora, "bo", "WELD", "2027-2")
    expect transfer(cora, id, "FIT").status() == 200
    expect bo.get("/me/plan").json_at("not_found.stuck_on") == `["PIPE"]`

    review = cora.get("/review")
    expect review.int_at("apprentices.size") == 1 and review.text_at("apprentices.0.id") == id
    expect review.text_at("apprentices.0.with_last_term") == "2027-3"
  })
}

test "a transfer makes a check stale, and the next one goes by the new program" {
  with_server(() => {
    cora = log_in("cora")
    publish_editions(cora, until_gas_retires())
    di = scenes.enroll_from_2026(cora, "di", "FIT", "2028-1")
    expect cora.post("/draft", `{"year":2028}`).status() == 201
    earlier = cora.get("/draft/check")
    expect earlier.text_at("apprentices.0.standing") == "planned"
    expect earlier.json_at("last_runs") == "[]"

    expect transfer(cora, di, "WELD").status() == 200
    refusal = cora.post("/editions", approval(earlier))
    expect refusal.status() == 409 and refusal.text_at("error") == "stale_check"

    check = cora.get("/draft/check")
    expect check.json_at("last_runs")
      == `[{"course":"GAS","term":"2028-1","planned_for":["ID"]}]`.replace("ID", di)
    expect cora.post("/editions", approval(check)).status() == 201
    expect plan_of(cora, di) == "2027-1 SAFE, 2028-1 GAS (last_run)"
  })
}

test "a transfer to the program that someone is already in makes no check stale" {
  with_server(() => {
    cora = log_in("cora")
    publish_editions(cora, until_gas_retires())
    (_, id) = second_year(cora, "ann", "WELD", "2027-3")
    expect cora.post("/draft", `{"year":2028}`).status() == 201
    checked = approval(cora.get("/draft/check"))
    expect transfer(cora, id, "WELD").status() == 200
    expect cora.post("/editions", checked).status() == 201
  })
}

test "after a transfer, a cancellation goes by the new program" {
  with_server(() => {
    cora = log_in("cora")
    publish_editions(cora, until_gas_retires())
    (ed, id) = second_year(cora, "ed", "FIT", "2027-2")
    scenes.schedule_run(cora, "PIPE/2027-2")
    refusal = cora.delete("/extra-runs/PIPE/2027-2")
    expect refusal.status() == 409 and refusal.text_at("error") == "run_needed"

    expect transfer(cora, id, "WELD").status() == 200
    expect cora.delete("/extra-runs/PIPE/2027-2").status() == 204
    expect steps_of(ed) == "2027-1 GAS"
  })
}

test "exceptions stay through a transfer, for the published edition and for the draft" {
  with_server(() => {
    cora = log_in("cora")
    publish_editions(cora, until_gas_retires())
    (bo, id) = second_year(cora, "bo", "WELD", "2027-2")
    expect cora.post("/draft", `{"year":2028}`).status() == 201
    expect cora.put("/draft/exceptions/{id}", `{"reason":"On leave"}`).status() == 204
    expect scenes.publish(cora).status() == 201
    scenes.open_draft(cora, 2029)
    expect cora.put("/draft/exceptions/{id}", `{"reason":"Still away"}`).status() == 204

    expect transfer(cora, id, "FIT").status() == 200
    expect bo.get("/me/plan").text_at("exception.reason") == "On leave"
    expect cora.get("/draft/check").text_at("apprentices.0.standing") == "excepted"
  })
}

test "a kept or released plan isn't shown for a program that it doesn't meet, until that's undone" {
  with_server(() => {
    cora = log_in("cora")
    scenes.draft_edition(cora, shop())
    scenes.draft_program(cora, "CUTTER", needs_safe_and("CUT"))
    expect scenes.publish(cora).status() == 201
    invitation = enroll(cora, "ann", "2026-1", "2027-3", max_credits: 4)
    (ann, id) = (join(invitation), invitation.text_at("id"))
    if each(false, true) {
      expect cora.post("/draft", `{"year":2027}`).status() == 201
      expect scenes.publish(cora).status() == 201
    }

    expect record_pass(cora, id, "SAFE", "2026-1").status() == 204
    scenes.set_term(cora, "2026-2")
    followed = ann.get("/me/plan").body
    expect steps_of(ann) == "2026-2 TIG"

    expect transfer(cora, id, "CUTTER").status() == 200
    expect steps_of(ann) == "2026-2 CUT"
    expect transfer(cora, id, "WELD").status() == 200
    expect ann.get("/me/plan").body == followed
  })
}

test "a transfer loses no pass or other change that's made at the same time" {
  with_server(() => {
    cora = log_in("cora")
    publish_editions(cora, until_gas_retires())
    (bo, id) = second_year(cora, "bo", "WELD", "2027-2")
    statuses = simulate(only: [], () => tasks.map_index(3, at => match at {
      0 => transfer(cora, id, "FIT").status()
      1 => record_pass(cora, id, "GAS", "2027-1").status()
      else => amend(cora, id, `{"last_term":"2027-3"}`).status()
    }))

    expect statuses == [200, 204, 200]
    expect bo.get("/me").text_at("passes.GAS.term") == "2027-1"
    expect_pipe_to_finish_fit(bo)
  })
}

test "a cancellation that races with a transfer takes away no plan that it gave" {
  with_server(() => {
    cora = log_in("cora")
    publish_editions(cora, until_gas_retires())
    (_, id) = second_year(cora, "ed", "WELD", "2027-2")
    scenes.schedule_run(cora, "PIPE/2027-2")
    replies = simulate(only: [], () => tasks.map_index(2, at => {
      if at == 0 {
        return (cora.delete("/extra-runs/PIPE/2027-2").status() == 204)
      }

      expect transfer(cora, id, "FIT").status() == 200
      plan_of(cora, id) is not none
    }))

    (is_cancelled, had_plan) = (replies[0], replies[1])
    expect (plan_of(cora, id) is not none) == had_plan and is_cancelled == not had_plan
  })
}

test "a release that races with a transfer never goes out with that transfer unchecked" {
  with_server(() => {
    cora = log_in("cora")
    publish_editions(cora, until_gas_retires())
    di = scenes.enroll_from_2026(cora, "di", "FIT", "2028-1")
    expect cora.post("/draft", `{"year":2028}`).status() == 201
    checked = approval(cora.get("/draft/check"))
    is_out = simulate(only: [], () => tasks.map_index(2, at => {
      if at == 0 { return (cora.post("/editions", checked).status() == 201) }
      expect transfer(cora, di, "WELD").status() == 200
      cora.get("/editions/2028").status() == 200
    }))

    // It's released only if that was before the transfer, which then leaves her without a plan.
    expect is_out[0] == is_out[1] and plan_of(cora, di) is none
  })
}

// Holds the plan that they're shown against the program in the catalog, which has no equivalents.
fn expect_plan_to_meet(program: Code, edition: Catalog, cora: TestClient, id: Str) {
  reply = cora.get("/apprentices/{id}/plan")
  passes = json.decode<Map<Code, Pass>>(cora.get("/apprentices/{id}").json_at("passes"))
  var unspent = Set.of(passes.keys())
  for step in scenes.steps_in(reply) {
    unspent.add(step.cut(' ').1 else panic("a step has a course"))
  }

  for position, required in edition.programs[program].requirements {
    at = "plan.requirements.{position}.met_by"
    var earned = 0
    for use in 0..reply.int_at("{at}.size") {
      code: Code = reply.text_at("{at}.{use}.course")
      expect required.courses.has(code) and unspent.swap_remove(code)
      earned += edition.courses[code].credits
    }

    expect earned
      >= (required.credits else required.courses.sum(code => edition.courses[code].credits))
  }
}

test "whoever transfers keeps their passes, and is shown only plans that meet the new program" {
  set_time_limit(5m)
  seed = each(0..20)
  with_server(() => {
    var rng = random.new(seed), plans_seen = 0
    cora = log_in("cora")
    edition = random_edition(edit rng)
    publish_editions(cora, [edition])
    ids = List.filled_by(programs, at => {
      enroll(cora, "a{at}", "2026-1", "2031-3", 4 + rng.below(6), "P{at}").text_at("id")
    })

    for offset in 0..6 {
      term = Term(Int(term_of(2026, 1)) + offset)
      scenes.set_term(cora, "{term}")
      for id in ids {
        var follower = Follower { id }
        follower.study(cora, term, edit rng)
        passes = cora.get("/apprentices/{id}").json_at("passes")
        program: Code = "P{rng.below(programs)}"
        reply = transfer(cora, id, program)
        expect reply.json_at("passes") == passes
        if plan_of(cora, id) is none { continue }
        expect_plan_to_meet(program, edition, cora, id)
        plans_seen += 1
      }
    }

    expect plans_seen > 3 * ids.size
  })
}
