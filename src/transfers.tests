// Apprentices transfer between programs, through the real server.
import json
import server/scenarios { Reply, TestClient }
import ./scenes { enroll, join, log_in, needs_safe_and, plan_of, record_pass, retire_gas, steps_of }
import ./scenes { with_server }

with scenarios

fn amend(client: TestClient, id: Str, body: Str) -> Reply {
  client.patch("/apprentices/{id}", body)
}

fn transfer(client: TestClient, id: Str, program: Str) -> Reply {
  amend(client, id, json.object().put("program", program).finish())
}

fn record_of(cora: TestClient, id: Str) -> Text { cora.get("/apprentices/{id}").body }

// Enrolls someone from 2026-1 who has passed SAFE, and returns them with their id.
fn second_year(cora: TestClient, name: Str, program: Str, last_term: Str) -> (TestClient, Text) {
  invitation = enroll(cora, name, "2026-1", last_term, program: program)
  id = invitation.text_at("id")
  expect record_pass(cora, id, "SAFE", "2026-3").status() == 204
  (join(invitation), id)
}

fn expect_pipe_to_finish_fit(apprentice: TestClient) {
  reply = apprentice.get("/me/plan")
  expect reply.text_at("program") == "FIT" and scenes.steps_in(reply) == ["2027-3 PIPE"]
  expect reply.int_at("plan.requirements.size") == 1
  expect reply.json_at("plan.requirements.0.met_by")
    == `[{"course":"PIPE","counts_as":"PIPE","credits":4,"passed":false},`
      + `{"course":"SAFE","counts_as":"SAFE","credits":2,"passed":true}]`
}

test "a transfer changes just the program, and can be undone though the old one was dropped" {
  with_server(() => {
    cora = log_in("cora")
    retire_gas(cora)
    (ann, id) = second_year(cora, "ann", "WELD", "2027-3")
    record = record_of(cora, id)
    expect steps_of(ann) == "2027-1 GAS"

    reply = transfer(cora, id, "FIT")
    expect reply.status() == 200 and reply.body == record.replace(`"WELD"`, `"FIT"`)
    expect_pipe_to_finish_fit(ann)

    scenarios.kill()
    scenarios.start([])
    expect_pipe_to_finish_fit(ann)
    expect transfer(cora, id, "FIT").body == reply.body
    expect_pipe_to_finish_fit(ann)

    expect transfer(cora, id, "WELD").status() == 200 and record_of(cora, id) == record
    expect steps_of(ann) == "2027-1 GAS"
  })
}

test "a pass that the new program has no use for stays, and meets no requirement" {
  with_server(() => {
    cora = log_in("cora")
    retire_gas(cora)
    (cy, id) = second_year(cora, "cy", "WELD", "2027-3")
    expect record_pass(cora, id, "GAS", "2027-1").status() == 204
    expect steps_of(cy) == ""

    expect transfer(cora, id, "FIT").status() == 200
    expect_pipe_to_finish_fit(cy)
    expect cy.get("/me").json_at("passes")
      == `{"SAFE":{"term":"2026-3","credits":2},"GAS":{"term":"2027-1","credits":4}}`
  })
}

test "one request can transfer someone and change their other fields" {
  with_server(() => {
    cora = log_in("cora")
    retire_gas(cora)
    (bo, id) = second_year(cora, "bo", "WELD", "2027-2")
    expect amend(cora, id, `{"program":"FIT","last_term":"2027-3"}`).status() == 200
    expect_pipe_to_finish_fit(bo)

    reply = amend(cora, id, `{"program":"WELD","max_credits_per_term":5,"status":"withdrawn"}`)
    expect reply.text_at("program") == "WELD" and reply.text_at("status") == "withdrawn"
    expect reply.int_at("max_credits_per_term") == 5 and reply.text_at("last_term") == "2027-3"
    expect transfer(cora, id, "FIT").body == reply.body.replace(`"WELD"`, `"FIT"`)
  })
}

test "a transfer that's refused changes nothing, whatever other fields it has" {
  with_server(() => {
    cora = log_in("cora")
    retire_gas(cora)
    (fay, id) = second_year(cora, "fay", "WELD", "2027-3")
    ivan = scenes.hire(cora, "ivan")
    expect cora.post("/draft", `{"year":2028}`).status() == 201
    expect cora.put("/draft/programs/NEW", needs_safe_and("PIPE")).status() == 204
    (record, check) = (record_of(cora, id), cora.get("/draft/check").body)

    for body in [
      `{"program":"NEW"}`,
      `{"program":"NOPE","last_term":"2028-1"}`,
      `{"program":"NOPE","max_credits_per_term":5,"status":"withdrawn"}`,
    ] {
      reply = amend(cora, id, body)
      expect reply.status() == 409 and reply.text_at("error") == "no_program"
    }

    for body in [
      `{"program":"FIT","last_term":"2025-1"}`,
      `{"program":"NOPE","last_term":"2025-1"}`,
      `{"program":"FIT","edition":2027}`,
      `{"program":"FIT","passes":{}}`,
      `{"program":"no pe"}`,
      `{"program":null}`,
    ] {
      expect amend(cora, id, body).status() == 400
    }

    for other in [ivan, fay] { expect transfer(other, id, "FIT").status() == 403 }
    expect transfer(cora, "nobody", "FIT").status() == 404
    expect record_of(cora, id) == record and cora.get("/draft/check").body == check
  })
}

test "a transfer is to a program as the apprentice's own edition has it" {
  with_server(() => {
    cora = log_in("cora")
    retire_gas(cora)
    (ann, id) = second_year(cora, "ann", "WELD", "2027-3")
    expect cora.post("/draft", `{"year":2028}`).status() == 201
    _ = cora.put("/draft/courses/TIG", `{"title":"TIG welding","credits":4,"terms":[1,2,3]}`)
    for program in ["FIT", "NEW"] {
      expect cora.put("/draft/programs/{program}", needs_safe_and("TIG")).status() == 204
    }

    expect scenes.publish(cora).status() == 201
    expect transfer(cora, id, "FIT").int_at("edition") == 2026
    expect_pipe_to_finish_fit(ann)

    // NEW came after Ann's edition, and WELD was dropped before Gil's.
    gil = enroll(cora, "gil", "2028-1", "2028-3", program: "FIT").text_at("id")
    expect transfer(cora, id, "NEW").text_at("error") == "no_program"
    expect transfer(cora, gil, "WELD").text_at("error") == "no_program"
    expect_pipe_to_finish_fit(ann)
    expect transfer(cora, gil, "NEW").status() == 200
    expect plan_of(cora, gil) == "2028-1 SAFE, 2028-1 TIG"
  })
}
