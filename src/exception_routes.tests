import server/scenarios
import ./sample_editions { just_gas, safe_gas_pipe }
import ./scenes { enroll, join, log_in, open_draft, publish, publish_editions, with_server }

with scenarios

const transfer = `{"reason":"Finishing at Northside"}`

test "an exception is for one edition, and its apprentice sees it once that's published" {
  with_server(() => {
    cora = log_in("cora")
    publish_editions(cora, [safe_gas_pipe()])
    invitation = enroll(cora, "ann", "2026-1", "2027-1")
    (ann, path) = (join(invitation), "/draft/exceptions/{invitation.text_at("id")}")
    expect cora.put(path, transfer).text_at("error") == "no_draft"

    open_draft(cora, 2027)
    expect cora.put(path, `{"reason":" "}`).status() == 400
    expect cora.put("/draft/exceptions/nobody", transfer).status() == 404
    expect cora.put(path, transfer).status() == 204
    expect not ann.get("/me/plan").contains("Northside")
    expect publish(cora).status() == 201
    expect ann.get("/me/plan").text_at("exception.reason") == "Finishing at Northside"

    open_draft(cora, 2028)
    expect cora.delete(path).status() == 404
    expect cora.get("/exceptions/2028").int_at("exceptions.size") == 0
    expect cora.get("/exceptions/2027").text_at("exceptions.0.recorded_by") == "cora"
  })
}

test "an exception can be withdrawn, and goes with a discarded draft" {
  with_server(() => {
    cora = log_in("cora")
    publish_editions(cora, [safe_gas_pipe()])
    path = "/draft/exceptions/{enroll(cora, "ann", "2026-1", "2027-1").text_at("id")}"
    open_draft(cora, 2027)
    for undo in [copy path, "/draft"] {
      expect cora.put(path, transfer).status() == 204
      expect cora.delete(undo).status() == 204
      expect cora.get("/exceptions/2027").int_at("exceptions.size") == 0
    }
  })
}

test "deleting an enrollment removes the draft's exception for it, and leaves a published one" {
  with_server(() => {
    cora = log_in("cora")
    publish_editions(cora, [just_gas()])
    ann = enroll(cora, "ann", "2026-1", "2027-3").text_at("id")
    expect cora.post("/draft", `{"year":2027}`).status() == 201
    expect cora.put("/draft/exceptions/{ann}", transfer).status() == 204
    expect publish(cora).status() == 201
    scenes.set_term(cora, "2027-1")
    expect cora.post("/draft", `{"year":2028}`).status() == 201
    expect cora.put("/draft/exceptions/{ann}", transfer).status() == 204

    expect cora.delete("/apprentices/{ann}").status() == 204
    expect cora.get("/exceptions/2027").text_at("exceptions.0.id") == ann
    expect cora.get("/exceptions/2028").json_at("exceptions") == "[]"
  })
}
