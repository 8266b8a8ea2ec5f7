import server/scenarios
import ./sample_editions { safe_gas_pipe }
import ./scenes { join, log_in, open_draft, publish, publish_editions, with_server }

with scenarios

test "an apprentice enrolls under the edition that's in force in their first term" {
  with_server(() => {
    cora = log_in("cora")
    publish_editions(cora, [safe_gas_pipe()])
    open_draft(cora, 2027)
    _ = publish(cora)
    expect join(scenes.enroll(cora, "ann", "2026-3", "2028-3")).get("/me").int_at("edition") == 2026
    expect join(scenes.enroll(cora, "bo", "2027-1", "2036-3")).get("/me").int_at("edition") == 2027
    expect scenes.enroll(cora, "cy", "2025-3", "2028-3").text_at("error") == "no_edition"
    expect scenes.enroll(cora, "cy", "2027-1", "2026-3").status() == 400
    expect scenes.enroll(cora, "cy", "2027-1", "2037-1").status() == 400

    open_draft(cora, 2028)
    _ = cora.delete("/draft/programs/WELD")
    _ = publish(cora)
    expect scenes.enroll(cora, "cy", "2028-1", "2029-3").text_at("error") == "no_program"

    first = cora.get("/apprentices?limit=1")
    second = cora.get("/apprentices?from={first.text_at("next")}")
    expect [first, second].map(page => page.text_at("apprentices.0.name")).sorted() == ["ann", "bo"]
    expect second.json_at("next") == "null"
  })
}

test "the coordinator records passes and changes limits, but not the promise" {
  with_server(() => {
    cora = log_in("cora")
    publish_editions(cora, [safe_gas_pipe()])
    invitation = scenes.enroll(cora, "ann", "2026-1", "2027-3")
    (ann, id) = (join(invitation), invitation.text_at("id"))
    expect scenes.record_pass(ann, id, "SAFE", "2026-1").status() == 403
    expect scenes.record_pass(cora, id, "SAFE", "2026-2").text_at("error") == "future_term"
    expect scenes.record_pass(cora, id, "NONE", "2026-1").status() == 404
    expect scenes.record_pass(cora, id, "SAFE", "2025-1").status() == 204
    expect ann.get("/me").json_at("passes") == `{"SAFE":{"term":"2025-1","credits":2}}`

    path = "/apprentices/{id}"
    expect cora.patch(path, `{"edition":2027}`).status() == 400
    expect cora.patch(path, `{"last_term":"2025-1"}`).status() == 400
    expect cora.patch(path, `{"last_term":"2028-1"}`).int_at("max_credits_per_term") == 8
    expect cora.get(path).text_at("last_term") == "2028-1"

    expect cora.delete(path).text_at("error") == "has_passes"
    expect cora.delete("{path}/passes/SAFE").status() == 204
    expect cora.delete(path).status() == 204
    expect ann.get("/me").status() == 401
  })
}
