import server/scenarios { anonymous }
import ./sample_editions { safe_gas_pipe }
import ./scenes { log_in, open_draft, publish_editions, with_server }

with scenarios

test "anyone can read a published edition, and the next draft doesn't change it" {
  with_server(() => {
    cora = log_in("cora")
    open_draft(cora, 2026)
    course = `{"title":"Cutting","credits":4,"terms":[1]}`
    for code in ["GAS", "PLASMA"] { _ = cora.put("/draft/courses/{code}", course) }
    _ = cora.put("/draft/equivalents/GAS/PLASMA", "")
    expect anonymous().get("/editions/2026").status() == 404
    expect scenes.publish(cora).int_at("year") == 2026
    published = anonymous().get("/editions/2026")
    expect published.int_at("courses.GAS.credits") == 4
    expect cora.post("/draft", `{"year":2026}`).text_at("error") == "bad_year"

    open_draft(cora, 2027)
    expect anonymous().get("/term").text_at("term") == "2027-1"
    expect cora.delete("/draft/courses/GAS").text_at("error") == "published_course"
    expect cora.delete("/draft/equivalents/GAS/PLASMA").text_at("error") == "published_equivalent"
    retired = `{"title":"Cutting","credits":3,"retired":true}`
    expect cora.put("/draft/courses/GAS", retired).status() == 204
    expect scenes.publish(cora).int_at("year") == 2027
    expect anonymous().get("/editions").json_at("years") == "[2026,2027]"
    expect anonymous().get("/editions/2026").body == published.body
    expect anonymous().get("/editions/2027").int_at("courses.PLASMA.credits") == 4
  })
}

test "a last run is announced by hand, and later drafts keep it until it has happened" {
  with_server(() => {
    cora = log_in("cora")
    publish_editions(cora, [safe_gas_pipe()])
    ann = scenes.join(scenes.enroll(cora, "ann", "2026-1", "2029-3"))
    open_draft(cora, 2027)
    path = "/draft/last-runs/GAS"
    expect cora.put(path, `{"term":"2028-2"}`).text_at("error") == "not_retired"
    _ = cora.put("/draft/courses/GAS", `{"title":"Gas welding","credits":4,"retired":true}`)
    expect cora.put(path, `{"term":"2026-3"}`).text_at("error") == "early_last_run"
    expect cora.put(path, `{"term":"2027-1"}`).status() == 204
    expect cora.delete(path).status() == 204
    expect cora.put(path, `{"term":"2028-2"}`).status() == 204
    expect scenes.publish(cora, despite: ["WELD"]).status() == 201
    expect scenes.steps_of(ann) == "2027-1 SAFE, 2028-2 GAS, 2028-3 PIPE"
    expect ann.get("/me/plan").json_at("plan.terms.1.courses.0.last_run") == "true"

    open_draft(cora, 2028)
    expect cora.get("/draft").json_at("last_runs") == `{"GAS":"2028-2"}`
    expect scenes.publish(cora, despite: ["WELD"]).status() == 201
    open_draft(cora, 2029)
    expect cora.get("/draft").json_at("last_runs") == "\{}"
  })
}
