import server/scenarios { anonymous }
import ./scenes { log_in, open_draft, with_server }

with scenarios

test "anyone can read a published edition, and the next draft doesn't change it" {
  with_server(() => {
    cora = log_in("cora")
    open_draft(cora, 2026)
    course = `{"title":"Cutting","credits":4,"terms":[1]}`
    for code in ["GAS", "PLASMA"] { _ = cora.put("/draft/courses/{code}", course) }
    _ = cora.put("/draft/equivalents/GAS/PLASMA", "")
    expect anonymous().get("/editions/2026").status() == 404
    expect scenes.publish(cora).int_at("year") == 2026
    published = anonymous().get("/editions/2026")
    expect published.int_at("courses.GAS.credits") == 4
    expect cora.post("/draft", `{"year":2026}`).text_at("error") == "bad_year"

    open_draft(cora, 2027)
    expect anonymous().get("/term").text_at("term") == "2027-1"
    expect cora.delete("/draft/courses/GAS").text_at("error") == "published_course"
    expect cora.delete("/draft/equivalents/GAS/PLASMA").text_at("error") == "published_equivalent"
    retired = `{"title":"Cutting","credits":3,"retired":true}`
    expect cora.put("/draft/courses/GAS", retired).status() == 204
    expect scenes.publish(cora).int_at("year") == 2027
    expect anonymous().get("/editions").json_at("years") == "[2026,2027]"
    expect anonymous().get("/editions/2026").body == published.body
    expect anonymous().get("/editions/2027").int_at("courses.PLASMA.credits") == 4
  })
}
