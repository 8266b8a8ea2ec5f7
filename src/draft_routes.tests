import tasks
import server/scenarios { anonymous }
import ./scenes { hire, log_in, open_draft, restart, set_term, with_server }

with scenarios

test "the coordinator opens one draft at a time, and it survives a crash" {
  with_server(() => {
    cora = log_in("cora")
    expect anonymous().post("/draft", `{"year":2027}`).status() == 401
    expect cora.post("/draft", `{"year":2027}`).text_at("error") == "no_term"
    set_term(cora, "2026-3")
    expect cora.post("/draft", `{"year":2028}`).text_at("error") == "bad_year"
    expect cora.post("/draft", `{"year":2027}`).status() == 201

    restart()
    expect cora.post("/draft", `{"year":2027}`).text_at("error") == "draft_open"
  })
}

test "an instructor drafts courses, and a refused edit changes nothing" {
  with_server(() => {
    cora = log_in("cora")
    ivan = hire(cora, "ivan")
    safety = `{"title":"Shop safety","credits":2,"terms":[1,2]}`
    arc = `{"title":"Arc welding","credits":4,"prerequisites":["SAFE"],"terms":[2]}`
    expect ivan.put("/draft/courses/SAFE", safety).text_at("error") == "no_draft"

    open_draft(cora, 2027)
    expect ivan.put("/draft/courses/ARC", arc).text_at("error") == "unknown_prerequisite"
    expect ivan.put("/draft/courses/SAFE", safety).status() == 204
    expect ivan.put("/draft/courses/ARC", arc).status() == 204
    before = ivan.get("/draft")
    expect before.text_at("courses.ARC.prerequisites.0") == "SAFE"

    expect ivan.put("/draft/courses/SAFE", arc).text_at("error") == "prerequisite_cycle"
    expect ivan.delete("/draft/courses/SAFE").text_at("field") == "ARC"
    expect ivan.put("/draft/courses/SAFE", safety.replace("[1,2]", "[4]")).status() == 400
    expect ivan.put("/draft/courses/safe", safety).status() == 404
    expect ivan.get("/draft").body == before.body

    expect ivan.delete("/draft/courses/ARC").status() == 204
    expect ivan.delete("/draft/courses/ARC").status() == 404
    expect ivan.delete("/draft").status() == 403
    expect cora.delete("/draft").status() == 204
    expect ivan.get("/draft").text_at("error") == "no_draft"
  })
}

test "instructors who edit at the same time don't undo each other's work" {
  with_server(() => {
    cora = log_in("cora")
    instructors = [hire(cora, "ivan"), hire(cora, "ida")]
    open_draft(cora, 2027)
    course = `{"title":"Shop safety","credits":2,"terms":[1]}`
    simulate(only: [], () => {
      _ = tasks.map_index(2, i => instructors[i].put("/draft/courses/C{i}", course).status())
    })

    draft = cora.get("/draft")
    expect draft.int_at("courses.C0.credits") == 2 and draft.int_at("courses.C1.credits") == 2
  })
}

test "an instructor drafts equivalents and programs, which hold on to their courses" {
  with_server(() => {
    cora = log_in("cora")
    ivan = hire(cora, "ivan")
    open_draft(cora, 2027)
    course = `{"title":"Cutting","credits":4,"terms":[1]}`
    for code in ["GAS", "PLASMA"] { _ = ivan.put("/draft/courses/{code}", course) }

    program = `{"title":"Welding","requirements":[{"name":"Core","courses":["GAS"],"credits":4}]}`
    expect ivan.put("/draft/programs/WELD", program).status() == 204
    expect ivan.put("/draft/programs/WELD", program.replace(`"GAS"`, `"GAS","GAS"`)).status() == 400
    expect ivan.put("/draft/equivalents/GAS/PLASMA", "").status() == 204
    expect ivan.put("/draft/equivalents/GAS/GAS", "").status() == 400
    expect ivan.get("/draft").text_at("equivalents.PLASMA.0") == "GAS"

    smaller = course.replace("4", "3")
    expect ivan.put("/draft/courses/GAS", smaller).text_at("error") == "too_few_credits"
    expect ivan.delete("/draft/courses/GAS").text_at("error") == "unknown_equivalent"
    expect ivan.delete("/draft/equivalents/PLASMA/GAS").status() == 204
    expect ivan.delete("/draft/equivalents/PLASMA/GAS").status() == 404
    expect ivan.delete("/draft/courses/GAS").text_at("error") == "unknown_course"
    expect ivan.delete("/draft/programs/WELD").status() == 204
    expect ivan.delete("/draft/courses/GAS").status() == 204
  })
}
