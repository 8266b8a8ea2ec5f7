import tasks
import server/scenarios { TestClient, anonymous }
import ./catalog { Code }
import ./sample_editions { day_and_evening, needs_safe_and, safe_gas_pipe, shop, until_gas_retires }
import ./samples { course, edition, next_edition, requirement }
import ./scenes { approval, enroll, hire, log_in, open_draft, publish_editions, with_server }

with scenarios

test "a draft isn't released until the apprentice without a plan is dealt with" {
  with_server(() => {
    cora = log_in("cora")
    publish_editions(cora, [safe_gas_pipe()])
    id = enroll(cora, "ann", "2026-1", "2027-3").text_at("id")
    open_draft(cora, 2027)
    ivan = hire(cora, "ivan")
    expect ivan.get("/draft/check").text_at("apprentices.0.standing") == "planned"

    // In the first term alone, PIPE can no longer follow GAS in time.
    pipe = `{"title":"Pipework","credits":4,"terms":[1],"prerequisites":["GAS"]}`
    _ = ivan.put("/draft/courses/PIPE", pipe)
    report = ivan.get("/draft/check")
    expect report.json_at("can_publish") == "false"
    expect report.text_at("apprentices.0.standing") == "unresolved"
    expect report.text_at("apprentices.0.not_found.message")
      .contains("doesn't mean that none exists")
    expect scenes.publish(cora).text_at("error") == "unresolved"
    expect anonymous().get("/editions/2027").status() == 404

    remedy = each(
      ("PUT", "/draft/exceptions/{id}", `{"reason":"Takes PIPE at Northside"}`),
      ("PATCH", "/apprentices/{id}", `{"last_term":"2028-1"}`),
      ("PATCH", "/apprentices/{id}", `{"status":"withdrawn"}`),
    )
    expect cora.call(remedy.0, remedy.1, remedy.2).status() < 300
    expect cora.get("/draft/check").json_at("can_publish") == "true"
    expect scenes.publish(ivan).status() == 403
    expect scenes.publish(cora).status() == 201
  })
}

test "a check goes stale when anything that it looked at changes, but not at a login" {
  with_server(() => {
    cora = log_in("cora")
    publish_editions(cora, [safe_gas_pipe()])
    id = enroll(cora, "ann", "2026-1", "2029-3").text_at("id")
    open_draft(cora, 2027)
    for (path, body) in [
      ("/term", `{"term":"2027-2"}`),
      ("/draft/courses/TIG", `{"title":"TIG welding","credits":3,"terms":[1]}`),
      (
        "/draft/programs/FIT",
        `{"title":"Fitting","requirements":[{"name":"All","courses":["TIG"]}]}`,
      ),
      ("/draft/equivalents/GAS/PIPE", ""),
      ("/draft/courses/TIG", `{"title":"TIG welding","credits":3,"retired":true}`),
      ("/draft/last-runs/TIG", `{"term":"2027-3"}`),
      ("/apprentices/{id}/passes/SAFE", `{"term":"2026-1"}`),
      ("/draft/exceptions/{id}", `{"reason":"On leave"}`),
    ] {
      checked = approval(cora.get("/draft/check"))
      expect cora.put(path, body).status() == 204
      expect cora.post("/editions", checked).text_at("error") == "stale_check"
    }

    checked = approval(cora.get("/draft/check"), despite: ["FIT"])
    expect log_in("cora").post("/editions", checked).status() == 201
  })
}

test "a release that races with an edit never goes out with that edit unchecked" {
  with_server(() => {
    cora = log_in("cora")
    publish_editions(cora, [safe_gas_pipe()])
    _ = enroll(cora, "ann", "2026-1", "2027-3")
    open_draft(cora, 2027)
    checked = approval(cora.get("/draft/check"))
    pipe = `{"title":"Pipework","credits":4,"terms":[1],"prerequisites":["GAS"]}`
    statuses = simulate(only: [], () => tasks.map_index(3, i => {
      reply = if i == 0 {
        cora.put("/draft/courses/PIPE", pipe)
      } else {
        cora.post("/editions", checked)
      }

      reply.status()
    }))

    // Either the edit comes first and stops both, or one release does and stops the others.
    expect statuses == [204, 409, 409] or statuses == [409, 201, 409] or statuses == [409, 409, 201]
    if statuses[0] == 409 {
      expect anonymous().get("/editions/2027").json_at("courses.PIPE.terms") == "[2,3]"
    }
  })
}

test "whatever fails, an acknowledged release is kept, and a retry completes it" {
  with_server(() => {
    cora = log_in("cora")
    publish_editions(cora, [safe_gas_pipe()])
    _ = enroll(cora, "ann", "2026-1", "2027-3")
    open_draft(cora, 2027)
    checked = approval(cora.get("/draft/check"))
    retrying = cora.with_header("idempotency-key", "release-2027")
    reply = simulate(() => retrying.post("/editions", checked))

    is_out = anonymous().get("/editions/2027").status() == 200
    expect is_out or reply.end is not :status(201)
    expect is_out == (cora.get("/draft").status() == 409)
    expect retrying.post("/editions", checked).status() == 201
    expect scenarios.stored_rows("plans").size == 1
  })
}

test "the check names a retired course that needs one last run, and the release includes it" {
  with_server(() => {
    cora = log_in("cora")
    publish_editions(cora, [safe_gas_pipe()])
    invitation = enroll(cora, "ann", "2026-1", "2027-3")
    open_draft(cora, 2027)
    gas = `{"title":"Gas welding","credits":4,"retired":true,"prerequisites":["SAFE"]}`
    _ = cora.put("/draft/courses/GAS", gas)

    report = cora.get("/draft/check")
    expect report.json_at("last_runs")
      == `[{"course":"GAS","term":"2027-2","planned_for":["ID"]}]`.replace(
        "ID",
        invitation.text_at("id"),
      )
    expect cora.get("/draft").json_at("last_runs") == "\{}"
    released = cora.post("/editions", approval(report, despite: ["WELD"]))
    expect released.text_at("last_runs.GAS") == "2027-2"
    expect anonymous().get("/editions/2027").json_at("last_runs") == `{"GAS":"2027-2"}`
    expect scenes.steps_of(scenes.join(invitation)) == "2027-1 SAFE, 2027-2 GAS, 2027-3 PIPE"
  })
}

test "a check tells only the coordinator what each apprentice has left to take" {
  with_server(() => {
    cora = log_in("cora")
    publish_editions(cora, [safe_gas_pipe()])
    ann = enroll(cora, "ann", "2026-1", "2026-3").text_at("id")
    for code in ["SAFE", "GAS"] { _ = scenes.record_pass(cora, ann, code, "2026-1") }
    open_draft(cora, 2027)
    ivan = hire(cora, "ivan")
    expect cora.get("/draft/check").json_at("apprentices.0.not_found.stuck_on") == `["PIPE"]`
    expect ivan.get("/draft/check").json_at("apprentices.0.not_found")
      == `{"message":"No plan was found. That doesn't mean that none exists."}`

    bo = enroll(cora, "bo", "2026-1", "2027-3").text_at("id")
    _ = ivan.put("/draft/courses/SAFE", `{"title":"Shop safety","credits":2,"retired":true}`)
    expect cora.get("/draft/check").text_at("last_runs.0.planned_for.0") == bo
    expect ivan.get("/draft/check").json_at("last_runs") == `[{"course":"SAFE","term":"2027-1"}]`
  })
}

// Opens the shop's 2027 draft while it's still 2026-1, and retires SAFE in it.
fn retire_safe(cora: TestClient) {
  publish_editions(cora, [shop()])
  expect cora.post("/draft", `{"year":2027}`).status() == 201
  retired = `{"title":"Shop safety","credits":2,"retired":true}`
  expect cora.put("/draft/courses/SAFE", retired).status() == 204
}

test "the check tells all the staff of a program that has no plan for a newcomer" {
  with_server(() => {
    cora = log_in("cora")
    retire_safe(cora)
    for reader in [hire(cora, "ivan"), cora] {
      report = reader.get("/draft/check")
      expect report.json_at("can_publish") == "false" and report.json_at("last_runs") == "[]"
      expect report.json_at("programs_without_plan")
        == `[{"program":"WELD","not_found":{"message":`
          + `"No plan was found. That doesn't mean that none exists.","stuck_on":["SAFE"]}}]`
    }
  })
}

test "a last run doesn't give a newcomer a plan, but an equivalent does" {
  with_server(() => {
    cora = log_in("cora")
    retire_safe(cora)
    expect cora.put("/draft/last-runs/SAFE", `{"term":"2027-1"}`).status() == 204
    expect cora.get("/draft/check").text_at("programs_without_plan.0.program") == "WELD"

    _ = cora.put("/draft/courses/SAFE2", `{"title":"Site safety","credits":2,"terms":[1,2,3]}`)
    _ = cora.put("/draft/equivalents/SAFE/SAFE2", "")
    report = cora.get("/draft/check")
    expect report.json_at("programs_without_plan") == "[]"
    expect report.json_at("can_publish") == "true"
    expect cora.post("/editions", approval(report)).status() == 201
  })
}

test "a program without a plan is published only by a release that names it" {
  with_server(() => {
    cora = log_in("cora")
    retire_safe(cora)
    report = cora.get("/draft/check")
    for body in [approval(report), approval(report, despite: ["OTHER"])] {
      refusal = cora.post("/editions", body)
      expect refusal.status() == 409 and refusal.text_at("error") == "program_without_plan"
    }

    expect anonymous().get("/editions/2027").status() == 404
    expect cora.post("/editions", approval(report, despite: ["WELD", "OTHER"])).status() == 201

    // The next release has to name it again, along with any other.
    open_draft(cora, 2028)
    _ = cora.put("/draft/programs/TWICE", tig_twice)
    for despite in [List<Text>(), ["WELD"], ["TWICE"]] {
      expect scenes.publish(cora, despite).text_at("error") == "program_without_plan"
    }

    expect scenes.publish(cora, despite: ["WELD", "TWICE"]).status() == 201
  })
}

const tig_twice = `{"title":"Twice","requirements":[{"name":"One","courses":["TIG"]},`
  + `{"name":"Two","courses":["TIG"]}]}`

test "a stale check and an unresolved apprentice are refused first, and can't be overruled" {
  with_server(() => {
    cora = log_in("cora")
    publish_editions(cora, [shop()])
    expect cora.post("/draft", `{"year":2027}`).status() == 201
    expect cora.put("/draft/programs/TWICE", tig_twice).status() == 204
    id = enroll(cora, "cy", "2026-1", "2026-1", max_credits: 2).text_at("id")
    report = cora.get("/draft/check")
    expect report.int_at("programs_without_plan.size") == 1
    expect report.text_at("programs_without_plan.0.program") == "TWICE"
    expect report.text_at("apprentices.0.standing") == "unresolved"
    bodies = [approval(report), approval(report, despite: ["TWICE"])]
    for body in bodies {
      expect cora.post("/editions", body).text_at("error") == "unresolved"
    }

    expect cora.put("/draft/exceptions/{id}", `{"reason":"Leaving"}`).status() == 204
    for body in bodies {
      expect cora.post("/editions", body).text_at("error") == "stale_check"
    }

    expect scenes.publish(cora).text_at("error") == "program_without_plan"
    expect scenes.publish(cora, despite: ["TWICE"]).status() == 201
  })
}

test "scheduling an extra run makes a check stale, and the next one has no last run that it replaces" {
  with_server(() => {
    cora = log_in("cora")
    publish_editions(cora, until_gas_retires())
    di = scenes.enroll_from_2026(cora, "di", "WELD", "2028-1")
    expect cora.post("/draft", `{"year":2028}`).status() == 201
    stale = cora.get("/draft/check")
    expect stale.text_at("last_runs.0.course") == "GAS"
    expect stale.text_at("last_runs.0.term") == "2028-1"

    scenes.schedule_run(cora, "GAS/2028-1")
    refusal = cora.post("/editions", approval(stale))
    expect refusal.status() == 409 and refusal.text_at("error") == "stale_check"

    report = cora.get("/draft/check")
    expect report.text_at("apprentices.0.standing") == "planned"
    expect report.json_at("last_runs") == "[]"

    // Repeating it changes nothing.
    scenes.schedule_run(cora, "GAS/2028-1")
    expect cora.post("/editions", approval(report)).status() == 201
    expect scenes.plan_of(cora, di) == "2027-1 SAFE, 2028-1 GAS (extra_run)"
  })
}

test "an extra run doesn't give a newcomer a plan" {
  with_server(() => {
    cora = log_in("cora")
    publish_editions(cora, until_gas_retires())
    scenes.schedule_run(cora, "GAS/2028-2")
    expect cora.post("/draft", `{"year":2028}`).status() == 201
    scenes.draft_program(cora, "OLD", needs_safe_and("GAS"))
    expect cora.get("/draft/check").text_at("programs_without_plan.0.program") == "OLD"
  })
}

test "after a renumbering, the first check finds the last runs that serve everyone" {
  // Each course's credits, and the terms of the course that replaces it, if one does.
  courses: List<(catalog.Credits, catalog.Terms)> = [
    (3, [1]),
    (5, [1]),
    (5, [1, 3]),
    (2, [3]),
    (5, [1, 3]),
    (2, [2]),
    (5, []),
    (3, [1, 3]),
    (5, [2, 3]),
    (2, [1, 3]),
    (2, [3]),
    (4, [1, 3]),
  ]
  codes = List.filled_by<Code>(12, at => "C{at + 1}")
  own = edition(List.filled_by(12, at => (copy codes[at], course(credits: courses[at].0))), [
    requirement(codes),
  ])
  var draft = next_edition(own)
  for at, (credits, terms) in courses {
    if terms.is_empty() { continue }
    draft.courses[codes[at]].retired = true
    draft.courses["N{at + 1}"] = course(terms, [], credits)
    draft.pair(codes[at], "N{at + 1}")
  }

  with_server(() => {
    cora = log_in("cora")
    publish_editions(cora, [own])
    scenes.draft_edition(cora, draft)
    di = enroll(cora, "di", "2026-1", "2028-2", max_credits: 9).text_at("id")
    ed = enroll(cora, "ed", "2026-1", "2028-2", max_credits: 10).text_at("id")
    report = cora.get("/draft/check")
    for at in 0..2 {
      expect report.text_at("apprentices.{at}.standing") == "planned"
    }

    expect report.json_at("can_publish") == "true"

    expect cora.post("/editions", approval(report)).status() == 201
    for id in [di, ed] { expect scenes.plan_of(cora, id) is not none }
  })
}

test "a last run that's set by hand, and clashes with another, takes away no plan" {
  (own, next) = day_and_evening()
  with_server(() => {
    cora = log_in("cora")
    publish_editions(cora, [own])
    ann = enroll(cora, "ann", "2026-3", "2036-2", max_credits: 4).text_at("id")
    scenes.draft_edition(cora, next)
    expect cora.get("/draft/check").text_at("apprentices.0.standing") == "planned"

    expect cora.put("/draft/last-runs/SAFE", `{"term":"2027-2"}`).status() == 204
    report = cora.get("/draft/check")
    expect report.text_at("apprentices.0.standing") == "planned"
    expect scenes.runs_in(report, "last_runs") == [("GAS/2027-2", [ann]), ("SAFE/2027-2", [])]
  })
}
