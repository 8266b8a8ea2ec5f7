import random
import tasks
import server/scenarios
import ./followers { Follower, programs, random_edition }
import ./sample_editions { needs_safe_and, safe_gas_pipe, shop }
import ./samples { course, edition, requirement }
import ./scenes { enroll, join, log_in, publish_editions, record_pass, restart, set_term, steps_of }
import ./scenes { with_server }
import ./terms { term_of }

with scenarios

test "a plan follows an apprentice's passes and failures" {
  with_server(() => {
    cora = log_in("cora")
    publish_editions(cora, [safe_gas_pipe()])
    invitation = enroll(cora, "ann", "2026-1", "2027-3")
    (ann, id) = (join(invitation), invitation.text_at("id"))
    expect steps_of(ann) == "2026-1 SAFE, 2026-2 GAS, 2026-3 PIPE"
    expect cora.get("/apprentices/{id}/plan").body == ann.get("/me/plan").body
    expect ann.get("/apprentices/{id}/plan").status() == 403

    // She passes SAFE, and then fails GAS.
    _ = record_pass(cora, id, "SAFE", "2026-1")
    set_term(cora, "2026-3")
    expect steps_of(ann) == "2027-1 GAS, 2027-2 PIPE"

    set_term(cora, "2027-2")
    for (code, term) in [("GAS", "2027-1"), ("PIPE", "2027-2")] {
      _ = record_pass(cora, id, code, term)
    }

    expect steps_of(ann) == ""
  })
}

test "a released plan that still works is shown, and released again, though a search would differ" {
  with_server(() => {
    cora = log_in("cora")
    publish_editions(cora, [safe_gas_pipe()])
    invitation = enroll(cora, "ann", "2026-1", "2028-3")
    ann = join(invitation)
    scenes.open_draft(cora, 2027)
    expect scenes.publish(cora).status() == 201

    // With this pass she could start on GAS a term sooner.
    expect record_pass(cora, invitation.text_at("id"), "SAFE", "2026-1").status() == 204
    expect steps_of(ann) == "2027-2 GAS, 2027-3 PIPE"

    expect cora.post("/draft", `{"year":2028}`).status() == 201
    expect scenes.publish(cora).status() == 201
    expect steps_of(ann) == "2027-2 GAS, 2027-3 PIPE"
  })
}

test "a plan meets the apprentice's own edition, with the courses that run now" {
  with_server(() => {
    cora = log_in("cora")
    publish_editions(cora, [safe_gas_pipe()])
    invitation = enroll(cora, "ann", "2026-1", "2027-3")
    (ann, id) = (join(invitation), invitation.text_at("id"))
    scenes.open_draft(cora, 2027)
    _ = cora.put("/draft/courses/GAS", `{"title":"Gas welding","credits":4,"retired":true}`)
    _ = cora.put("/draft/courses/TIG", `{"title":"TIG welding","credits":3,"terms":[1]}`)
    _ = cora.put("/draft/equivalents/GAS/TIG", "")
    program = `{"title":"Welding","requirements":[{"name":"New core","courses":["TIG"]}]}`
    _ = cora.put("/draft/programs/WELD", program)
    expect scenes.publish(cora).status() == 201

    expect steps_of(join(enroll(cora, "bo", "2027-1", "2027-3"))) == "2027-1 TIG"
    expect steps_of(ann) == "2027-1 SAFE, 2027-1 TIG, 2027-2 PIPE"
    reply = ann.get("/me/plan")
    expect reply.int_at("edition") == 2026
    expect reply.text_at("plan.requirements.0.name") == "Core"
    expect reply.json_at("plan.requirements.0.met_by.0")
      == `{"course":"TIG","counts_as":"GAS","credits":4,"passed":false}`

    // The pass takes up the course's own credits in its term, and earns those that were promised.
    expect record_pass(cora, id, "TIG", "2027-1").status() == 204
    expect ann.get("/me").int_at("passes.TIG.credits") == 3
    expect ann.get("/me/plan").json_at("plan.requirements.0.met_by.0")
      == `{"course":"TIG","counts_as":"GAS","credits":4,"passed":true}`
  })
}

test "a failed search isn't presented as proof" {
  with_server(() => {
    cora = log_in("cora")
    publish_editions(cora, [safe_gas_pipe()])
    reply = join(enroll(cora, "ann", "2026-1", "2026-2")).get("/me/plan")
    expect reply.text_at("not_found.message")
      == "No plan was found. That doesn't mean that none exists."
    expect reply.json_at("not_found.stuck_on") == `["PIPE"]`
    expect not reply.contains(`"plan"`)
  })
}

test "an apprentice who passes what a first plan shows sees the rest of it, also after a restart" {
  with_server(() => {
    cora = log_in("cora")
    publish_editions(cora, [shop()])
    invitation = enroll(cora, "ann", "2026-1", "2027-3", max_credits: 4)
    ann = join(invitation)
    expect steps_of(ann) == "2026-1 SAFE, 2026-2 TIG"

    expect record_pass(cora, invitation.text_at("id"), "SAFE", "2026-1").status() == 204
    set_term(cora, "2026-2")
    expect steps_of(ann) == "2026-2 TIG"

    restart()
    expect steps_of(ann) == "2026-2 TIG"
  })
}

test "an apprentice who fails a course, and then follows the new plan, sees the rest of that" {
  with_server(() => {
    cora = log_in("cora")
    publish_editions(cora, [shop()])
    invitation = enroll(cora, "ann", "2026-1", "2027-3", max_credits: 4)
    ann = join(invitation)
    set_term(cora, "2026-2")
    expect steps_of(ann) == "2026-2 SAFE, 2026-3 TIG"

    expect record_pass(cora, invitation.text_at("id"), "SAFE", "2026-2").status() == 204
    set_term(cora, "2026-3")
    expect steps_of(ann) == "2026-3 TIG"
  })
}

test "nobody is left waiting by a plan from before their record was entered" {
  with_server(() => {
    cora = log_in("cora")
    scenes.draft_edition(cora, shop())
    scenes.draft_program(cora, "CUTTER", needs_safe_and("CUT"))
    expect scenes.publish(cora).status() == 201
    set_term(cora, "2026-2")
    invitation = enroll(cora, "bo", "2026-1", "2027-3", max_credits: 4, program: "CUTTER")
    bo = join(invitation)
    expect steps_of(bo) == "2026-2 SAFE, 2026-3 CUT"

    expect record_pass(cora, invitation.text_at("id"), "SAFE", "2026-1").status() == 204
    expect steps_of(bo) == "2026-2 CUT"
  })
}

test "a release treats a kept plan as a released one, and looking at a plan changes nothing" {
  with_server(() => {
    cora = log_in("cora")
    publish_editions(cora, [shop()])
    invitation = enroll(cora, "ann", "2026-1", "2027-3", max_credits: 4)
    ann = join(invitation)
    expect cora.post("/draft", `{"year":2027}`).status() == 201
    revision = cora.get("/draft/check").int_at("revision")
    expect steps_of(ann) == "2026-1 SAFE, 2026-2 TIG"
    expect cora.get("/draft/check").int_at("revision") == revision
    expect scenarios.stored_rows("plans").is_empty()

    expect record_pass(cora, invitation.text_at("id"), "SAFE", "2026-1").status() == 204
    set_term(cora, "2026-2")
    expect scenes.publish(cora).status() == 201
    expect steps_of(ann) == "2026-2 TIG"
  })
}

test "passes that are recorded at the same time keep the plan that they follow" {
  with_server(() => {
    cora = log_in("cora")
    scenes.draft_edition(cora, shop())
    _ = cora.put("/draft/courses/MATH", `{"title":"Shop math","credits":2,"terms":[1]}`)
    program = `{"title":"Fitting","requirements":[{"name":"Core","courses":["SAFE","MATH"]},`
      + `{"name":"Electives","courses":["TIG","BEND","CUT"],"credits":4}]}`
    _ = cora.put("/draft/programs/FIT", program)
    expect scenes.publish(cora).status() == 201
    invitation = enroll(cora, "ann", "2026-1", "2027-3", max_credits: 4, program: "FIT")
    (ann, id) = (join(invitation), invitation.text_at("id"))
    expect steps_of(ann) == "2026-1 MATH, 2026-1 SAFE, 2026-2 TIG"

    statuses = simulate(only: [], () => tasks.map_index(2, at => {
      record_pass(cora, id, ["MATH", "SAFE"][at], "2026-1").status()
    }))

    expect statuses == [204, 204]
    set_term(cora, "2026-2")
    expect steps_of(ann) == "2026-2 TIG"
  })
}

test "someone whose passes meet overlapping requirements exactly has a plan with no terms left" {
  // The courses are A, B and so on, and each requirement lists them all.
  (credits, required, passed) = each<(List<Credits>, List<Int>, Size)>(
    ([2, 3, 3, 3, 4, 4, 4, 4, 4, 4, 4, 5], [13, 11, 10, 10], 12),
    ([2, 3, 3, 3, 4, 4, 4, 4, 4, 4, 4, 5, 4], [13, 11, 10, 10], 12),
    ([2, 2, 2, 2, 3, 4, 4, 4, 4, 4, 4, 4, 4, 4, 4, 5, 5, 5], [22, 22, 22], 18),
  )
  codes = List.filled_by<Code>(credits.size, at => "ABCDEFGHIJKLMNOPQR"[at..at + 1])
  courses = List.filled_by(codes.size, at => (copy codes[at], course(credits: credits[at])))
  with_server(() => {
    cora = log_in("cora")
    publish_editions(cora, [edition(courses, required.map(owed => requirement(codes, owed)))])
    set_term(cora, "2026-3")
    cy = enroll(cora, "cy", "2026-1", "2027-3", max_credits: 60).text_at("id")
    for code in codes[..passed] { expect record_pass(cora, cy, code, "2026-2").status() == 204 }

    expect scenes.plan_of(cora, cy) == ""
    expect not cora.get("/apprentices/{cy}/plan").contains(`"passed":false`)
    expect cora.get("/review").json_at("apprentices") == "[]"
    expect cora.post("/draft", `{"year":2027}`).status() == 201
    expect cora.get("/draft/check").text_at("apprentices.0.standing") == "planned"
  })
}

test "a program that lists two equivalent courses takes both" {
  var own = edition([("OLD", course()), ("NEW", course())], [requirement(["OLD", "NEW"])])
  own.pair("OLD", "NEW")
  with_server(() => {
    cora = log_in("cora")
    publish_editions(cora, [own])
    ann = enroll(cora, "ann", "2026-1", "2027-3").text_at("id")
    expect record_pass(cora, ann, "OLD", "2026-1").status() == 204
    expect scenes.plan_of(cora, ann) == "2026-1 NEW"
  })
}

test "whoever passes just what a plan shows next sees the rest of it, or a plan with fewer courses" {
  set_time_limit(5m)
  seed = each(0..80)
  with_server(() => {
    var rng = random.new(seed)
    cora = log_in("cora")
    publish_editions(cora, [random_edition(edit rng)])
    var class = List.filled_by(3 * programs, at => {
      invitation = enroll(cora, "a{at}", "2026-1", "2029-3", 4 + rng.below(6), "P{at % programs}")
      Follower { id: invitation.text_at("id") }
    })

    for offset in 0..9 {
      term = Term(Int(term_of(2026, 1)) + offset)
      set_term(cora, "{term}")
      if rng.below(3) == 0 { restart() }

      for edit follower in class { follower.study(cora, term, edit rng) }
    }

    expect class.count(follower => follower.rest is some([])) > class.size / 2
  })
}
