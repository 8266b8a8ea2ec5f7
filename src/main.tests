// These tests find each route by themselves, including any that's added later. If one of them can't
// make a route work, send that route a request in `set_up`.
import json
import server/access_test { Customer }
import server/request_search
import server/scenarios { Reply, TestClient, anonymous }
import server/two_worlds
import ./sample_editions { safe_gas_pipe }
import ./scenes { enroll, hire, join, log_in, open_draft, publish_editions, record_pass }

with scenarios

fn with_school(scene: fn()) {
  scenes.with_server(() => {
    for deputy in ["dana", "dirk", "dora"] { scenes.restart_with(deputy) }
    cora = log_in("cora")
    publish_editions(cora, [safe_gas_pipe()])
    _ = hire(cora, "ivan")
    open_draft(cora, 2027)
    scene()
  })
}

const coordinator_routes: List<Text> = [
  "/apprentices/*",
  "/instructors/*",
  "/coordinators/*",
  "/people/*",
  "/exceptions/*",
  "/draft/exceptions/*",
  "POST DELETE /draft",
  "PUT /term",
  "POST /editions",
  "PUT DELETE /extra-runs/*",
  "/review",
]

// Each apprentice is a customer, whom the server keeps apart from the others.
fn set_up(name: Str) -> Customer {
  (cora, ivan) = (log_in("cora"), log_in("ivan"))
  invitation = enroll(cora, name, "2026-1", "2028-3")
  id = invitation.text_at("id")
  same = json.object().put("old_password", "{name} password").put("password", "{name} password")
  _ = join(invitation).put("/me/password", same.finish())
  own = log_in(name)
  _ = record_pass(cora, id, "SAFE", "2026-1")

  gas = `{"title":"Gas welding","credits":4,"retired":true}`
  _ = ivan.put("/draft/courses/GAS", gas)
  for (path, body) in [
    ("courses/TIG", `{"title":"TIG welding","credits":3,"terms":[1],"retired":false}`),
    ("equivalents/SAFE/PIPE", ""),
    ("programs/FIT", `{"title":"Fitting","requirements":[{"name":"Core","courses":["PIPE"]}]}`),
    ("last-runs/GAS", `{"term":"2027-1"}`),
  ] {
    _ = ivan.put("/draft/{path}", body)
    _ = ivan.delete("/draft/{path}")
  }

  // These come after Ivan's last request, or the test couldn't try them as him.
  _ = cora.delete("/coordinators/{cora.get("/coordinators").text_at("coordinators.1.id")}")
  _ = cora.put("/extra-runs/PIPE/2027-1", "")
  _ = cora.delete("/extra-runs/PIPE/2027-1")
  _ = cora.delete("/draft")
  open_draft(cora, 2027)
  _ = cora.put("/draft/courses/GAS", gas)
  _ = cora.put("/draft/exceptions/{id}", json.object().put("reason", "{name} is on leave").finish())

  Customer {
    people: [own],
    staff: [cora, ivan],
    staff_only: coordinator_routes + ["/draft/*"],
    refused: coordinator_routes.map(routes => (ivan, routes)),
  }
}

test "each route keeps apprentices apart, and refuses the roles that it isn't for" {
  set_time_limit(5m)
  access_test.run(with_school, set_up, [
    :shared("GET /editions/*"),
    :shared("GET /extra-runs"),
    :shared_input("POST /join", "code"),
  ])
}

// The search sends its requests as `people`, so here those include the staff.
fn set_up_with_staff(name: Str) -> Customer {
  customer = set_up(name)
  Customer { people: customer.staff + customer.people }
}

test "no sequence of requests breaks a rule" (seed: request_search.Seed) {
  set_time_limit(120s)
  request_search.run(with_school, seed, set_up_with_staff)
}

// Ann's standing is the same in both worlds: she has a plan if her last term is 2027-3, and none if
// it's 2026-3. Bo needs SAFE's last run either way.
//
// Some edits to the draft do tell Ivan, by way of the standings or the last runs, as README.md
// warns. `two_worlds` makes up his edits from the words in this scene, so even new titles can lead
// to one.
test "neither an instructor nor another apprentice can tell which course Ann has passed" {
  set_time_limit(5m)
  last_term = each("2026-3", "2027-3")
  two_worlds.run(with_school, worlds => {
    (cora, ivan) = (log_in("cora"), log_in("ivan"))
    invitation = enroll(cora, "ann", "2026-1", last_term)
    (ann, id) = (join(invitation), invitation.text_at("id"))
    bo = join(enroll(cora, "bo", "2026-1", "2027-3"))
    _ = ivan.put("/draft/courses/SAFE", `{"title":"Shop safety","credits":2,"retired":true}`)
    _ = worlds.secretly_either(
      owner: ann,
      outsiders: [ivan, bo, anonymous()],
      () => record_pass(cora, id, "SAFE", "2026-1"),
      () => record_pass(cora, id, "GAS", "2026-2"),
    )

    draft_and_remove_course(ivan)
  })
}

test "neither an instructor nor another apprentice can tell why Ann has an exception" {
  set_time_limit(5m)
  two_worlds.run(with_school, worlds => {
    (cora, ivan) = (log_in("cora"), log_in("ivan"))
    invitation = enroll(cora, "ann", "2026-1", "2026-3")
    (ann, id) = (join(invitation), invitation.text_at("id"))
    bo = join(enroll(cora, "bo", "2026-1", "2029-3"))
    _ = worlds.secretly_either(
      owner: ann,
      outsiders: [ivan, bo, anonymous()],
      () => excuse_twice(cora, id, `{"reason":"In hospital"}`),
      () => excuse_twice(cora, id, `{"reason":"Moving away"}`),
    )

    draft_and_remove_course(ivan)
  })
}

// Records an exception for an edition that's then published, and another for the next draft.
fn excuse_twice(cora: TestClient, id: Str, body: Str) -> Reply {
  _ = cora.put("/draft/exceptions/{id}", body)
  expect scenes.publish(cora).status() == 201
  open_draft(cora, 2028)
  cora.put("/draft/exceptions/{id}", body)
}

// `two_worlds` can't work out these requests by itself.
fn draft_and_remove_course(ivan: TestClient) {
  _ = ivan.put("/draft/courses/TIG", `{"title":"TIG welding","credits":3,"terms":[1]}`)
  expect ivan.delete("/draft/courses/TIG").status() == 204
}
