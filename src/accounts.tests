import tasks
import server/scenarios { TestClient, anonymous }
import ./sample_editions { safe_gas_pipe }
import ./scenes { hire, publish_editions, restart_with, try_login, with_server }

with scenarios

test "an invitation works once, and gives an instructor none of the coordinator's rights" {
  with_server(() => {
    cora = scenes.log_in("cora")
    invitation = cora.post("/instructors", `{"name":"ivan"}`)
    expect cora.post("/instructors", `{"name":"Ivan"}`).text_at("error") == "taken"

    ivan = scenes.join(invitation)
    again = json.object().put("code", invitation.text_at("code")).put("password", "another one")
    expect anonymous().post("/join", again.finish()).status() == 403
    expect ivan.post("/instructors", `{"name":"ida"}`).status() == 403
    expect ivan.post("/draft", `{"year":2027}`).status() == 403
  })
}

test "a new invitation ends the old password, and removal ends the account" {
  with_server(() => {
    cora = scenes.log_in("cora")
    before = hire(cora, "ivan")
    id = cora.get("/instructors").text_at("instructors.0.id")
    invitation = cora.post("/people/{id}/invitation", "")
    expect before.post("/logout", "").status() == 401
    expect anonymous().post("/login", "name=ivan&password=ivan+password", :form).status() == 401

    after = scenes.join(invitation)
    expect cora.delete("/instructors/{id}").status() == 204
    expect after.post("/logout", "").status() == 401
    expect cora.get("/instructors").int_at("instructors.size") == 0
  })
}

test "the coordinator can change their password, but can't lock themselves out" {
  with_server(() => {
    login = anonymous().post("/login", "name=cora&password=cora+password", :form)
    (cora, id) = (anonymous().with_login(login), login.text_at("id"))
    expect cora.post("/people/{id}/invitation", "").status() == 403
    expect cora.delete("/instructors/{id}").status() == 404

    change = `{"old_password":"cora password","password":"a better one"}`
    expect cora.put("/me/password", change).status() == 200
    expect anonymous().post("/login", "name=cora&password=a+better+one", :form).status() == 200
  })
}

fn path_of(coordinator: Str) -> Text { "/coordinators/{try_login(coordinator).text_at("id")}" }

fn names_listed(client: TestClient) -> List<Text> {
  reply = client.get("/coordinators")
  List.filled_by(reply.int_at("coordinators.size"), at => reply.text_at("coordinators.{at}.name"))
}

test "a coordinator can remove another for good, but not themselves or anyone else" {
  with_server(() => {
    cora = scenes.log_in("cora")
    ivan = hire(cora, "ivan")
    restart_with("dana")
    (dana, coras_path) = (scenes.log_in("dana"), path_of("cora"))
    expect names_listed(dana) == ["cora", "dana"]
    expect "/coordinators/{dana.get("/coordinators").text_at("coordinators.0.id")}" == coras_path

    own = dana.delete(path_of("dana"))
    expect own.status() == 409 and own.text_at("error") == "own_account"
    expect dana.delete(path_of("ivan")).status() == 404
    expect ivan.get("/coordinators").status() == 403
    expect ivan.delete(coras_path).status() == 403

    expect dana.delete(coras_path).status() == 204
    expect dana.delete(coras_path).status() == 404
    expect cora.get("/coordinators").status() == 401 and try_login("cora").status() == 401

    restart_with(each("cora", "Cora"))
    expect cora.get("/coordinators").status() == 401
    expect try_login("cora").status() == 401 and try_login("Cora").status() == 401
    expect names_listed(dana) == ["dana"]
  })
}

test "what a removed coordinator published or recorded stays" {
  with_server(() => {
    cora = scenes.log_in("cora")
    publish_editions(cora, [safe_gas_pipe()])
    invitation = scenes.enroll(cora, "ann", "2026-1", "2027-3")
    id = invitation.text_at("id")
    _ = scenes.record_pass(cora, id, "SAFE", "2026-1")
    scenes.open_draft(cora, 2027)
    _ = cora.put("/draft/exceptions/{id}", `{"reason":"On leave"}`)
    restart_with("dana")
    dana = scenes.log_in("dana")
    expect dana.delete(path_of("cora")).status() == 204

    expect dana.get("/editions/2026").status() == 200
    expect dana.get("/exceptions/2027").text_at("exceptions.0.recorded_by") == "cora"
    expect scenes.join(invitation).get("/me").text_at("passes.SAFE.term") == "2026-1"
  })
}

test "if two coordinators remove each other at the same moment, one of them remains" {
  with_server(() => {
    restart_with("dana")
    names: List<Text> = ["cora", "dana"]
    (clients, paths) = (names.map(name => scenes.log_in(name)), names.map(name => path_of(name)))
    statuses =
      simulate(only: [], () => tasks.map_index(2, at => clients[at].delete(paths[1 - at]).status()))

    // The other is refused as they sign in, or else as their change is made.
    expect statuses.sorted() is [204, 401 | 403]
    winner = statuses.find(204) else panic("one of them got 204")
    expect names_listed(scenes.log_in(names[winner])) == [names[winner]]
    expect try_login(names[1 - winner]).status() == 401
  })
}
