import server/scenarios { anonymous }
import ./scenes { hire, with_server }

with scenarios

test "an invitation works once, and gives an instructor none of the coordinator's rights" {
  with_server(() => {
    cora = scenes.log_in("cora")
    invitation = cora.post("/instructors", `{"name":"ivan"}`)
    expect cora.post("/instructors", `{"name":"Ivan"}`).text_at("error") == "taken"

    ivan = scenes.join(invitation)
    again = json.object().put("code", invitation.text_at("code")).put("password", "another one")
    expect anonymous().post("/join", again.finish()).status() == 403
    expect ivan.post("/instructors", `{"name":"ida"}`).status() == 403
    expect ivan.post("/draft", `{"year":2027}`).status() == 403
  })
}

test "a new invitation ends the old password, and removal ends the account" {
  with_server(() => {
    cora = scenes.log_in("cora")
    before = hire(cora, "ivan")
    id = cora.get("/instructors").text_at("instructors.0.id")
    invitation = cora.post("/people/{id}/invitation", "")
    expect before.post("/logout", "").status() == 401
    expect anonymous().post("/login", "name=ivan&password=ivan+password", :form).status() == 401

    after = scenes.join(invitation)
    expect cora.delete("/instructors/{id}").status() == 204
    expect after.post("/logout", "").status() == 401
    expect cora.get("/instructors").int_at("instructors.size") == 0
  })
}

test "the coordinator can change their password, but can't lock themselves out" {
  with_server(() => {
    login = anonymous().post("/login", "name=cora&password=cora+password", :form)
    (cora, id) = (anonymous().with_login(login), login.text_at("id"))
    expect cora.post("/people/{id}/invitation", "").status() == 403
    expect cora.delete("/instructors/{id}").status() == 404

    change = `{"old_password":"cora password","password":"a better one"}`
    expect cora.put("/me/password", change).status() == 200
    expect anonymous().post("/login", "name=cora&password=a+better+one", :form).status() == 200
  })
}
