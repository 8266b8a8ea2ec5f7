import server/scenarios { anonymous, kill, start }
import ./scenes { log_in, with_server }

with scenarios

test "the coordinator opens one draft at a time, and it survives a crash" {
  with_server(() => {
    cora = log_in("cora")
    expect anonymous().post("/draft", `{"year":2027}`).status() == 401
    expect cora.post("/draft", `{"year":2027}`).status() == 201

    kill()
    start([])
    expect cora.post("/draft", `{"year":2027}`).text_at("error") == "draft_open"
  })
}
