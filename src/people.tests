import server/scenarios { anonymous }
import ./desk { admin, outcome, with_server }

with scenarios

const ann_as_crew = `{"id":"ann","name":"Ann Lee","role":"crew"}`

test "an administrator adds a person, once" {
  with_server(() => {
    expect anonymous().post("/people", ann_as_crew).status() == 401
    expect admin().post("/people", ann_as_crew).text_at("name") == "Ann Lee"
    expect outcome(admin().post("/people", ann_as_crew)) == "409 id_taken"
  })
}

test "a person's id, name and role are checked" {
  with_server(() => {
    for (field, body) in [
      ("id", `{"id":"Ann","name":"Ann","role":"crew"}`),
      ("id", `{"id":"","name":"Ann","role":"crew"}`),
      ("name", `{"id":"ann","name":" ","role":"crew"}`),
      ("role", `{"id":"ann","name":"Ann","role":"pilot"}`),
    ] {
      reply = admin().post("/people", body)
      expect reply.status() == 400 and reply.text_at("field") == field
    }
  })
}
