import tasks
import server/scenarios { anonymous, start }
import ./desk { accept, admin, admin_token, bearing, hire, invite, outcome, with_server }

with scenarios

const ann_as_crew = `{"id":"ann","name":"Ann Lee","role":"crew"}`

test "an administrator adds a person, once" {
  with_server(() => {
    expect anonymous().post("/people", ann_as_crew).status() == 401
    expect admin().post("/people", ann_as_crew).text_at("name") == "Ann Lee"
    expect outcome(admin().post("/people", ann_as_crew)) == "409 id_taken"
  })
}

test "a person's id, name and role are checked" {
  with_server(() => {
    for (field, body) in [
      ("id", `{"id":"Ann","name":"Ann","role":"crew"}`),
      ("id", `{"id":"","name":"Ann","role":"crew"}`),
      ("name", `{"id":"ann","name":" ","role":"crew"}`),
      ("role", `{"id":"ann","name":"Ann","role":"pilot"}`),
    ] {
      reply = admin().post("/people", body)
      expect reply.status() == 400 and reply.text_at("field") == field
    }
  })
}

test "an invitation is only good for getting a token" {
  with_server(() => {
    invitee = invite("ann", "administrator")
    expect outcome(invitee.get("/people")) == "403 wrong_role"
    expect outcome(invitee.post("/people", ann_as_crew)) == "403 wrong_role"

    ann = accept(invitee)
    expect ann.get("/people/ann").text_at("role") == "administrator"
    expect invitee.post("/token", "").status() == 401
    expect outcome(ann.post("/token", "")) == "403 wrong_role"
  })
}

test "an invitation that's sent twice at once gives one token" {
  with_server(() => {
    invitee = invite("ann", "crew")
    statuses =
      simulate(only: [], () => tasks.map_index(2, _ => invitee.post("/token", "").status()))
    expect statuses.sorted() == [201, 401]
  })
}

test "a new invitation ends the old token" {
  with_server(() => {
    ann = hire("ann", "crew")
    invitation = admin().post("/people/ann/invitation", "").text_at("invitation")
    expect ann.get("/people").status() == 401
    expect accept(bearing("ann", invitation)).get("/people").status() == 200
    expect admin().post("/people/bo/invitation", "").status() == 404
  })
}

test "a new role and a deactivation take effect at once" {
  with_server(() => {
    ann = hire("ann", "administrator")
    expect ann.post("/people", `{"id":"bo","name":"Bo","role":"crew"}`).status() == 201
    expect admin().patch("/people/ann", `{"role":"crew"}`).text_at("name") == "ann"
    expect outcome(ann.patch("/people/ann", `{"role":"administrator"}`)) == "403 wrong_role"

    expect admin().patch("/people/ann", `{"is_active":false}`).status() == 200
    expect ann.get("/people").status() == 401
    expect admin().patch("/people/ann", `{"is_active":true}`).status() == 200
    expect ann.get("/people").status() == 200
  })
}

test "an administrator who has lost the role can't get back in by an invitation that they made" {
  with_server(() => {
    al = hire("al", "administrator")
    for id in ["bo", "cy"] { _ = hire(id, "administrator") }
    cy = accept(bearing("cy", al.post("/people/cy/invitation", "").text_at("invitation")))
    kept = [al.post("/people", ann_as_crew), al.post("/people/bo/invitation", "")]
    loss = each(`{"is_active":false}`, `{"role":"crew"}`, `{"role":"coordinator"}`)
    expect admin().patch("/people/al", loss).status() == 200
    for reply in kept {
      expect bearing("al", reply.text_at("invitation")).post("/token", "").status() == 401
    }

    // Whoever had accepted keeps their token, and the others can be invited again.
    expect cy.get("/people").status() == 200
    invitation = admin().post("/people/bo/invitation", "").text_at("invitation")
    expect accept(bearing("bo", invitation)).get("/people").status() == 200
  })
}

test "replacing ADMIN_TOKEN ends its invitations, and nothing else" {
  with_server(() => {
    (eve, fay_invited) = (invite("eve", "administrator"), invite("fay", "administrator"))
    adam = hire("adam", "administrator")
    added = adam.post("/people", `{"id":"gus","name":"Gus","role":"crew"}`)
    gus = bearing("gus", added.text_at("invitation"))
    start([])
    fay = accept(fay_invited)

    start(["ADMIN_TOKEN=the-secret-that-replaces-it"])
    expect eve.post("/token", "").status() == 401 and eve.get("/people").status() == 401
    for person in [accept(gus), adam, fay] { expect person.get("/people").status() == 200 }

    again = bearing("admin", "the-secret-that-replaces-it").post("/people/eve/invitation", "")
    expect accept(bearing("eve", again.text_at("invitation"))).get("/people").status() == 200
  })
}

test "an invitation works again once its maker is back in authority" {
  with_server(() => {
    eve = invite("eve", "crew")
    added = hire("adam", "administrator").post("/people", `{"id":"gus","name":"Gus","role":"crew"}`)
    gus = bearing("gus", added.text_at("invitation"))
    expect admin().patch("/people/adam", `{"is_active":false}`).status() == 200
    start(["ADMIN_TOKEN=the-secret-that-replaces-it"])
    for invitee in [eve, gus] { expect invitee.post("/token", "").status() == 401 }

    start(["ADMIN_TOKEN={admin_token}"])
    accepted = eve.post("/token", "")
    expect accepted.status() == 201 and gus.post("/token", "").status() == 401
    expect bearing("eve", accepted.text_at("token")).get("/people").status() == 200

    expect admin().patch("/people/adam", `{"is_active":true}`).status() == 200
    expect gus.post("/token", "").status() == 201
  })
}

test "people are listed in pages" {
  with_server(() => {
    for id in ["cy", "ann", "bo"] { _ = invite(id, "crew") }
    first = admin().get("/people?limit=2")
    expect first.text_at("items.0.id") == "ann" and first.int_at("items.size") == 2
    second = admin().get("/people?limit=2&cursor={first.text_at("next")}")
    expect second.text_at("items.0.id") == "cy" and second.json_at("next") == "null"
  })
}
