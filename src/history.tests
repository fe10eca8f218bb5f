import server/scenarios { power_loss, start }
import ./desk { actions, admin, hire, with_server }

with scenarios

test "a person's history has what they did and what was done to them, after a power loss too" {
  with_server(() => {
    ann = hire("ann", "administrator")
    _ = hire("bo", "crew")
    expect ann.patch("/people/bo", `{"role":"coordinator"}`).status() == 200
    expect ann.patch("/people/bo", `{"role":"pilot"}`).status() == 400
    power_loss()
    start([])

    expect actions("/people/bo") == ["person_added", "invitation_accepted", "person_changed"]
    expect actions("/people/ann") == ["person_added", "invitation_accepted", "person_changed"]
    latest = admin().get("/history?limit=1")
    expect latest.text_at("items.0.by") == "ann" and latest.text_at("items.0.about.person") == "bo"
    expect latest.text_at("items.0.detail") == "bo, coordinator, active"
    expect admin().get("/people/cy/history").status() == 404
  })
}
