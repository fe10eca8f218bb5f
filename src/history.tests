import server/scenarios { power_loss, start }
import ./desk {
  actions, add_task, admin, begin, each_of, hire, place_hold, schedule, step, with_ramp,
  with_server,
}

with scenarios

test "a person's history has what they did and what was done to them, after a power loss too" {
  with_server(() => {
    ann = hire("ann", "administrator")
    _ = hire("bo", "crew")
    expect ann.patch("/people/bo", `{"role":"coordinator"}`).status() == 200
    expect ann.patch("/people/bo", `{"role":"pilot"}`).status() == 400
    power_loss()
    start([])

    expect actions("/people/bo") == ["person_added", "invitation_accepted", "person_changed"]
    expect actions("/people/ann") == ["person_added", "invitation_accepted", "person_changed"]
    latest = admin().get("/history?limit=1")
    expect latest.text_at("items.0.by") == "ann" and latest.text_at("items.0.about.person") == "bo"
    expect latest.text_at("items.0.detail") == "bo, coordinator, active"
    expect admin().get("/people/cy/history").status() == 404
  })
}

test "a history is newest first, and a turnaround's has a hold's events only once it's under way" {
  with_ramp(ramp => {
    fuel = add_task(ramp.cora, ramp.turnaround, "fuel")
    hold = place_hold(ramp.bo, "G-ABCD")
    begin(ramp.ann, fuel)
    expect step(ramp.bo, hold, "release") == "200"

    later: List<Text> = ["hold_released", "task_started", "turnaround_under_way", "task_claimed"]
    earlier: List<Text> = ["task_added", "turnaround_planned"]
    expect each_of(ramp.bo.get("{ramp.turnaround}/history"), "items", "action") == later + earlier
    expect each_of(ramp.bo.get("/aircraft/G-ABCD/history"), "items", "action")
      == later + ["hold_placed"] + earlier
  })
}

test "an unknown cursor gives the first page" {
  with_ramp(ramp => {
    begin(ramp.ann, add_task(ramp.cora, ramp.turnaround, "fuel"))
    for aircraft in ["G-WXYZ", "N123"] { _ = schedule(ramp.cora, aircraft) }
    for path in ["{ramp.turnaround}/history", "/people", "/turnarounds"] {
      first = ramp.bo.get("{path}?limit=2")
      expect first.int_at("items.size") == 2
      expect ramp.bo.get("{path}?limit=2&cursor=zzz").body == first.body
    }
  })
}
