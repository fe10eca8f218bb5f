import tasks
import server/scenarios { move_clock }
import ./desk { actions, admin, each_of, outcome, place_hold, step, with_ramp }

with scenarios

test "anyone places a hold, and only they release it" {
  with_ramp(ramp => {
    everyone = [ramp.ann, ramp.bo, ramp.cora, admin()]
    for issuer in everyone {
      hold = place_hold(issuer, "g-abcd")
      for other in everyone.filter(client => client.name != issuer.name) {
        expect step(other, hold, "release") == "403 not_issuer"
      }

      expect each_of(ramp.bo.get("/holds"), "items", "aircraft") == ["GABCD"]
      expect step(issuer, hold, "release") == "200"
      expect step(issuer, hold, "release") == "409 released"
    }

    expect ramp.bo.get("/holds").int_at("items.size") == 0
    expect each_of(ramp.bo.get("/aircraft/GABCD/holds"), "items", "issuer")
      == ["ADMIN_TOKEN", "cora", "bo", "ann"]
    expect actions("/aircraft/GABCD")[1..3] == ["hold_placed", "hold_released"]
  })
}

test "a hold needs a reason, and shows whether its aircraft is expected" {
  with_ramp(ramp => {
    expect ramp.ann.post("/aircraft/G-ABCD/holds", `{"reason":" "}`).status() == 400
    expect ramp.ann.get(place_hold(ramp.ann, "G-ABCD")).int_at("open_turnarounds") == 1
    expect ramp.ann.get(place_hold(ramp.ann, "G-ABCE")).int_at("open_turnarounds") == 0
  })
}

test "someone at their limit for the day can still release a hold, and place one a day later" {
  set_time_limit(5m)
  with_ramp(ramp => {
    holds = List.filled_by(2000, i => place_hold(ramp.ann, "N{i % 300}"))
    move_clock(23h)
    expect step(ramp.ann, holds[0], "release") == "200"
    expect outcome(ramp.ann.post("/aircraft/G-ABCD/holds", `{"reason":"Fuel"}`)) == "409 too_many"
    move_clock(1h)
    expect outcome(ramp.ann.post("/aircraft/G-ABCD/holds", `{"reason":"Fuel"}`)) == "201"
  })
}

test "an administrator can't lift a hold by changing its issuer, or by becoming them" {
  with_ramp(ramp => {
    hold = place_hold(ramp.ann, "G-ABCD")
    expect step(admin(), "/people/ann", "invitation") == "409 has_open_holds"
    expect admin().patch("/people/ann", `{"is_active":false,"role":"coordinator"}`).status() == 200
    expect step(admin(), "/people/ann", "invitation") == "409 has_open_holds"
    expect ramp.bo.get("/holds").int_at("items.size") == 1

    expect admin().patch("/people/ann", `{"is_active":true}`).status() == 200
    expect step(ramp.ann, hold, "release") == "200"
    expect step(admin(), "/people/ann", "invitation") == "201"
  })
}

test "a hold and a new invitation for its issuer can't both succeed" {
  with_ramp(ramp => {
    statuses = simulate(
      only: [],
      () => tasks.all(
        () => ramp.ann.post("/aircraft/G-ABCD/holds", `{"reason":"Fuel"}`).status(),
        () => admin().post("/people/ann/invitation", "").status(),
      ),
    )
    expect statuses == (201, 409) or statuses == (401, 201)
  })
}
