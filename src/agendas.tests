import server/scenarios
import ./desk { add_task, claim_for, each_of, outcome, step, with_ramp }

test "a calendar has the unfinished bookings, earliest first" with scenarios {
  with_ramp(ramp => {
    (a, b) = (add_task(ramp.cora, ramp.turnaround, "a"), add_task(ramp.cora, ramp.turnaround, "b"))
    expect outcome(claim_for(ramp.ann, a, 30, 40, ["tug"])) == "201"
    expect outcome(claim_for(ramp.ann, b, 0, 10)) == "201"
    expect each_of(ramp.bo.get("/people/ann/bookings"), "items", "task") == ["b", "a"]
    expect each_of(ramp.bo.get("/equipment/tug/bookings"), "items", "task") == ["a"]
    expect ramp.bo.get("/equipment/van/bookings").status() == 404

    expect step(ramp.ann, b, "start") == "200" and step(ramp.ann, b, "finish") == "200"
    expect ramp.cora.delete(a).status() == 204
    expect ramp.bo.get("/people/ann/bookings").int_at("items.size") == 0
  })
}
