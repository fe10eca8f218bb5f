import server/scenarios { move_clock, Reply }
import ./desk {
  actions, add_task, at, begin, cancel_turnaround, certify, claim_for, complete, delay_by, each_of,
  outcome, place_hold, schedule, status_at, step, with_ramp,
}
import ./state { Starts }

with scenarios

test "a delay moves the schedule, and claims that are back to back" {
  with_ramp(ramp => {
    (a, b) = (add_task(ramp.cora, ramp.turnaround, "a"), add_task(ramp.cora, ramp.turnaround, "b"))
    expect outcome(claim_for(ramp.ann, a, 10, 20, ["tug"])) == "201"
    expect outcome(claim_for(ramp.ann, b, 20, 30, ["tug"])) == "201"

    reply = delay_by(ramp.cora, ramp.turnaround, 5)
    expect reply.json_at("moved") == `["a","b"]` and reply.json_at("released") == "[]"
    expect reply.text_at("turnaround.arrival") == "{at(5)}"
    expect reply.text_at("turnaround.departure") == "{at(125)}"
    calendar = ramp.ann.get("/equipment/tug/bookings")
    expect each_of(calendar, "items", "booking.from") == ["{at(15)}", "{at(25)}"]
    expect each_of(calendar, "items", "booking.until") == ["{at(25)}", "{at(35)}"]
    expect actions(ramp.turnaround)[5..] == ["turnaround_delayed", "claim_changed", "claim_changed"]
  })
}

test "a delay releases a claim that can't move, and says why" {
  with_ramp(ramp => {
    task = add_task(ramp.cora, ramp.turnaround, "a")
    other = add_task(ramp.cora, schedule(ramp.cora, "N123"), "a")
    expect outcome(claim_for(ramp.ann, task, 10, 20, ["tug"])) == "201"
    expect outcome(claim_for(ramp.bo, other, 60, 70, ["tug"])) == "201"

    (minutes, why) = each((45, "equipment_booked"), (20, "not_certified"), (5, "bad_time"))
    if why == "not_certified" { certify("ann", "ramp", at(30)) }
    if why == "bad_time" { move_clock(25m) }
    expect each_of(delay_by(ramp.cora, ramp.turnaround, minutes), "released", "why") == [why]
    expect status_at(task) == "open"
    expect ramp.ann.get(other).text_at("booking.from") == "{at(60)}"
    expect actions("/people/ann").last() == "claim_released"
  })
}

test "claims that are back to back both outlast two delays only if the later moves first" {
  with_ramp(ramp => {
    (a, b) = (ramp.turnaround, schedule(ramp.cora, "G-WXYZ"))
    expect outcome(claim_for(ramp.ann, add_task(ramp.cora, a, "fuel"), 60, 75)) == "201"
    expect outcome(claim_for(ramp.ann, add_task(ramp.cora, b, "fuel"), 75, 90)) == "201"

    is_a_first = each(true, false)
    if is_a_first {
      reply = delay_by(ramp.cora, a, 10)
      expect reply.json_at("moved") == "[]"
      expect reply.json_at("released") == `[{"task":"fuel","person":"ann","why":"person_booked"}]`
    }

    moving: List<Text> = if is_a_first { [b] } else { [b, a] }
    for turnaround in moving {
      reply = delay_by(ramp.cora, turnaround, 10)
      expect reply.json_at("moved") == `["fuel"]` and reply.json_at("released") == "[]"
    }
  })
}

test "a delay leaves the arrival and started tasks alone once work is under way" {
  with_ramp(ramp => {
    task = add_task(ramp.cora, ramp.turnaround, "a")
    begin(ramp.ann, task, until: 20)
    expect delay_by(ramp.cora, ramp.turnaround, 30).text_at("turnaround.arrival") == "{at(0)}"
    expect ramp.ann.get(task).text_at("booking.until") == "{at(20)}"
  })
}

test "a delay is forward, and never past the last time that can be written" {
  with_ramp(ramp => {
    expect delay_by(ramp.cora, ramp.turnaround, 0).status() == 400
    task = add_task(ramp.cora, ramp.turnaround, "a")
    expect outcome(ramp.ann.post("{task}/claim", `{"until":"9999-12-31T23:59:00Z"}`)) == "201"
    expect each_of(delay_by(ramp.cora, ramp.turnaround, 1), "released", "why") == ["bad_time"]
    expect outcome(ramp.cora.patch(ramp.turnaround, `{"departure":"9999-12-31T23:59:00Z"}`))
      == "200"
    expect delay_by(ramp.cora, ramp.turnaround, 1).text_at("field") == "minutes"
  })
}

test "a cancellation waits for work in hand, frees the claims and leaves the holds" {
  with_ramp(ramp => {
    (a, b) = (add_task(ramp.cora, ramp.turnaround, "a"), add_task(ramp.cora, ramp.turnaround, "b"))
    expect outcome(claim_for(ramp.ann, a, 0, 20, ["tug"])) == "201"
    begin(ramp.bo, b, until: 20)
    _ = place_hold(ramp.bo, "G-ABCD")

    expect outcome(cancel_turnaround(ramp.cora, ramp.turnaround)) == "409 task_started"
    expect status_at(a) == "claimed"
    expect step(ramp.bo, b, "finish") == "200"
    expect cancel_turnaround(ramp.cora, ramp.turnaround).text_at("status") == "canceled"
    expect ramp.ann.get("/equipment/tug/bookings").int_at("items.size") == 0
    expect outcome(claim_for(ramp.ann, a, 0, 20)) == "409 closed"

    next = schedule(ramp.cora, "G-ABCD")
    complete(ramp.ann, add_task(ramp.cora, next, "a"))
    expect step(ramp.cora, next, "clearance") == "409 blocked"
  })
}

test "a cancellation is no way round work that was left half done" {
  with_ramp(ramp => {
    fueling = add_task(ramp.cora, ramp.turnaround, "fueling")
    begin(ramp.ann, fueling, until: 20)
    expect outcome(ramp.cora.delete("{fueling}/claim")) == "204"

    expect outcome(cancel_turnaround(ramp.cora, ramp.turnaround)) == "409 task_begun"
    expect outcome(claim_for(ramp.bo, fueling, 0, 20)) == "201"
    expect outcome(cancel_turnaround(ramp.cora, ramp.turnaround)) == "409 task_begun"

    for name in ["start", "finish"] { expect step(ramp.bo, fueling, name) == "200" }
    expect outcome(cancel_turnaround(ramp.cora, ramp.turnaround)) == "200"
  })
}

test "a cancellation is refused as `task_started` only while someone is at a first start" {
  booking = Booking { person: "ann", equipment: [], from: at(0), until: at(30) }
  for (starts, while_at_work) in [
    (Starts.once("ann"), "task_started"),
    (Starts.uncounted, "task_started"),
    (Starts.several, "task_begun"),
  ] {
    released = Task { certification: "ramp", prerequisites: [], description: "", starts }
    started = Task { ..released, progress: :started(booking, at(0)) }
    expect half_done(started).code.utf8_lossy() == while_at_work
    expect half_done(released).code.utf8_lossy() == "task_begun"
  }
}
