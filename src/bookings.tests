import tasks
import server/scenarios { move_clock }
import ./desk {
  actions, add_task, admin, at, certify, claim_for, hire, outcome, schedule, with_ramp,
}

with scenarios

test "a claim books its claimant and their equipment" {
  with_ramp(ramp => {
    task = add_task(ramp.cora, ramp.turnaround, "unload")
    expect outcome(claim_for(ramp.cora, task, 10, 20)) == "403 wrong_role"
    expect outcome(claim_for(ramp.ann, task, 10, 20, ["tug"])) == "201"
    expect outcome(claim_for(ramp.bo, task, 30, 40)) == "409 task_claimed"

    shown = ramp.bo.get(task)
    expect shown.text_at("status") == "claimed" and shown.text_at("booking.person") == "ann"
    expect shown.text_at("booking.from") == "{at(10)}"
      and shown.text_at("booking.until") == "{at(20)}"
    expect actions("/equipment/tug").last() == "task_claimed"
  })
}

test "bookings may touch but not overlap, even across aircraft" {
  with_ramp(ramp => {
    expect outcome(claim_for(ramp.ann, add_task(ramp.cora, ramp.turnaround, "a"), 20, 40, ["tug"]))
      == "201"
    other = schedule(ramp.cora, "N123")
    task = add_task(ramp.cora, other, "a")
    for (from, until) in [(20, 40), (10, 21), (39, 50), (25, 30), (10, 50)] {
      expect outcome(claim_for(ramp.ann, task, from, until)) == "409 person_booked"
      reply = claim_for(ramp.bo, task, from, until, ["belt", "tug"])
      expect outcome(reply) == "409 equipment_booked" and reply.text_at("field") == "equipment[1]"
    }

    // The refused claims have left Bo and the belt free.
    expect outcome(claim_for(ramp.bo, task, 20, 40, ["belt"])) == "201"
    expect outcome(claim_for(ramp.ann, add_task(ramp.cora, other, "b"), 10, 20, ["tug"])) == "201"
    expect outcome(claim_for(ramp.ann, add_task(ramp.cora, other, "c"), 40, 50, ["tug"])) == "201"
  })
}

test "of claims that arrive together for one task, person or tug, just one succeeds" {
  with_ramp(ramp => {
    (a, b) = (add_task(ramp.cora, ramp.turnaround, "a"), add_task(ramp.cora, ramp.turnaround, "b"))
    contested = each("task", "person", "tug")
    (first, second) = simulate(
      only: [],
      () => tasks.all(
        () => outcome(claim_for(ramp.ann, a, 10, 30, ["tug"])),
        () => outcome(match contested {
          "task" => claim_for(ramp.bo, a, 40, 50)
          "person" => claim_for(ramp.ann, b, 20, 40)
          else => claim_for(ramp.bo, b, 20, 40, ["tug"])
        }),
      ),
    )
    expect (first == "201" and second.starts_with("409"))
      or (first.starts_with("409") and second == "201")
  })
}

test "a claim takes a certification for when it begins, and equipment that's in service" {
  with_ramp(ramp => {
    task = add_task(ramp.cora, ramp.turnaround, "a")
    expect outcome(claim_for(hire("cy", "crew"), task, 10, 20)) == "409 not_certified"
    certify("ann", "ramp", at(10))
    expect outcome(claim_for(ramp.ann, task, 10, 20)) == "409 not_certified"

    expect admin().patch("/equipment/tug", `{"is_in_service":false}`).status() == 200
    expect outcome(claim_for(ramp.ann, task, 9, 20, ["tug"])) == "409 out_of_service"
    expect outcome(claim_for(ramp.ann, task, 9, 20, ["van"])) == "400 unknown_equipment"
    expect claim_for(ramp.ann, task, 9, 20, ["belt", "belt"]).status() == 400
    expect outcome(claim_for(ramp.ann, task, 9, 20)) == "201"
  })
}

test "nothing is booked for no time, or in the past" {
  with_ramp(ramp => {
    task = add_task(ramp.cora, ramp.turnaround, "a")
    move_clock(30m)
    for (from, until) in [(40, 40), (50, 40), (10, 20)] {
      expect claim_for(ramp.ann, task, from, until).text_at("field") == "until"
    }

    expect claim_for(ramp.ann, task, 10, 40).is_time_near("booking.from", 0s)
  })
}
