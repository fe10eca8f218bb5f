import server/scenarios { move_clock }
import ./desk {
  actions, add_task, admin, at, certify, claim_for, outcome, schedule, step, with_ramp,
}

with scenarios

test "only its claimant starts and finishes a task, in that order" {
  with_ramp(ramp => {
    task = add_task(ramp.cora, ramp.turnaround, "a")
    expect step(ramp.ann, task, "start") == "409 task_open"
    expect outcome(claim_for(ramp.ann, task, 0, 20, ["tug"])) == "201"
    expect step(ramp.ann, task, "finish") == "409 task_claimed"
    expect step(ramp.bo, task, "start") == "403 not_claimant"
    expect step(ramp.ann, task, "start") == "200"
    expect step(ramp.ann, task, "start") == "409 task_started"
    expect outcome(ramp.cora.patch(task, `{"certification":"fuel"}`)) == "409 task_started"
    expect outcome(ramp.cora.delete(task)) == "409 task_begun"

    move_clock(5m)
    expect step(ramp.bo, task, "finish") == "403 not_claimant"
    expect step(ramp.ann, task, "finish") == "200"
    expect step(ramp.ann, task, "finish") == "409 task_done"
    shown = ramp.bo.get(task)
    expect shown.is_time_near("work.started_at", -5m) and shown.is_time_near("work.finished_at", 0s)
    expect actions(ramp.turnaround)[2..]
      == ["task_claimed", "turnaround_under_way", "task_started", "task_finished"]

    // The rest of the booking is free again.
    next = add_task(ramp.cora, ramp.turnaround, "b")
    expect outcome(claim_for(ramp.ann, next, 6, 20, ["tug"])) == "201"
  })
}

test "a task waits until all its prerequisites are finished" {
  with_ramp(ramp => {
    firsts = ["a", "b"].map(name => add_task(ramp.cora, ramp.turnaround, name))
    last = add_task(ramp.cora, ramp.turnaround, "c", ["a", "b"])
    expect outcome(claim_for(ramp.bo, last, 0, 20)) == "201"
    for first in firsts {
      expect outcome(claim_for(ramp.ann, first, 0, 20)) == "201"
      expect step(ramp.ann, first, "start") == "200"
      expect step(ramp.bo, last, "start") == "409 prerequisites_unfinished"
      expect step(ramp.ann, first, "finish") == "200"
    }

    expect ramp.bo.get(last).json_at("waiting_for") == "[]"
    expect step(ramp.bo, last, "start") == "200"
  })
}

test "what allowed a claim is checked again at the start" {
  with_ramp(ramp => {
    task = add_task(ramp.cora, ramp.turnaround, "a")
    certify("ann", "ramp", at(10))
    expect outcome(claim_for(ramp.ann, task, 0, 20, ["tug"])) == "201"
    change = each("expired", "revoked", "replanned", "broken")
    match change {
      "expired" => move_clock(10m)
      "revoked" => expect admin().delete("/people/ann/certifications/ramp").status() == 204
      "replanned" => expect ramp.cora.patch(task, `{"certification":"fuel"}`).status() == 200
      else => expect admin().patch("/equipment/tug", `{"is_in_service":false}`).status() == 200
    }

    expected = if change == "broken" { "409 out_of_service" } else { "409 not_certified" }
    expect step(ramp.ann, task, "start") == expected
  })
}

test "a task starts only within its booking" {
  with_ramp(ramp => {
    task = add_task(ramp.cora, ramp.turnaround, "a")
    expect outcome(claim_for(ramp.ann, task, 10, 20)) == "201"
    move_clock(each(9m, 20m))
    expect step(ramp.ann, task, "start") == "409 outside_booking"
  })
}

test "a task that runs late keeps its person and equipment, and can be finished" {
  with_ramp(ramp => {
    [late, anns, bos] =
      ["a", "b", "c"].map(name => add_task(ramp.cora, ramp.turnaround, name)) else panic("three")
    expect outcome(claim_for(ramp.ann, late, 0, 10, ["tug"])) == "201"
    expect outcome(claim_for(ramp.ann, anns, 10, 20)) == "201"
    expect outcome(claim_for(ramp.bo, bos, 10, 20, ["tug"])) == "201"
    expect step(ramp.ann, late, "start") == "200"

    move_clock(12m)
    expect step(ramp.ann, anns, "start") == "409 person_at_work"
    expect step(ramp.bo, bos, "start") == "409 equipment_in_use"
    expect step(ramp.ann, late, "finish") == "200"
    expect step(ramp.ann, anns, "start") == "200" and step(ramp.bo, bos, "start") == "200"
  })
}

test "an aircraft has one turnaround under way" {
  with_ramp(ramp => {
    first = add_task(ramp.cora, ramp.turnaround, "a")
    second = add_task(ramp.cora, schedule(ramp.cora, "gabcd"), "a")
    expect outcome(claim_for(ramp.ann, first, 0, 10)) == "201"
    expect outcome(claim_for(ramp.bo, second, 0, 10)) == "201"
    expect step(ramp.ann, first, "start") == "200"
    expect step(ramp.bo, second, "start") == "409 aircraft_busy"
  })
}
