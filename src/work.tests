import tasks
import server/scenarios { move_clock, power_loss }
import ./desk {
  actions, add_task, admin, at, begin, cancel_turnaround, certify, claim_for, complete, correct,
  delay_by, each_of, outcome, place_hold, Ramp, schedule, status_at, step, take_back, tomorrow,
  with_ramp,
}

with scenarios

test "only its claimant starts and finishes a task, in that order" {
  with_ramp(ramp => {
    task = add_task(ramp.cora, ramp.turnaround, "a")
    expect step(ramp.ann, task, "start") == "409 task_open"
    expect outcome(claim_for(ramp.ann, task, 0, 20, ["tug"])) == "201"
    expect step(ramp.ann, task, "finish") == "409 task_claimed"
    expect step(ramp.bo, task, "start") == "403 not_claimant"
    expect step(ramp.ann, task, "start") == "200"
    expect step(ramp.ann, task, "start") == "409 task_started"
    expect outcome(ramp.cora.patch(task, `{"certification":"fuel"}`)) == "409 task_started"
    expect outcome(ramp.cora.delete(task)) == "409 task_begun"

    move_clock(5m)
    expect step(ramp.bo, task, "finish") == "403 not_claimant"
    expect step(ramp.ann, task, "finish") == "200"
    expect step(ramp.ann, task, "finish") == "409 task_done"
    shown = ramp.bo.get(task)
    expect shown.is_time_near("work.started_at", -5m) and shown.is_time_near("work.finished_at", 0s)
    expect actions(ramp.turnaround)[2..]
      == ["task_claimed", "turnaround_under_way", "task_started", "task_finished"]

    // The rest of the booking is free again.
    next = add_task(ramp.cora, ramp.turnaround, "b")
    expect outcome(claim_for(ramp.ann, next, 6, 20, ["tug"])) == "201"
  })
}

test "a task waits until all its prerequisites are finished" {
  with_ramp(ramp => {
    firsts = ["a", "b"].map(name => add_task(ramp.cora, ramp.turnaround, name))
    last = add_task(ramp.cora, ramp.turnaround, "c", ["a", "b"])
    expect outcome(claim_for(ramp.bo, last, 0, 20)) == "201"
    for first in firsts {
      begin(ramp.ann, first, until: 20)
      expect step(ramp.bo, last, "start") == "409 prerequisites_unfinished"
      expect step(ramp.ann, first, "finish") == "200"
    }

    expect ramp.bo.get(last).json_at("waiting_for") == "[]"
    expect step(ramp.bo, last, "start") == "200"
  })
}

test "what allowed a claim is checked again at the start" {
  with_ramp(ramp => {
    task = add_task(ramp.cora, ramp.turnaround, "a")
    certify("ann", "ramp", at(10))
    expect outcome(claim_for(ramp.ann, task, 0, 20, ["tug"])) == "201"
    change = each("expired", "revoked", "replanned", "broken")
    match change {
      "expired" => move_clock(10m)
      "revoked" => expect admin().delete("/people/ann/certifications/ramp").status() == 204
      "replanned" => expect ramp.cora.patch(task, `{"certification":"fuel"}`).status() == 200
      else => expect admin().patch("/equipment/tug", `{"is_in_service":false}`).status() == 200
    }

    expected = if change == "broken" { "409 out_of_service" } else { "409 not_certified" }
    expect step(ramp.ann, task, "start") == expected
  })
}

test "a task starts only within its booking" {
  with_ramp(ramp => {
    task = add_task(ramp.cora, ramp.turnaround, "a")
    expect outcome(claim_for(ramp.ann, task, 10, 20)) == "201"
    move_clock(each(9m, 20m))
    expect step(ramp.ann, task, "start") == "409 outside_booking"
  })
}

test "a task that runs late keeps its person and equipment, and can be finished" {
  with_ramp(ramp => {
    [late, anns, bos] =
      ["a", "b", "c"].map(name => add_task(ramp.cora, ramp.turnaround, name)) else panic("three")
    begin(ramp.ann, late, ["tug"], until: 10)
    expect outcome(claim_for(ramp.ann, anns, 10, 20)) == "201"
    expect outcome(claim_for(ramp.bo, bos, 10, 20, ["tug"])) == "201"

    move_clock(12m)
    expect step(ramp.ann, anns, "start") == "409 person_at_work"
    expect step(ramp.bo, bos, "start") == "409 equipment_in_use"
    expect step(ramp.ann, late, "finish") == "200"
    expect step(ramp.ann, anns, "start") == "200" and step(ramp.bo, bos, "start") == "200"
  })
}

test "an aircraft has one turnaround under way" {
  with_ramp(ramp => {
    first = add_task(ramp.cora, ramp.turnaround, "a")
    second = add_task(ramp.cora, schedule(ramp.cora, "gabcd"), "a")
    expect outcome(claim_for(ramp.bo, second, 0, 10)) == "201"
    begin(ramp.ann, first)
    expect step(ramp.bo, second, "start") == "409 aircraft_busy"
  })
}

// ## Taking back a start

// Schedules G-ABCD's turnaround for the same time tomorrow, and returns its path and its task's.
fn Ramp.plan_tomorrow(self) -> (Text, Text) {
  next = schedule(@cora, "G-ABCD", tomorrow, tomorrow + 60)
  (next, add_task(@cora, next, "fuel"))
}

test "a start in the wrong turnaround is taken back, which frees the aircraft" {
  with_ramp(ramp => {
    (next, fuel) = ramp.plan_tomorrow()
    begin(ramp.ann, fuel, ["tug"])
    expect take_back(ramp.bo, fuel) == "403 not_starter"
    for other in [ramp.cora, admin()] { expect take_back(other, fuel) == "403 wrong_role" }
    expect take_back(ramp.ann, fuel) == "204"

    if each(false, true) {
      power_loss()
      scenarios.start([])
    }

    expect status_at(fuel) == "open" and not ramp.bo.get(fuel).contains(`"work"`)
    expect status_at(next) == "planned"
    for path in ["/people/ann", "/equipment/tug"] {
      expect ramp.bo.get("{path}/bookings").json_at("items") == "[]"
    }

    for path in [copy next, "/aircraft/G-ABCD", "/people/ann", "/equipment/tug"] {
      expect actions(path).last_items(3) == ["task_started", "claim_released", "start_taken_back"]
      expect ramp.bo.get("{path}/history").text_at("items.0.by") == "ann"
    }

    expect take_back(ramp.ann, fuel) == "409 not_started"
    begin(ramp.ann, add_task(ramp.cora, ramp.turnaround, "fuel"))
    expect outcome(ramp.cora.delete(fuel)) == "204"
      and outcome(cancel_turnaround(ramp.cora, next)) == "200"
  })
}

test "a turnaround that's planned again is delayed and corrected like any other" {
  with_ramp(ramp => {
    Ramp { cora, ann, bo, turnaround } = ramp
    fuel = add_task(cora, turnaround, "fuel")
    _ = add_task(cora, schedule(cora, "G-WXYZ"), "fuel")
    begin(ann, fuel)
    _ = place_hold(bo, "G-ABCD")
    expect admin().delete("/people/ann/certifications/ramp").status() == 204
    expect outcome(correct(cora, turnaround, "G-WXYZ")) == "409 aircraft_held"

    expect take_back(ann, fuel) == "204"
    latest = bo.get("{turnaround}/history?limit=2")
    expect each_of(latest, "items", "action") == ["start_taken_back", "claim_released"]
    expect each_of(latest, "items", "detail")
      == ["the turnaround is planned", "its start was taken back"]

    expect delay_by(cora, turnaround, 10).text_at("turnaround.arrival") == "{at(10)}"
    expect outcome(correct(cora, turnaround, "G-WXYZ")) == "200"
    expect each_of(bo.get("/holds"), "items", "aircraft") == ["GABCD"]
  })
}

test "a start is taken back even after a release, but not once the task has had two" {
  with_ramp(ramp => {
    (next, fuel) = ramp.plan_tomorrow()
    begin(ramp.ann, fuel)
    expect outcome(ramp.ann.delete("{fuel}/claim")) == "204"
    booking = claim_for(ramp.bo, fuel, 0, 30).json_at("booking")
    expect take_back(ramp.bo, fuel) == "403 not_starter" and take_back(ramp.ann, fuel) == "204"
    expect status_at(next) == "planned" and status_at(fuel) == "claimed"
    expect ramp.bo.get(fuel).json_at("booking") == booking

    expect step(ramp.bo, fuel, "start") == "200"
      and outcome(ramp.bo.delete("{fuel}/claim")) == "204"
    begin(each(ramp.ann, ramp.bo), fuel)
    for crew in [ramp.ann, ramp.bo] { expect take_back(crew, fuel) == "409 task_begun" }
    expect outcome(cancel_turnaround(ramp.cora, next)) == "409 task_begun"
  })
}

test "a start that an earlier build didn't count can't be taken back" {
  task = Task { certification: "ramp", prerequisites: [], description: "", starts: :uncounted }
  expect check_only_starter(task, "ann") fails error.Error { status: 409, code: "task_begun", .. }
}

test "finished work isn't taken back, and keeps its turnaround under way" {
  with_ramp(ramp => {
    [fuel, clean] =
      ["fuel", "clean"].map(name => add_task(ramp.cora, ramp.turnaround, name)) else panic("two")
    complete(ramp.ann, fuel)
    for crew in [ramp.ann, ramp.bo] { expect take_back(crew, fuel) == "409 task_done" }
    begin(ramp.bo, clean)
    expect take_back(ramp.bo, clean) == "204" and status_at(ramp.turnaround) == "under_way"

    refusal = ramp.cora.post("{ramp.turnaround}/clearance", "")
    expect refusal.status() == 409 and each_of(refusal, "blockers", "name") == ["clean"]
  })
}

test "of a finish and a taking back that arrive together, just one succeeds" {
  with_ramp(ramp => {
    fuel = add_task(ramp.cora, ramp.turnaround, "fuel")
    begin(ramp.ann, fuel)
    ends = simulate(
      only: [],
      () => tasks.all(() => step(ramp.ann, fuel, "finish"), () => take_back(ramp.ann, fuel)),
    )
    expect (ends, status_at(fuel), status_at(ramp.turnaround)) is (
      ("200", "409 task_done"),
      "done",
      "under_way",
    ) | (("409 task_open", "204"), "open", "planned")
  })
}

test "another task's start that races a taking back leaves the turnaround under way" {
  with_ramp(ramp => {
    [fuel, clean] =
      ["fuel", "clean"].map(name => add_task(ramp.cora, ramp.turnaround, name)) else panic("two")
    begin(ramp.ann, fuel)
    expect outcome(claim_for(ramp.bo, clean, 0, 30)) == "201"
    ends = simulate(
      only: [],
      () => tasks.all(() => step(ramp.bo, clean, "start"), () => take_back(ramp.ann, fuel)),
    )
    expect ends == ("200", "204") and status_at(ramp.turnaround) == "under_way"
  })
}
