import tasks
import server/scenarios
import ./desk {
  actions, add_task, begin, complete, delay_by, each_of, outcome, place_hold, Ramp, schedule,
  status_at, step, with_ramp,
}

with scenarios

fn blockers(ramp: Ramp) -> List<Text> {
  refusal = ramp.cora.post("{ramp.turnaround}/clearance", "")
  expect outcome(refusal) == "409 blocked"
  expect refusal.json_at("blockers")
    == ramp.cora.get("{ramp.turnaround}/clearance").json_at("blockers")
  each_of(refusal, "blockers", "kind")
}

test "clearance takes every task done and every hold released" {
  with_ramp(ramp => {
    expect blockers(ramp) == ["no_tasks"]
    first = add_task(ramp.cora, ramp.turnaround, "a")
    second = add_task(ramp.cora, ramp.turnaround, "b", ["a"])
    (anns, bos) = (place_hold(ramp.ann, "G-ABCD"), place_hold(ramp.bo, "gabcd"))
    _ = place_hold(ramp.bo, "N123")
    expect blockers(ramp) == ["hold", "hold", "task", "task"]
    shown = ramp.cora.get("{ramp.turnaround}/clearance")
    expect shown.text_at("blockers.1.issuer") == "bo"
      and shown.json_at("blockers.3.waiting_for") == `["a"]`

    complete(ramp.ann, first)
    begin(ramp.bo, second, until: 10)
    expect step(ramp.ann, anns, "release") == "200"
    expect blockers(ramp) == ["hold", "task"]
    expect step(ramp.bo, second, "finish") == "200"
    expect blockers(ramp) == ["hold"]
    expect step(ramp.cora, ramp.turnaround, "departure") == "409 not_cleared"

    expect step(ramp.bo, bos, "release") == "200"
    expect step(ramp.bo, ramp.turnaround, "clearance") == "403 wrong_role"
    expect step(ramp.cora, ramp.turnaround, "clearance") == "200"
      and status_at(ramp.turnaround) == "cleared"
    expect step(ramp.cora, ramp.turnaround, "clearance") == "409 cleared"
  })
}

test "a new hold, a new task or a coordinator withdraws a clearance" {
  with_ramp(ramp => {
    complete(ramp.ann, add_task(ramp.cora, ramp.turnaround, "a"))
    expect step(ramp.cora, ramp.turnaround, "clearance") == "200"
    match each("hold", "task", "coordinator") {
      "hold" => expect step(ramp.bo, place_hold(ramp.bo, "G-ABCD"), "release") == "200"
      "task" => complete(ramp.ann, add_task(ramp.cora, ramp.turnaround, "deice"))
      else => expect ramp.cora.delete("{ramp.turnaround}/clearance").status() == 204
    }

    // It has to be granted again, even though nothing blocks it now.
    expect status_at(ramp.turnaround) == "under_way"
      and actions(ramp.turnaround).has("clearance_withdrawn")
    expect step(ramp.cora, ramp.turnaround, "departure") == "409 not_cleared"
    expect step(ramp.cora, ramp.turnaround, "clearance") == "200"
  })
}

test "a clearance outlasts a delay, and repeating it doesn't undo a hold" {
  with_ramp(ramp => {
    complete(ramp.ann, add_task(ramp.cora, ramp.turnaround, "fuel"))
    keyed = ramp.cora.with_header("idempotency-key", "clear-it")
    first = keyed.post("{ramp.turnaround}/clearance", "")
    expect first.status() == 200 and first.text_at("status") == "cleared"
    expect outcome(delay_by(ramp.cora, ramp.turnaround, 4320)) == "200"
    expect status_at(ramp.turnaround) == "cleared"

    _ = place_hold(ramp.bo, "G-ABCD")
    repeat = keyed.post("{ramp.turnaround}/clearance", "")
    expect repeat.status() == 200 and repeat.body == first.body
    expect status_at(ramp.turnaround) == "under_way"
    expect step(ramp.cora, ramp.turnaround, "departure") == "409 not_cleared"
  })
}

test "a hold that arrives with the clearance wins, whichever is first" {
  with_ramp(ramp => {
    complete(ramp.ann, add_task(ramp.cora, ramp.turnaround, "a"))
    _ = simulate(
      only: [],
      () => tasks.all(
        () => step(ramp.cora, ramp.turnaround, "clearance"),
        () => place_hold(ramp.bo, "G-ABCD"),
      ),
    )
    expect status_at(ramp.turnaround) == "under_way"
  })
}

test "a departure is final, and a later hold blocks the aircraft's next turnaround" {
  with_ramp(ramp => {
    complete(ramp.ann, add_task(ramp.cora, ramp.turnaround, "a"))
    for name in ["clearance", "departure"] {
      expect step(ramp.cora, ramp.turnaround, name) == "200"
    }

    _ = place_hold(ramp.bo, "G-ABCD")
    expect status_at(ramp.turnaround) == "departed"
    expect outcome(ramp.cora.patch(ramp.turnaround, `{"stand":"B7"}`)) == "409 closed"
    expect outcome(ramp.cora.post("{ramp.turnaround}/tasks", `{"name":"b","certification":"ramp"}`))
      == "409 closed"

    next = Ramp { ..ramp, turnaround: schedule(ramp.cora, "G-ABCD") }
    complete(ramp.ann, add_task(ramp.cora, next.turnaround, "a"))
    expect blockers(next) == ["hold"]
  })
}
