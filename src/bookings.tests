import json
import tasks
import server/scenarios { move_clock }
import ./desk {
  actions, add_equipment, add_task, admin, at, begin, certify, claim_for, each_of, hire, outcome,
  Ramp, schedule, step, with_ramp,
}

with scenarios

test "a claim books its claimant and their equipment" {
  with_ramp(ramp => {
    task = add_task(ramp.cora, ramp.turnaround, "unload")
    expect outcome(claim_for(ramp.cora, task, 10, 20)) == "403 wrong_role"
    expect outcome(claim_for(ramp.ann, task, 10, 20, ["tug"])) == "201"
    expect outcome(claim_for(ramp.bo, task, 30, 40)) == "409 task_claimed"

    shown = ramp.bo.get(task)
    expect shown.text_at("status") == "claimed" and shown.text_at("booking.person") == "ann"
    expect shown.text_at("booking.from") == "{at(10)}"
      and shown.text_at("booking.until") == "{at(20)}"
    expect actions("/equipment/tug").last() == "task_claimed"
  })
}

test "bookings may touch but not overlap, even across aircraft" {
  with_ramp(ramp => {
    expect outcome(claim_for(ramp.ann, add_task(ramp.cora, ramp.turnaround, "a"), 20, 40, ["tug"]))
      == "201"
    other = schedule(ramp.cora, "N123")
    task = add_task(ramp.cora, other, "a")
    for (from, until) in [(20, 40), (10, 21), (39, 50), (25, 30), (10, 50)] {
      expect outcome(claim_for(ramp.ann, task, from, until)) == "409 person_booked"
      reply = claim_for(ramp.bo, task, from, until, ["belt", "tug"])
      expect outcome(reply) == "409 equipment_booked" and reply.text_at("field") == "equipment[1]"
    }

    // The refused claims have left Bo and the belt free.
    expect outcome(claim_for(ramp.bo, task, 20, 40, ["belt"])) == "201"
    expect outcome(claim_for(ramp.ann, add_task(ramp.cora, other, "b"), 10, 20, ["tug"])) == "201"
    expect outcome(claim_for(ramp.ann, add_task(ramp.cora, other, "c"), 40, 50, ["tug"])) == "201"
  })
}

test "of claims that arrive together for one task, person or tug, just one succeeds" {
  with_ramp(ramp => {
    (a, b) = (add_task(ramp.cora, ramp.turnaround, "a"), add_task(ramp.cora, ramp.turnaround, "b"))
    contested = each("task", "person", "tug")
    (first, second) = simulate(
      only: [],
      () => tasks.all(
        () => outcome(claim_for(ramp.ann, a, 10, 30, ["tug"])),
        () => outcome(match contested {
          "task" => claim_for(ramp.bo, a, 40, 50)
          "person" => claim_for(ramp.ann, b, 20, 40)
          else => claim_for(ramp.bo, b, 20, 40, ["tug"])
        }),
      ),
    )
    expect (first == "201" and second.starts_with("409"))
      or (first.starts_with("409") and second == "201")
  })
}

test "a claim takes a certification for when it begins, and equipment that's in service" {
  with_ramp(ramp => {
    task = add_task(ramp.cora, ramp.turnaround, "a")
    expect outcome(claim_for(hire("cy", "crew"), task, 10, 20)) == "409 not_certified"
    certify("ann", "ramp", at(10))
    expect outcome(claim_for(ramp.ann, task, 10, 20)) == "409 not_certified"

    expect admin().patch("/equipment/tug", `{"is_in_service":false}`).status() == 200
    expect outcome(claim_for(ramp.ann, task, 9, 20, ["tug"])) == "409 out_of_service"
    expect outcome(claim_for(ramp.ann, task, 9, 20, ["van"])) == "400 unknown_equipment"
    expect claim_for(ramp.ann, task, 9, 20, ["belt", "belt"]).status() == 400
    expect outcome(claim_for(ramp.ann, task, 9, 20)) == "201"
  })
}

test "nothing is booked for no time, or in the past" {
  with_ramp(ramp => {
    task = add_task(ramp.cora, ramp.turnaround, "a")
    move_clock(30m)
    for (from, until) in [(40, 40), (50, 40), (10, 20)] {
      expect claim_for(ramp.ann, task, from, until).text_at("field") == "until"
    }

    expect claim_for(ramp.ann, task, 10, 40).is_time_near("booking.from", 0s)
  })
}

test "a claim can't end after the last time that a reply can show" {
  with_ramp(ramp => {
    task = add_task(ramp.cora, ramp.turnaround, "a")
    reply = ramp.ann.post("{task}/claim", `{"until":"9999-12-31T23:59:59-05:00"}`)
    expect reply.status() == 400 and reply.text_at("field") == "until"
  })
}

fn until_body(minutes: Int) -> Text { json.object().put("until", at(minutes)).finish() }

test "a claimant changes their booking, and keeps the old one if that's refused" {
  with_ramp(ramp => {
    (a, b) = (add_task(ramp.cora, ramp.turnaround, "a"), add_task(ramp.cora, ramp.turnaround, "b"))
    expect outcome(ramp.ann.patch("{a}/claim", until_body(30))) == "409 task_open"
    expect outcome(claim_for(ramp.ann, a, 10, 20, ["tug"])) == "201"
    expect outcome(claim_for(ramp.bo, b, 30, 40, ["tug"])) == "201"

    expect outcome(ramp.bo.patch("{a}/claim", until_body(30))) == "403 not_claimant"
    expect outcome(ramp.ann.patch("{a}/claim", until_body(30))) == "200"
    expect outcome(ramp.ann.patch("{a}/claim", until_body(31))) == "409 equipment_booked"
    expect ramp.ann.get(a).text_at("booking.until") == "{at(30)}"

    // To begin early, move the booking to now.
    expect outcome(ramp.ann.patch("{a}/claim", `{"from":null}`)) == "200"
    expect step(ramp.ann, a, "start") == "200"
  })
}

test "a started task gets more time or other equipment only if that's free" {
  with_ramp(ramp => {
    (a, b) = (add_task(ramp.cora, ramp.turnaround, "a"), add_task(ramp.cora, ramp.turnaround, "b"))
    begin(ramp.ann, a, ["tug"], until: 10)
    begin(ramp.bo, b, ["belt"], until: 10)
    expect outcome(ramp.ann.patch("{a}/claim", `{"equipment":["belt"]}`)) == "409 equipment_booked"

    move_clock(15m)
    expect admin().patch("/equipment/tug", `{"is_in_service":false}`).status() == 200
    expect outcome(ramp.ann.patch("{a}/claim", until_body(30))) == "200"
    expect outcome(ramp.ann.patch("{a}/claim", `{"equipment":["belt"]}`)) == "409 equipment_in_use"
    expect outcome(ramp.ann.patch("{a}/claim", `{"from":"2027-03-01T09:20:00Z"}`))
      == "409 task_started"
    expect step(ramp.bo, b, "finish") == "200"
    expect outcome(ramp.ann.patch("{a}/claim", `{"equipment":["belt"]}`)) == "200"
    expect ramp.ann.get(a).is_time_near("work.started_at", -15m)
  })
}

// Ann's task has run a minute past its booking, with the tug and the belt. Returns its path.
fn Ramp.run_late(self) -> Text {
  late = add_task(@cora, @turnaround, "fuel")
  begin(@ann, late, ["tug", "belt"], until: 1)
  move_clock(2m)
  late
}

test "a task that runs late hands back equipment, and keeps its times and the rest" {
  with_ramp(ramp => {
    late = ramp.run_late()
    (anns, bos) = (
      add_task(ramp.cora, schedule(ramp.cora, "N1"), "fuel"),
      add_task(ramp.cora, schedule(ramp.cora, "N2"), "fuel"),
    )
    expect outcome(claim_for(ramp.ann, anns, 0, 30)) == "201"
    expect outcome(claim_for(ramp.bo, bos, 0, 30, ["tug"])) == "201"
    expect step(ramp.bo, bos, "start") == "409 equipment_in_use"

    was = ramp.ann.get(late)
    for _ in ["first", "retry"] {
      reply = ramp.ann.patch("{late}/claim", `{"equipment":["belt"]}`)
      expect reply.status() == 200 and reply.body == was.body.replace(`"tug",`, "")
    }

    details = each_of(ramp.bo.get("/equipment/tug/history"), "items", "detail")
    expect details[0].ends_with(", no longer with tug")
    expect step(ramp.bo, bos, "start") == "200"

    add_equipment("van")
    refusal = ramp.ann.patch("{late}/claim", `{"equipment":["belt","van"]}`)
    expect refusal.status() == 400 and refusal.text_at("field") == "until"
    expect step(ramp.ann, anns, "start") == "409 person_at_work"
    expect outcome(ramp.bo.patch("{bos}/claim", `{"equipment":["belt"]}`)) == "409 equipment_in_use"
  })
}

test "a late task needs a future `until` for any other change" {
  with_ramp(ramp => {
    late = ramp.run_late()
    add_equipment("van")
    was = ramp.ann.get(late).body
    for body in [
      `{"equipment":["van"]}`,
      `{"equipment":[],"from":null}`,
      `{"equipment":[],"until":"2027-03-01T09:01:30Z"}`,
    ] {
      expect ramp.ann.patch("{late}/claim", body).text_at("field") == "until"
    }

    expect outcome(ramp.bo.patch("{late}/claim", `{"equipment":[]}`)) == "403 not_claimant"
    expect ramp.ann.get(late).body == was

    // What it keeps needn't be in service.
    expect admin().patch("/equipment/tug", `{"is_in_service":false}`).status() == 200
    for body in [`{"equipment":["tug"]}`, `{"equipment":[]}`] {
      expect outcome(ramp.ann.patch("{late}/claim", body)) == "200"
    }
  })
}

test "equipment that's taken off a claim has that in its history" {
  with_ramp(ramp => {
    task = add_task(ramp.cora, ramp.turnaround, "a")
    expect outcome(claim_for(ramp.ann, task, 0, 10, ["tug"])) == "201"
    if each(true, false) { expect step(ramp.ann, task, "start") == "200" }
    expect outcome(ramp.ann.patch("{task}/claim", `{"equipment":["belt"]}`)) == "200"
    for id in ["tug", "belt"] {
      latest = ramp.bo.get("/equipment/{id}/history")
      expect latest.text_at("items.0.action") == "claim_changed"
      expect latest.text_at("items.0.detail").ends_with(", no longer with tug")
    }
  })
}

test "a claim is released by its claimant or a coordinator, even once it's started" {
  with_ramp(ramp => {
    task = add_task(ramp.cora, ramp.turnaround, "a")
    expect outcome(claim_for(ramp.ann, task, 0, 10, ["tug"])) == "201"
    for other in [ramp.bo, admin()] {
      expect outcome(other.delete("{task}/claim")) == "403 not_claimant"
    }

    expect outcome(ramp.ann.delete("{task}/claim")) == "204"

    begin(ramp.bo, task, ["tug"], until: 10)
    expect outcome(ramp.cora.delete("{task}/claim")) == "204"
    expect step(ramp.bo, task, "finish") == "409 task_open"
    expect actions("/people/bo").last() == "claim_released"

    // Half-done work can't be dropped from the plan.
    expect outcome(ramp.cora.delete(task)) == "409 task_begun"
  })
}
