import json
import tasks
import server/scenarios { power_loss, start }
import ./desk {
  actions, add_equipment, add_task, admin, at, begin, cancel_turnaround, certify, claim_for,
  complete, correct, each_of, hire, outcome, place_hold, Ramp, schedule, status_at, step, tomorrow,
  with_ramp, with_server,
}

with scenarios

test "a coordinator schedules turnarounds, which are listed by departure" {
  with_server(() => {
    cora = hire("cora", "coordinator")
    (first, second) = (schedule(cora, "g-abcd"), schedule(cora, "N123"))
    expect cora.get(first).text_at("aircraft") == "GABCD"
    expect status_at(first) == "planned"

    expect cora.patch(second, `{"stand":"B7","departure":"2027-03-01T09:30:00Z"}`).status() == 200
    expect cora.get(second).text_at("departure") == "{at(30)}"
    expect each_of(cora.get("/turnarounds"), "items", "aircraft") == ["N123", "GABCD"]
    expect cora.get("/turnarounds?status=planned").int_at("items.size") == 2
    expect cora.get("/turnarounds?status=departed").int_at("items.size") == 0
    expect each_of(cora.get("/aircraft/n-123/turnarounds"), "items", "stand") == ["B7"]
    expect actions(second) == ["turnaround_planned", "turnaround_changed"]
    expect actions("/aircraft/G-ABCD") == ["turnaround_planned"]
  })
}

test "a turnaround's status can't be patched, and it departs after it arrives" {
  with_server(() => {
    cora = hire("cora", "coordinator")
    turnaround = schedule(cora, "G-ABCD")
    expect cora.patch(turnaround, `{"status":"cleared"}`).status() == 400
    reply = cora.patch(turnaround, `{"departure":"2027-03-01T09:00:00Z"}`)
    expect reply.status() == 400 and reply.text_at("field") == "departure"
    expect cora.patch("/turnarounds/none", `{"stand":"B7"}`).status() == 404
  })
}

test "only a coordinator schedules" {
  with_server(() => {
    someone = hire("ann", each("crew", "administrator"))
    expect outcome(someone.post("/turnarounds", `{}`)) == "403 wrong_role"
  })
}

// ## Correcting the aircraft

// A turnaround's aircraft and status, as in "GABCD planned".
fn standing(turnaround: Str) -> Text {
  reply = admin().get(turnaround)
  "{reply.text_at("aircraft")} {reply.text_at("status")}"
}

// Corrects the ramp's turnaround, and returns its standing.
fn Ramp.correct_to(self, aircraft: Str) -> Text {
  reply = correct(@cora, @turnaround, aircraft)
  expect reply.status() == 200 and reply.body == @cora.get(@turnaround).body
  standing(@turnaround)
}

// Takes a new turnaround as far as a status that's open.
fn Ramp.advance(self, turnaround: Str, status: Status) {
  if status is not :planned { complete(@ann, add_task(@cora, turnaround, "fuel")) }
  if status is :cleared { expect step(@cora, turnaround, "clearance") == "200" }
}

// The paths of an aircraft's turnarounds.
fn listed_under(aircraft: Str) -> List<Text> {
  ids = each_of(admin().get("/aircraft/{aircraft}/turnarounds"), "items", "id")
  ids.map(id => "/turnarounds/{id}")
}

fn snapshot(paths: [Str]) -> List<Text> { paths.map(path => admin().get(path).json_at("items")) }

test "a corrected turnaround keeps its claims and is the new aircraft's, after a restart too" {
  with_ramp(ramp => {
    Ramp { cora, ann, turnaround, .. } = ramp
    new_times = json.object().put("arrival", at(tomorrow)).put("departure", at(tomorrow + 60))
    expect cora.patch(turnaround, new_times.finish()).status() == 200
    certify("ann", "ramp", at(tomorrow + 840))
    add_equipment("truck")
    fuel = add_task(cora, turnaround, "fuel")
    expect outcome(claim_for(ann, fuel, tomorrow + 10, tomorrow + 25, ["truck"])) == "201"
    plan = "{turnaround}/tasks"
    kept = [plan[..], "/people/ann/bookings", "/equipment/truck/bookings"]
    before = snapshot(kept)

    reply = cora.patch(turnaround, `{"aircraft":"g-wxyz","stand":"B2"}`)
    expect reply.status() == 200 and "/turnarounds/{reply.text_at("id")}" == turnaround
    expect reply.text_at("stand") == "B2"
    if each(false, true) {
      power_loss()
      start([])
    }

    expect cora.get(turnaround).body == reply.body and standing(turnaround) == "GWXYZ planned"
    expect snapshot(kept) == before
    expect listed_under("G-WXYZ") == [turnaround] and listed_under("G-ABCD").is_empty()
    expect cora.get("{turnaround}/forecast").text_at("aircraft") == "GWXYZ"
    expect each_of(cora.get("/forecasts"), "items", "aircraft") == ["GWXYZ"]
    expect actions("/aircraft/G-WXYZ") == ["aircraft_changed", "turnaround_changed"]
    expect actions("/aircraft/G-ABCD").last() == "aircraft_changed"
  })
}

test "work goes on through a correction, and each aircraft's history has its own part" {
  with_ramp(ramp => {
    fuel = add_task(ramp.cora, ramp.turnaround, "fuel")
    begin(ramp.ann, fuel, until: 10)
    started = ramp.ann.get(fuel)
    expect ramp.correct_to("G-WXYZ") == "GWXYZ under_way"
    expect ramp.ann.get(fuel).body == started.body
    expect step(ramp.ann, fuel, "finish") == "200"

    expect actions("/aircraft/G-ABCD").last_items(2) == ["task_started", "aircraft_changed"]
    expect actions("/aircraft/G-WXYZ") == ["aircraft_changed", "task_finished"]
    expect actions(ramp.turnaround).last_items(3)
      == ["task_started", "aircraft_changed", "task_finished"]
    latest = ramp.ann.get("/aircraft/G-ABCD/history")
    expect latest.text_at("items.0.by") == "cora"
    expect latest.text_at("items.0.detail") == "from GABCD to GWXYZ"
    expect latest.text_at("items.0.about.aircraft") == "GWXYZ"
    expect latest.text_at("items.0.about.former_aircraft") == "GABCD"
  })
}

test "a correction keeps a clearance, and is too late after the departure" {
  with_ramp(ramp => {
    ramp.advance(ramp.turnaround, :cleared)
    expect ramp.correct_to("G-WXYZ") == "GWXYZ cleared"
    expect step(ramp.cora, ramp.turnaround, "departure") == "200"
    expect outcome(correct(ramp.cora, ramp.turnaround, "G-ABCD")) == "409 closed"
    expect standing(ramp.turnaround) == "GWXYZ departed"
  })
}

test "another spelling is no change of aircraft, even of one that's busy or held" {
  with_ramp(ramp => {
    status = each(Status.planned, Status.under_way, Status.cleared)
    ramp.advance(ramp.turnaround, status)
    if status is :under_way { _ = place_hold(ramp.bo, "G-ABCD") }
    expect ramp.correct_to("g abcd") == "GABCD {status}"
    expect not actions("").has("aircraft_changed")
  })
}

test "a bad correction, or one by another role, changes nothing" {
  with_ramp(ramp => {
    before = snapshot(["/turnarounds", "/history"])
    for (field, body) in [
      ("aircraft", `{"aircraft":"G/WXYZ","stand":"B2"}`),
      ("aircraft", `{"aircraft":null}`),
      ("departure", `{"aircraft":"G-WXYZ","departure":"2027-03-01T08:00:00Z"}`),
    ] {
      reply = ramp.cora.patch(ramp.turnaround, body)
      expect reply.status() == 400 and reply.text_at("field") == field
    }

    for client in [ramp.ann, admin()] {
      expect outcome(correct(client, ramp.turnaround, "G-WXYZ")) == "403 wrong_role"
    }

    expect snapshot(["/turnarounds", "/history"]) == before
  })
}

test "a correction can be undone, and is too late after a cancellation" {
  with_ramp(ramp => {
    expect ramp.correct_to("G-WXYZ") == "GWXYZ planned"
    expect ramp.correct_to("G-ABCD") == "GABCD planned"
    expect listed_under("G-ABCD") == [ramp.turnaround] and listed_under("G-WXYZ").is_empty()
    for aircraft in ["G-ABCD", "G-WXYZ"] {
      expect each_of(ramp.ann.get("/aircraft/{aircraft}/history?limit=2"), "items", "detail")
        == ["from GWXYZ to GABCD", "from GABCD to GWXYZ"]
    }

    expect cancel_turnaround(ramp.cora, ramp.turnaround).status() == 200
    expect outcome(correct(ramp.cora, ramp.turnaround, "G-WXYZ")) == "409 closed"
  })
}

// Sends G-WXYZ with another stand, checks that nothing changed, and returns how that ended.
fn Ramp.refusal(self) -> Text {
  before = snapshot(["/turnarounds", "/holds", "/history"])
  reply = @cora.patch(@turnaround, `{"aircraft":"G-WXYZ","stand":"B2"}`)
  expect snapshot(["/turnarounds", "/holds", "/history"]) == before
  outcome(reply)
}

test "a clearance isn't carried over to an aircraft with an open hold" {
  with_ramp(ramp => {
    ramp.advance(ramp.turnaround, :cleared)
    expect step(ramp.bo, place_hold(ramp.bo, "N123"), "release") == "200"
    expect ramp.correct_to("N123") == "N123 cleared"

    hold = place_hold(ramp.bo, "G-WXYZ")
    expect ramp.correct_to("G-WXYZ") == "GWXYZ under_way"
    expect actions("/aircraft/G-WXYZ") == ["hold_placed", "aircraft_changed", "clearance_withdrawn"]
    expect ramp.cora.get("{ramp.turnaround}/forecast").text_at("outlook") == "held"
    expect step(ramp.cora, ramp.turnaround, "departure") == "409 not_cleared"
    expect step(ramp.cora, ramp.turnaround, "clearance") == "409 blocked"
    expect step(ramp.bo, hold, "release") == "200"
    expect step(ramp.cora, ramp.turnaround, "clearance") == "200"
  })
}

test "once work has begun, a correction is no way round a hold" {
  with_ramp(ramp => {
    ramp.advance(ramp.turnaround, each(Status.under_way, Status.cleared))
    hold = place_hold(ramp.bo, "G-ABCD")
    expect ramp.refusal() == "409 aircraft_held"
    expect step(ramp.bo, hold, "release") == "200"
    expect ramp.correct_to("G-WXYZ") == "GWXYZ under_way"
  })
}

test "before work begins, a held aircraft can be replaced, and keeps its hold" {
  with_ramp(ramp => {
    _ = place_hold(ramp.bo, "G-ABCD")
    expect ramp.correct_to("G-WXYZ") == "GWXYZ planned"
    expect each_of(ramp.bo.get("/holds"), "items", "aircraft") == ["GABCD"]
    ramp.advance(ramp.turnaround, :cleared)
    expect ramp.correct_to("G-ABCD") == "GABCD under_way"
  })
}

test "a correction can't give an aircraft two turnarounds that are under way or cleared" {
  with_ramp(ramp => {
    ours = each(Status.planned, Status.under_way, Status.cleared)
    theirs = each(Status.planned, Status.under_way, Status.cleared)
    ramp.advance(ramp.turnaround, ours)
    ramp.advance(schedule(ramp.cora, "G-WXYZ"), theirs)
    if ours is :planned or theirs is :planned {
      expect ramp.correct_to("G-WXYZ") == "GWXYZ {ours}"
    } else {
      expect ramp.refusal() == "409 aircraft_busy"
    }
  })
}

test "two aircraft that are being worked on are swapped by way of a spare registration" {
  with_ramp(ramp => {
    (a, b) = (ramp.turnaround, schedule(ramp.cora, "G-WXYZ"))
    (anns, bos) = (add_task(ramp.cora, a, "fuel"), add_task(ramp.cora, b, "fuel"))
    begin(ramp.ann, anns)
    begin(ramp.bo, bos)
    expect outcome(correct(ramp.cora, a, "G-WXYZ")) == "409 aircraft_busy"

    for (turnaround, aircraft) in [(a, "SPARE"), (b, "G-ABCD"), (a, "G-WXYZ")] {
      reply = correct(ramp.cora, turnaround, aircraft)
      expect reply.status() == 200 and reply.text_at("status") == "under_way"
    }

    expect status_at(anns) == "started" and status_at(bos) == "started"
    expect each_of(ramp.bo.get("/aircraft/SPARE/history"), "items", "detail")
      == ["from SPARE to GWXYZ", "from GABCD to SPARE"]
  })
}

test "a hold on the new aircraft that arrives with a correction wins, whichever is first" {
  with_ramp(ramp => {
    ramp.advance(ramp.turnaround, :cleared)
    _ = simulate(
      only: [],
      () => tasks.all(
        () => correct(ramp.cora, ramp.turnaround, "G-WXYZ"),
        () => place_hold(ramp.bo, "G-WXYZ"),
      ),
    )
    expect standing(ramp.turnaround) == "GWXYZ under_way"
  })
}

test "a correction and a first start can't both get one aircraft under way" {
  with_ramp(ramp => {
    ramp.advance(ramp.turnaround, :cleared)
    task = add_task(ramp.cora, schedule(ramp.cora, "G-WXYZ"), "fuel")
    expect outcome(claim_for(ramp.bo, task, 0, 10)) == "201"
    outcomes = simulate(
      only: [],
      () => tasks.all(
        () => outcome(correct(ramp.cora, ramp.turnaround, "G-WXYZ")),
        () => step(ramp.bo, task, "start"),
      ),
    )
    expect [outcomes.0, outcomes.1].sorted() == ["200", "409 aircraft_busy"]
  })
}
