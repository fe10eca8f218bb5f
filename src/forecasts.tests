import tasks
import time
import server/scenarios { move_clock, Reply, TestClient }
import ./desk {
  actions, add_equipment, add_task, admin, at, begin, cancel_turnaround, certify, claim_for,
  complete, delay_by, each_of, outcome, place_hold, Ramp, schedule, step, take_back, tomorrow,
  with_ramp,
}

with scenarios

fn clock_of(time: Str) -> Text { time[11..16] }

// Ann and Bo are certified until the end of 9999, and there's a truck.
fn with_airport(scene: fn(Ramp)) {
  with_ramp(ramp => {
    expect cancel_turnaround(ramp.cora, ramp.turnaround).status() == 200
    for id in ["ann", "bo"] { certify(id, "ramp", last_second()) }
    add_equipment("truck")
    scene(ramp)
  })
}

fn last_second() -> Moment {
  time.parse("9999-12-31T23:59:59Z") else panic("that's a valid time")
}

fn Ramp.stop_between(self, aircraft: Str, arrival: Moment, departure: Moment) -> Text {
  path = schedule(@cora, aircraft)
  body = json.object().put("arrival", arrival).put("departure", departure).finish()
  expect @cora.patch(path, body).status() == 200
  path
}

// Schedules a turnaround that arrives at 09:00 tomorrow and stays that long, and returns its path.
fn Ramp.schedule_tomorrow(self, aircraft: Str, minutes: Int) -> Text {
  schedule(@cora, aircraft, tomorrow, tomorrow + minutes)
}

fn Ramp.plan(self, stop: Str, name: Str, minutes: Int, after: List<Text> = []) -> Text {
  task = add_task(@cora, stop, name, after)
  @set_minutes(task, minutes)
  task
}

fn Ramp.set_minutes(self, task: Str, minutes: Int) {
  expect @cora.patch(task, json.object().put("minutes", minutes).finish()).status() == 200
}

fn Ramp.forecast(self, stop: Str) -> Reply { @ann.get("{stop}/forecast") }

// Each task, as in "fuel 09:00-09:15 unclaimed no_estimate".
fn Ramp.runs(self, stop: Str) -> List<Text> {
  reply = @forecast(stop)
  List.filled_by(reply.int_at("tasks.size"), i => {
    (start, finish) = (reply.text_at("tasks.{i}.start"), reply.text_at("tasks.{i}.finish"))
    var line = "{reply.text_at("tasks.{i}.name")} {clock_of(start)}-{clock_of(finish)}"
    for warning in json.decode<List<Text>>(reply.json_at("tasks.{i}.warnings")) {
      line += " {warning}"
    }

    line
  })
}

// The outlook, when it's ready and how late that is, as in "late 09:47 +2".
fn Ramp.verdict(self, stop: Str) -> Text {
  reply = @forecast(stop)
  "{reply.text_at("outlook")} {clock_of(reply.text_at("ready_at"))} +{reply.int_at("late_minutes")}"
}

// The critical path, as the paths of its tasks.
fn Ramp.critical(self, stop: Str) -> List<Text> {
  reply = @forecast(stop)
  List.filled_by(reply.int_at("critical_path.size"), i => {
    id = reply.text_at("critical_path.{i}.turnaround")
    "/turnarounds/{id}/tasks/{reply.text_at("critical_path.{i}.task")}"
  })
}

// The paths of the turnarounds on one page of the list.
fn stops_in(page: Reply) -> List<Text> {
  each_of(page, "items", "turnaround").map(id => "/turnarounds/{id}")
}

test "too much work for a stop makes it late" {
  with_airport(ramp => {
    a = ramp.schedule_tomorrow("NA", 45)
    _ = ramp.plan(a, "deboard", 10)
    for name in ["fuel", "clean"] { _ = ramp.plan(a, name, 15, ["deboard"]) }
    board = ramp.plan(a, "board", 22, ["fuel", "clean"])
    expect ramp.runs(a) == [
      "deboard 09:00-09:10 unclaimed",
      "clean 09:10-09:25 unclaimed",
      "fuel 09:10-09:25 unclaimed",
      "board 09:25-09:47 unclaimed",
    ]
    expect ramp.verdict(a) == "late 09:47 +2"
    expect ramp.critical(a) == ["{a}/tasks/deboard", "{a}/tasks/clean", board]

    ramp.set_minutes(board, 20)
    expect ramp.verdict(a) == "at_risk 09:45 +0"
  })
}

test "a turnaround with no tasks is at risk, and a task with no minutes counts as 15" {
  with_airport(ramp => {
    a = ramp.schedule_tomorrow("NA", 45)
    reply = ramp.forecast(a)
    expect "/turnarounds/{reply.text_at("turnaround")}" == a
    expect ["aircraft", "flight", "stand"].map(field => reply.text_at(field)) == ["NA", "XY1", "A1"]
    expect reply.text_at("departure") == "{at(tomorrow + 45)}"
    expect reply.text_at("as_of").starts_with("2027-03-01T09:00:")
    expect reply.json_at("ready_at") == "null" and reply.int_at("late_minutes") == 0
    expect reply.text_at("outlook") == "at_risk" and reply.json_at("tasks") == "[]"
    expect reply.json_at("critical_path") == "[]"

    _ = add_task(ramp.cora, a, "fuel")
    expect ramp.runs(a) == ["fuel 09:00-09:15 unclaimed no_estimate"]
    expect ramp.forecast("/turnarounds/none").status() == 404
  })
}

test "a truck that runs late at one stand delays another, unless that one can have it first" {
  with_airport(ramp => {
    (a, b) = (ramp.schedule_tomorrow("NA", 60), ramp.schedule_tomorrow("NB", 40))
    deboard = ramp.plan(a, "deboard", 14)
    (hers, his) = (ramp.plan(a, "fuel", 15, ["deboard"]), ramp.plan(b, "fuel", 15))
    expect outcome(claim_for(ramp.ann, hers, tomorrow, tomorrow + 15, ["truck"])) == "201"
    expect outcome(claim_for(ramp.bo, his, tomorrow + 15, tomorrow + 30, ["truck"])) == "201"
    expect ramp.runs(a)[1] == "fuel 09:14-09:29 outside_booking"
    expect ramp.runs(b) == ["fuel 09:29-09:44 outside_booking"]
    expect ramp.verdict(a) == "at_risk 09:29 +0" and ramp.verdict(b) == "late 09:44 +4"
    expect ramp.critical(b) == [deboard, hers, his]
    expect stops_in(ramp.bo.get("/forecasts")) == [b, a]
    expect stops_in(ramp.bo.get("/forecasts?outlook=late")) == [b]

    ramp.set_minutes(deboard, 15)
    expect ramp.runs(a)[1] == "fuel 09:15-09:30 outside_booking"
    expect ramp.runs(b) == ["fuel 09:30-09:45 outside_booking"]

    ramp.set_minutes(deboard, 16)
    expect ramp.runs(b) == ["fuel 09:15-09:30"] and ramp.verdict(b) == "on_time 09:30 +0"
    expect ramp.runs(a)[1] == "fuel 09:30-09:45 outside_booking"
    expect ramp.critical(a) == [his, hers]
  })
}

test "claims in the wrong order are accepted, and forecast in the order that works" {
  with_airport(ramp => {
    a = ramp.schedule_tomorrow("NA", 45)
    fuel = ramp.plan(a, "fuel", 15)
    board = ramp.plan(a, "board", 10, ["fuel"])
    expect outcome(claim_for(ramp.ann, board, tomorrow, tomorrow + 10)) == "201"
    expect outcome(claim_for(ramp.ann, fuel, tomorrow + 10, tomorrow + 25)) == "201"
    expect ramp.runs(a) == ["fuel 09:10-09:25", "board 09:25-09:35 outside_booking"]
    expect ramp.verdict(a) == "at_risk 09:35 +0"
  })
}

test "the outlook follows a certification, a hold, a delay and a cancellation" {
  with_airport(ramp => {
    a = ramp.schedule_tomorrow("NA", 45)
    fuel = ramp.plan(a, "fuel", 15)
    expect outcome(claim_for(ramp.ann, fuel, tomorrow, tomorrow + 15)) == "201"
    expect ramp.verdict(a) == "on_time 09:15 +0"

    certify("ann", "ramp", at(tomorrow))
    expect ramp.runs(a) == ["fuel 09:00-09:15 cannot_start"]
    expect ramp.verdict(a) == "at_risk 09:15 +0"

    certify("ann", "ramp", last_second())
    hold = place_hold(ramp.bo, "NA")
    expect ramp.verdict(a) == "held 09:15 +0"

    expect step(ramp.bo, hold, "release") == "200"
    expect delay_by(ramp.cora, a, 30).status() == 200
    expect ramp.runs(a) == ["fuel 09:30-09:45"] and ramp.verdict(a) == "on_time 09:45 +0"

    expect cancel_turnaround(ramp.cora, a).status() == 200
    expect outcome(ramp.forecast(a)) == "409 closed"
    expect stops_in(ramp.bo.get("/forecasts")) == []
  })
}

test "a claim can't start without an active crew member, or with equipment out of service" {
  with_airport(ramp => {
    a = ramp.schedule_tomorrow("NA", 45)
    fuel = ramp.plan(a, "fuel", 15)
    expect outcome(claim_for(ramp.ann, fuel, tomorrow, tomorrow + 15, ["tug", "truck"])) == "201"
    for (path, broken, mended) in [
      ("/people/ann", `{"is_active":false}`, `{"is_active":true}`),
      ("/people/ann", `{"role":"coordinator"}`, `{"role":"crew"}`),
      ("/equipment/truck", `{"is_in_service":false}`, `{"is_in_service":true}`),
    ] {
      expect admin().patch(path, broken).status() == 200
      expect admin().get("{a}/forecast").json_at("tasks.0.warnings") == `["cannot_start"]`
      expect admin().patch(path, mended).status() == 200
      expect ramp.runs(a) == ["fuel 09:00-09:15"]
    }
  })
}

test "a claim can't start while another turnaround has its aircraft" {
  with_airport(ramp => {
    (a, b) = (schedule(ramp.cora, "NA", 0, 60), ramp.schedule_tomorrow("NA", 60))
    (first, next) = (ramp.plan(a, "fuel", 10), ramp.plan(b, "fuel", 10))
    begin(ramp.ann, next)
    expect outcome(ramp.ann.delete("{next}/claim")) == "204"
    expect outcome(claim_for(ramp.ann, first, 0, 30)) == "201"
    expect ramp.runs(a) == ["fuel 09:00-09:10 cannot_start"]
    expect ramp.verdict(a) == "at_risk 09:10 +0"

    expect take_back(ramp.ann, next) == "204" and ramp.verdict(a) == "on_time 09:10 +0"
    expect step(ramp.ann, first, "start") == "200"
    expect outcome(claim_for(ramp.bo, next, tomorrow, tomorrow + 30)) == "201"
    expect ramp.runs(b) == ["fuel 09:00-09:10"] and ramp.verdict(b) == "on_time 09:10 +0"
  })
}

test "the other turnaround is expected to leave, but only after its departure and after now" {
  with_airport(ramp => {
    (a, b) = (schedule(ramp.cora, "NA", 0, 60), schedule(ramp.cora, "NA", 60, 180))
    complete(ramp.ann, ramp.plan(a, "fuel", 10))
    if each(false, true) { expect step(ramp.cora, a, "clearance") == "200" }
    next = ramp.plan(b, "fuel", 10)
    expect ramp.runs(b) == ["fuel 10:00-10:10 unclaimed"]
    expect outcome(claim_for(ramp.bo, next, 60, 120)) == "201"
    expect ramp.runs(b) == ["fuel 10:00-10:10 cannot_start"]

    later = json.object().put("from", at(60) + 1ms).finish()
    expect outcome(ramp.bo.patch("{next}/claim", later)) == "200"
    expect ramp.runs(b) == ["fuel 10:00-10:10"]

    move_clock(65m)
    expect ramp.runs(b) == ["fuel 10:05-10:15 cannot_start"]
    expect cancel_turnaround(ramp.cora, a).status() == 200
    expect ramp.runs(b) == ["fuel 10:05-10:15"]
  })
}

test "started work is interrupted if it loses its claimant or its equipment" {
  with_airport(ramp => {
    a = schedule(ramp.cora, "NA", 0, 60)
    fuel = ramp.plan(a, "fuel", 10)
    begin(ramp.ann, fuel, ["tug", "truck"])
    was = ramp.forecast(a)
    for (path, broken, mended) in [
      ("/equipment/truck", `{"is_in_service":false}`, `{"is_in_service":true}`),
      ("/people/ann", `{"is_active":false}`, `{"is_active":true}`),
      ("/people/ann", `{"role":"coordinator"}`, `{"role":"crew"}`),
    ] {
      expect admin().patch(path, broken).status() == 200
      shown = admin().get("{a}/forecast")
      expect shown.json_at("tasks") == was.json_at("tasks").replace("[]", `["interrupted"]`)
      expect shown.text_at("outlook") == "at_risk"
      expect admin().patch(path, mended).status() == 200
      expect ramp.verdict(a) == "on_time 09:10 +0"
    }

    // It can be finished without a certification.
    expect admin().delete("/people/ann/certifications/ramp").status() == 204
    expect ramp.runs(a) == ["fuel 09:00-09:10"]

    move_clock(35m)
    expect admin().patch("/equipment/truck", `{"is_in_service":false}`).status() == 200
    expect ramp.runs(a) == ["fuel 09:00-09:35 overdue outside_booking interrupted"]
    expect step(ramp.ann, fuel, "finish") == "200" and ramp.runs(a) == ["fuel 09:00-09:35"]
  })
}

fn moment_at(reply: Reply, field: Str) -> Moment {
  time.parse(reply.text_at(field)) else panic("a reply's times are RFC 3339")
}

test "a started task keeps the truck until it's finished, however long that takes" {
  with_airport(ramp => {
    (a, b) = (schedule(ramp.cora, "NA"), schedule(ramp.cora, "NB"))
    hers = ramp.plan(a, "fuel", 10)
    expect outcome(claim_for(ramp.ann, hers, 0, 1, ["truck"])) == "201"
    start = moment_at(ramp.ann.post("{hers}/start", ""), "work.started_at")
    expect outcome(claim_for(ramp.bo, ramp.plan(b, "fuel", 5), 1, 6, ["truck"])) == "201"
    expect moment_at(ramp.forecast(a), "tasks.0.start") == start
    expect moment_at(ramp.forecast(a), "tasks.0.finish") == start + 10m
    expect moment_at(ramp.forecast(b), "tasks.0.start") == start + 10m
    expect ramp.runs(a) == ["fuel 09:00-09:10 outside_booking"]
    expect ramp.runs(b) == ["fuel 09:10-09:15 outside_booking"]
    expect outcome(ramp.cora.patch(hers, `{"minutes":20}`)) == "409 task_started"

    move_clock(12m)
    (of_a, of_b) = (ramp.forecast(a), ramp.forecast(b))
    expect of_a.text_at("tasks.0.finish") == of_a.text_at("as_of")
    expect of_b.text_at("tasks.0.start") == of_b.text_at("as_of")
    expect ramp.runs(a) == ["fuel 09:00-09:12 overdue outside_booking"]
    expect ramp.critical(b) == [hers, "{b}/tasks/fuel"]

    finish = moment_at(ramp.ann.post("{hers}/finish", ""), "work.finished_at")
    move_clock(3m)
    done = ramp.forecast(a)
    expect moment_at(done, "tasks.0.start") == start and moment_at(done, "tasks.0.finish") == finish
    expect done.text_at("tasks.0.status") == "done" and ramp.runs(a) == ["fuel 09:00-09:12"]
    expect ramp.critical(a) == [] and ramp.critical(b) == ["{b}/tasks/fuel"]

    expect step(ramp.cora, a, "clearance") == "200" and ramp.verdict(a) == "on_time 09:12 +0"
    expect step(ramp.cora, a, "departure") == "200" and outcome(ramp.forecast(a)) == "409 closed"
  })
}

test "the arrival holds tasks back only until one has started" {
  with_airport(ramp => {
    a = ramp.stop_between("NA", at(30), at(60))
    early = ramp.plan(a, "chocks", 5)
    _ = ramp.plan(a, "fuel", 10)
    expect outcome(claim_for(ramp.ann, early, 0, 40)) == "201"
    expect ramp.runs(a) == ["chocks 09:30-09:35", "fuel 09:30-09:40 unclaimed"]
    expect step(ramp.ann, early, "start") == "200"
    expect ramp.runs(a) == ["chocks 09:00-09:05", "fuel 09:00-09:10 unclaimed"]
  })
}

test "being late by any part of a minute counts as a whole one" {
  with_airport(ramp => {
    for (short, expected) in [(0s, 0), (1us, 1), (1m, 1), (61s, 2)] {
      a = ramp.stop_between("NA", at(tomorrow), at(tomorrow + 15) - short)
      _ = ramp.plan(a, "fuel", 15)
      expect ramp.forecast(a).int_at("late_minutes") == expected
    }
  })
}

test "a time past 9999 shows as its last second, and is still late" {
  with_airport(ramp => {
    a = ramp.stop_between("NA", last_second() - 10m, last_second())
    _ = ramp.plan(a, "fuel", 15)
    _ = ramp.plan(a, "board", 20, ["fuel"])
    reply = ramp.forecast(a)
    expect each_of(reply, "tasks", "name") == ["fuel", "board"]
    expect moment_at(reply, "tasks.0.start") == last_second() - 10m
    for field in ["tasks.0.finish", "tasks.1.start", "tasks.1.finish", "ready_at"] {
      expect moment_at(reply, field) == last_second()
    }

    expect ramp.verdict(a) == "late 23:59 +25"
  })
}

test "past 9999, warnings and the critical path go by the true times" {
  with_airport(ramp => {
    a = ramp.stop_between("NA", last_second() - 10m, last_second())
    (fuel, water) = (ramp.plan(a, "fuel", 15), ramp.plan(a, "water", 20))
    body = json.object().put("until", last_second()).finish()
    expect outcome(ramp.ann.post("{fuel}/claim", body)) == "201"
    expect ramp.runs(a) == ["fuel 23:49-23:59 outside_booking", "water 23:49-23:59 unclaimed"]
    expect ramp.critical(a) == [water]
  })
}

test "a tie in the critical path goes to the least turnaround id, and then the least name" {
  with_airport(ramp => {
    stops = [ramp.schedule_tomorrow("NA", 60), ramp.schedule_tomorrow("NB", 60)].sorted()
    _ = ramp.plan(stops[0], "a-bystander", 15)
    towing = ramp.plan(stops[0], "tow", 15)
    expect outcome(claim_for(ramp.ann, towing, tomorrow, tomorrow + 15, ["tug"])) == "201"
    _ = ramp.plan(stops[1], "clean", 15)
    for name in ["load", "water"] { _ = ramp.plan(stops[1], name, 5, ["clean"]) }
    loading = "{stops[1]}/tasks/load"
    expect outcome(claim_for(ramp.bo, loading, tomorrow + 15, tomorrow + 20, ["tug"])) == "201"
    expect ramp.critical(stops[1]) == [towing, loading]

    // Now it finishes before the loading starts, and not just as it does.
    ramp.set_minutes(towing, 14)
    expect ramp.critical(stops[1]) == ["{stops[1]}/tasks/clean", loading]
  })
}

test "the list is paged by departure and then id, with or without a filter" {
  with_airport(ramp => {
    tied = ["N1", "N2", "N1", "N3", "N1"].map(aircraft => ramp.schedule_tomorrow(aircraft, 60))
    first = ramp.schedule_tomorrow("N4", 30)
    _ = place_hold(ramp.bo, "n-1")
    for (filter, expected) in [
      ("", [first] + tied.sorted()),
      ("held", [tied[0], tied[2], tied[4]].sorted()),
      ("on_time", []),
    ] {
      var found = List<Text>(), cursor = ""
      loop {
        page = ramp.bo.get("/forecasts?outlook={filter}&limit=2&cursor={cursor}")
        found += stops_in(page)
        if page.json_at("next") == "null" { break }
        expect page.int_at("items.size") == 2
        cursor = page.text_at("next")
      }

      expect found == expected
    }

    item = ramp.bo.get("/forecasts").json_at("items.0")
    expect item.contains(`"ready_at":null`) and not item.contains("tasks")
    expect not item.contains("critical_path")
    expect ramp.bo.get("/forecasts?outlook=early").text_at("field") == "outlook"
  })
}

test "after the clock is set back, a task still waits for the real finish of the one before" {
  with_airport(ramp => {
    (a, b) = (schedule(ramp.cora, "NA"), schedule(ramp.cora, "NB"))
    fuel = ramp.plan(a, "fuel", 5)
    _ = ramp.plan(a, "board", 5, ["fuel"])
    expect outcome(claim_for(ramp.ann, fuel, 0, 1, ["truck"])) == "201"
    expect outcome(claim_for(ramp.bo, ramp.plan(b, "fuel", 5), 1, 30, ["truck"])) == "201"
    expect outcome(claim_for(ramp.ann, ramp.plan(b, "clean", 5), 1, 30)) == "201"
    expect step(ramp.ann, fuel, "start") == "200"
    move_clock(20m)
    expect step(ramp.ann, fuel, "finish") == "200"
    move_clock(-15m)
    expect ramp.runs(a) == ["fuel 09:00-09:20", "board 09:20-09:25 unclaimed"]
    expect ramp.runs(b) == ["clean 09:20-09:25", "fuel 09:20-09:25"]
  })
}

test "a forecast that races a finish keeps the tasks in order" {
  with_airport(ramp => {
    a = schedule(ramp.cora, "NA")
    fuel = ramp.plan(a, "fuel", 5)
    _ = ramp.plan(a, "board", 5, ["fuel"])
    begin(ramp.ann, fuel, until: 5)
    replies = tasks.map_index(6, i => {
      if i == 2 { ramp.ann.post("{fuel}/finish", "") } else { ramp.bo.get("{a}/forecast") }
    })

    expect replies.all(reply => reply.status() == 200)
    for reply in replies[..2] + replies[3..] {
      expect each_of(reply, "tasks", "name") == ["fuel", "board"]
      expect moment_at(reply, "tasks.1.start")
        == max(moment_at(reply, "tasks.0.finish"), moment_at(reply, "as_of"))
    }
  })
}

test "a forecast is only advice" {
  with_airport(ramp => {
    a = ramp.stop_between("NA", at(0), at(1))
    fuel = ramp.plan(a, "fuel", 1440)
    history = actions("")
    expect ramp.forecast(a).text_at("outlook") == "late"
    expect stops_in(ramp.bo.get("/forecasts")) == [a] and actions("") == history

    move_clock(5m)
    complete(ramp.ann, fuel)
    expect ramp.verdict(a) == "late 09:05 +5"
    for last in ["clearance", "departure"] { expect step(ramp.cora, a, last) == "200" }
  })
}
