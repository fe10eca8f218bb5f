import json
import tasks
import time
import server/scenarios { move_clock, Reply, TestClient }
import ./desk {
  actions, add_equipment, add_task, admin, at, begin, cancel_turnaround, certify, claim_for,
  complete, delay_by, each_of, outcome, place_hold, schedule, Staff, step, take_back, tomorrow,
  with_staff,
}

with scenarios

fn clock_of(time: Str) -> Text { time[11..16] }

// Ann and Bo are certified until the end of 9999, and there's a truck.
fn with_airport(scene: fn(Staff)) {
  with_staff(staff => {
    for id in ["ann", "bo"] { certify(id, "ramp", last_second()) }
    add_equipment("truck")
    scene(staff)
  })
}

fn last_second() -> Moment {
  time.parse("9999-12-31T23:59:59Z") else panic("that's a valid time")
}

fn Staff.schedule_between(self, aircraft: Str, arrival: Moment, departure: Moment) -> Text {
  path = schedule(@cora, aircraft)
  body = json.object().put("arrival", arrival).put("departure", departure).finish()
  expect @cora.patch(path, body).status() == 200
  path
}

// Schedules a turnaround that arrives at 09:00 tomorrow and stays that long, and returns its path.
fn Staff.schedule_tomorrow(self, aircraft: Str, minutes: Int) -> Text {
  schedule(@cora, aircraft, tomorrow, tomorrow + minutes)
}

fn Staff.plan(self, turnaround: Str, name: Str, minutes: Int, after: List<Text> = []) -> Text {
  task = add_task(@cora, turnaround, name, after)
  @set_minutes(task, minutes)
  task
}

fn Staff.set_minutes(self, task: Str, minutes: Int) {
  expect @cora.patch(task, json.object().put("minutes", minutes).finish()).status() == 200
}

fn Staff.forecast(self, turnaround: Str) -> Reply { @ann.get("{turnaround}/forecast") }

// Each task, as in "fuel 09:00-09:15 unclaimed no_estimate".
fn Staff.runs(self, turnaround: Str) -> List<Text> {
  reply = @forecast(turnaround)
  List.filled_by(reply.int_at("tasks.size"), i => {
    (start, finish) = (reply.text_at("tasks.{i}.start"), reply.text_at("tasks.{i}.finish"))
    var line = "{reply.text_at("tasks.{i}.name")} {clock_of(start)}-{clock_of(finish)}"
    for warning in json.decode<List<Text>>(reply.json_at("tasks.{i}.warnings")) {
      line += " {warning}"
    }

    line
  })
}

// The outlook, when it's ready and how late that is, as in "late 09:47 +2".
fn Staff.verdict(self, turnaround: Str) -> Text {
  reply = @forecast(turnaround)
  "{reply.text_at("outlook")} {clock_of(reply.text_at("ready_at"))} +{reply.int_at("late_minutes")}"
}

// The critical path, as the paths of its tasks.
fn Staff.critical(self, turnaround: Str) -> List<Text> {
  reply = @forecast(turnaround)
  List.filled_by(reply.int_at("critical_path.size"), i => {
    id = reply.text_at("critical_path.{i}.turnaround")
    "/turnarounds/{id}/tasks/{reply.text_at("critical_path.{i}.task")}"
  })
}

// The paths of the turnarounds on one page of the list.
fn turnarounds_in(page: Reply) -> List<Text> {
  each_of(page, "items", "turnaround").map(id => "/turnarounds/{id}")
}

test "too much work for a turnaround makes it late" {
  with_airport(staff => {
    a = staff.schedule_tomorrow("NA", 45)
    _ = staff.plan(a, "deboard", 10)
    for name in ["fuel", "clean"] { _ = staff.plan(a, name, 15, ["deboard"]) }
    board = staff.plan(a, "board", 22, ["fuel", "clean"])
    expect staff.runs(a) == [
      "deboard 09:00-09:10 unclaimed",
      "clean 09:10-09:25 unclaimed",
      "fuel 09:10-09:25 unclaimed",
      "board 09:25-09:47 unclaimed",
    ]
    expect staff.verdict(a) == "late 09:47 +2"
    expect staff.critical(a) == ["{a}/tasks/deboard", "{a}/tasks/clean", board]

    staff.set_minutes(board, 20)
    expect staff.verdict(a) == "at_risk 09:45 +0"
  })
}

test "a turnaround with no tasks is at risk, and a task with no minutes counts as 15" {
  with_airport(staff => {
    a = staff.schedule_tomorrow("NA", 45)
    reply = staff.forecast(a)
    expect "/turnarounds/{reply.text_at("turnaround")}" == a
    expect ["aircraft", "flight", "stand"].map(field => reply.text_at(field)) == ["NA", "XY1", "A1"]
    expect reply.text_at("departure") == "{at(tomorrow + 45)}"
    expect reply.text_at("as_of").starts_with("2027-03-01T09:00:")
    expect reply.json_at("ready_at") == "null" and reply.int_at("late_minutes") == 0
    expect reply.text_at("outlook") == "at_risk" and reply.json_at("tasks") == "[]"
    expect reply.json_at("critical_path") == "[]"

    _ = add_task(staff.cora, a, "fuel")
    expect staff.runs(a) == ["fuel 09:00-09:15 unclaimed no_estimate"]
    expect staff.forecast("/turnarounds/none").status() == 404
  })
}

test "a truck that runs late at one stand delays another, unless that one can have it first" {
  with_airport(staff => {
    (a, b) = (staff.schedule_tomorrow("NA", 60), staff.schedule_tomorrow("NB", 40))
    deboard = staff.plan(a, "deboard", 14)
    (hers, his) = (staff.plan(a, "fuel", 15, ["deboard"]), staff.plan(b, "fuel", 15))
    expect outcome(claim_for(staff.ann, hers, tomorrow, tomorrow + 15, ["truck"])) == "201"
    expect outcome(claim_for(staff.bo, his, tomorrow + 15, tomorrow + 30, ["truck"])) == "201"
    expect staff.runs(a)[1] == "fuel 09:14-09:29 outside_booking"
    expect staff.runs(b) == ["fuel 09:29-09:44 outside_booking"]
    expect staff.verdict(a) == "at_risk 09:29 +0" and staff.verdict(b) == "late 09:44 +4"
    expect staff.critical(b) == [deboard, hers, his]
    expect turnarounds_in(staff.bo.get("/forecasts")) == [b, a]
    expect turnarounds_in(staff.bo.get("/forecasts?outlook=late")) == [b]

    staff.set_minutes(deboard, 15)
    expect staff.runs(a)[1] == "fuel 09:15-09:30 outside_booking"
    expect staff.runs(b) == ["fuel 09:30-09:45 outside_booking"]

    staff.set_minutes(deboard, 16)
    expect staff.runs(b) == ["fuel 09:15-09:30"] and staff.verdict(b) == "on_time 09:30 +0"
    expect staff.runs(a)[1] == "fuel 09:30-09:45 outside_booking"
    expect staff.critical(a) == [his, hers]
  })
}

test "claims in the wrong order are accepted, and forecast in the order that works" {
  with_airport(staff => {
    a = staff.schedule_tomorrow("NA", 45)
    fuel = staff.plan(a, "fuel", 15)
    board = staff.plan(a, "board", 10, ["fuel"])
    expect outcome(claim_for(staff.ann, board, tomorrow, tomorrow + 10)) == "201"
    expect outcome(claim_for(staff.ann, fuel, tomorrow + 10, tomorrow + 25)) == "201"
    expect staff.runs(a) == ["fuel 09:10-09:25", "board 09:25-09:35 outside_booking"]
    expect staff.verdict(a) == "at_risk 09:35 +0"
  })
}

test "the outlook follows a certification, a hold, a delay and a cancellation" {
  with_airport(staff => {
    a = staff.schedule_tomorrow("NA", 45)
    fuel = staff.plan(a, "fuel", 15)
    expect outcome(claim_for(staff.ann, fuel, tomorrow, tomorrow + 15)) == "201"
    expect staff.verdict(a) == "on_time 09:15 +0"

    certify("ann", "ramp", at(tomorrow))
    expect staff.runs(a) == ["fuel 09:00-09:15 cannot_start"]
    expect staff.verdict(a) == "at_risk 09:15 +0"

    certify("ann", "ramp", last_second())
    hold = place_hold(staff.bo, "NA")
    expect staff.verdict(a) == "held 09:15 +0"

    expect step(staff.bo, hold, "release") == "200"
    expect delay_by(staff.cora, a, 30).status() == 200
    expect staff.runs(a) == ["fuel 09:30-09:45"] and staff.verdict(a) == "on_time 09:45 +0"

    expect cancel_turnaround(staff.cora, a).status() == 200
    expect outcome(staff.forecast(a)) == "409 closed"
    expect turnarounds_in(staff.bo.get("/forecasts")) == []
  })
}

test "a claim can't start without an active crew member, or with equipment out of service" {
  with_airport(staff => {
    a = staff.schedule_tomorrow("NA", 45)
    fuel = staff.plan(a, "fuel", 15)
    expect outcome(claim_for(staff.ann, fuel, tomorrow, tomorrow + 15, ["tug", "truck"])) == "201"
    for (path, broken, mended) in [
      ("/people/ann", `{"is_active":false}`, `{"is_active":true}`),
      ("/people/ann", `{"role":"coordinator"}`, `{"role":"crew"}`),
      ("/equipment/truck", `{"is_in_service":false}`, `{"is_in_service":true}`),
    ] {
      expect admin().patch(path, broken).status() == 200
      expect admin().get("{a}/forecast").json_at("tasks.0.warnings") == `["cannot_start"]`
      expect admin().patch(path, mended).status() == 200
      expect staff.runs(a) == ["fuel 09:00-09:15"]
    }
  })
}

test "a claim can't start while another turnaround has its aircraft" {
  with_airport(staff => {
    (a, b) = (schedule(staff.cora, "NA", 0, 60), staff.schedule_tomorrow("NA", 60))
    (first, next) = (staff.plan(a, "fuel", 10), staff.plan(b, "fuel", 10))
    begin(staff.ann, next)
    expect outcome(staff.ann.delete("{next}/claim")) == "204"
    expect outcome(claim_for(staff.ann, first, 0, 30)) == "201"
    expect staff.runs(a) == ["fuel 09:00-09:10 cannot_start"]
    expect staff.verdict(a) == "at_risk 09:10 +0"

    expect take_back(staff.ann, next) == "204" and staff.verdict(a) == "on_time 09:10 +0"
    expect step(staff.ann, first, "start") == "200"
    expect outcome(claim_for(staff.bo, next, tomorrow, tomorrow + 30)) == "201"
    expect staff.runs(b) == ["fuel 09:00-09:10"] and staff.verdict(b) == "on_time 09:10 +0"
  })
}

test "the other turnaround is expected to leave, but only after its departure and after now" {
  with_airport(staff => {
    (a, b) = (schedule(staff.cora, "NA", 0, 60), schedule(staff.cora, "NA", 60, 180))
    complete(staff.ann, staff.plan(a, "fuel", 10))
    if each(false, true) { expect step(staff.cora, a, "clearance") == "200" }
    next = staff.plan(b, "fuel", 10)
    expect staff.runs(b) == ["fuel 10:00-10:10 unclaimed"]
    expect outcome(claim_for(staff.bo, next, 60, 120)) == "201"
    expect staff.runs(b) == ["fuel 10:00-10:10 cannot_start"]

    later = json.object().put("from", at(60) + 1ms).finish()
    expect outcome(staff.bo.patch("{next}/claim", later)) == "200"
    expect staff.runs(b) == ["fuel 10:00-10:10"]

    move_clock(65m)
    expect staff.runs(b) == ["fuel 10:05-10:15 cannot_start"]
    expect cancel_turnaround(staff.cora, a).status() == 200
    expect staff.runs(b) == ["fuel 10:05-10:15"]
  })
}

test "started work is interrupted if it loses its claimant or its equipment" {
  with_airport(staff => {
    a = schedule(staff.cora, "NA", 0, 60)
    fuel = staff.plan(a, "fuel", 10)
    begin(staff.ann, fuel, ["tug", "truck"])
    was = staff.forecast(a)
    for (path, broken, mended) in [
      ("/equipment/truck", `{"is_in_service":false}`, `{"is_in_service":true}`),
      ("/people/ann", `{"is_active":false}`, `{"is_active":true}`),
      ("/people/ann", `{"role":"coordinator"}`, `{"role":"crew"}`),
    ] {
      expect admin().patch(path, broken).status() == 200
      shown = admin().get("{a}/forecast")
      expect shown.json_at("tasks") == was.json_at("tasks").replace("[]", `["interrupted"]`)
      expect shown.text_at("outlook") == "at_risk"
      expect admin().patch(path, mended).status() == 200
      expect staff.verdict(a) == "on_time 09:10 +0"
    }

    // It can be finished without a certification.
    expect admin().delete("/people/ann/certifications/ramp").status() == 204
    expect staff.runs(a) == ["fuel 09:00-09:10"]

    move_clock(35m)
    expect admin().patch("/equipment/truck", `{"is_in_service":false}`).status() == 200
    expect staff.runs(a) == ["fuel 09:00-09:35 overdue outside_booking interrupted"]
    expect step(staff.ann, fuel, "finish") == "200" and staff.runs(a) == ["fuel 09:00-09:35"]
  })
}

fn moment_at(reply: Reply, field: Str) -> Moment {
  time.parse(reply.text_at(field)) else panic("a reply's times are RFC 3339")
}

test "a started task keeps the truck until it's finished, however long that takes" {
  with_airport(staff => {
    (a, b) = (schedule(staff.cora, "NA"), schedule(staff.cora, "NB"))
    hers = staff.plan(a, "fuel", 10)
    expect outcome(claim_for(staff.ann, hers, 0, 1, ["truck"])) == "201"
    start = moment_at(staff.ann.post("{hers}/start", ""), "work.started_at")
    expect outcome(claim_for(staff.bo, staff.plan(b, "fuel", 5), 1, 6, ["truck"])) == "201"
    expect moment_at(staff.forecast(a), "tasks.0.start") == start
    expect moment_at(staff.forecast(a), "tasks.0.finish") == start + 10m
    expect moment_at(staff.forecast(b), "tasks.0.start") == start + 10m
    expect staff.runs(a) == ["fuel 09:00-09:10 outside_booking"]
    expect staff.runs(b) == ["fuel 09:10-09:15 outside_booking"]
    expect outcome(staff.cora.patch(hers, `{"minutes":20}`)) == "409 task_started"

    move_clock(12m)
    (of_a, of_b) = (staff.forecast(a), staff.forecast(b))
    expect of_a.text_at("tasks.0.finish") == of_a.text_at("as_of")
    expect of_b.text_at("tasks.0.start") == of_b.text_at("as_of")
    expect staff.runs(a) == ["fuel 09:00-09:12 overdue outside_booking"]
    expect staff.critical(b) == [hers, "{b}/tasks/fuel"]

    finish = moment_at(staff.ann.post("{hers}/finish", ""), "work.finished_at")
    move_clock(3m)
    done = staff.forecast(a)
    expect moment_at(done, "tasks.0.start") == start and moment_at(done, "tasks.0.finish") == finish
    expect done.text_at("tasks.0.status") == "done" and staff.runs(a) == ["fuel 09:00-09:12"]
    expect staff.critical(a) == [] and staff.critical(b) == ["{b}/tasks/fuel"]

    expect step(staff.cora, a, "clearance") == "200" and staff.verdict(a) == "on_time 09:12 +0"
    expect step(staff.cora, a, "departure") == "200" and outcome(staff.forecast(a)) == "409 closed"
  })
}

test "the arrival holds tasks back only until one has started" {
  with_airport(staff => {
    a = staff.schedule_between("NA", at(30), at(60))
    early = staff.plan(a, "chocks", 5)
    _ = staff.plan(a, "fuel", 10)
    expect outcome(claim_for(staff.ann, early, 0, 40)) == "201"
    expect staff.runs(a) == ["chocks 09:30-09:35", "fuel 09:30-09:40 unclaimed"]
    expect step(staff.ann, early, "start") == "200"
    expect staff.runs(a) == ["chocks 09:00-09:05", "fuel 09:00-09:10 unclaimed"]
  })
}

test "being late by any part of a minute counts as a whole one" {
  with_airport(staff => {
    for (short, expected) in [(0s, 0), (1us, 1), (1m, 1), (61s, 2)] {
      a = staff.schedule_between("NA", at(tomorrow), at(tomorrow + 15) - short)
      _ = staff.plan(a, "fuel", 15)
      expect staff.forecast(a).int_at("late_minutes") == expected
    }
  })
}

test "a time past 9999 shows as its last second, and is still late" {
  with_airport(staff => {
    a = staff.schedule_between("NA", last_second() - 10m, last_second())
    _ = staff.plan(a, "fuel", 15)
    _ = staff.plan(a, "board", 20, ["fuel"])
    reply = staff.forecast(a)
    expect each_of(reply, "tasks", "name") == ["fuel", "board"]
    expect moment_at(reply, "tasks.0.start") == last_second() - 10m
    for field in ["tasks.0.finish", "tasks.1.start", "tasks.1.finish", "ready_at"] {
      expect moment_at(reply, field) == last_second()
    }

    expect staff.verdict(a) == "late 23:59 +25"
  })
}

test "past 9999, warnings and the critical path go by the true times" {
  with_airport(staff => {
    a = staff.schedule_between("NA", last_second() - 10m, last_second())
    (fuel, water) = (staff.plan(a, "fuel", 15), staff.plan(a, "water", 20))
    body = json.object().put("until", last_second()).finish()
    expect outcome(staff.ann.post("{fuel}/claim", body)) == "201"
    expect staff.runs(a) == ["fuel 23:49-23:59 outside_booking", "water 23:49-23:59 unclaimed"]
    expect staff.critical(a) == [water]
  })
}

test "a tie in the critical path goes to the least turnaround id, and then the least name" {
  with_airport(staff => {
    turnarounds = [staff.schedule_tomorrow("NA", 60), staff.schedule_tomorrow("NB", 60)].sorted()
    _ = staff.plan(turnarounds[0], "a-bystander", 15)
    towing = staff.plan(turnarounds[0], "tow", 15)
    expect outcome(claim_for(staff.ann, towing, tomorrow, tomorrow + 15, ["tug"])) == "201"
    _ = staff.plan(turnarounds[1], "clean", 15)
    for name in ["load", "water"] { _ = staff.plan(turnarounds[1], name, 5, ["clean"]) }
    loading = "{turnarounds[1]}/tasks/load"
    expect outcome(claim_for(staff.bo, loading, tomorrow + 15, tomorrow + 20, ["tug"])) == "201"
    expect staff.critical(turnarounds[1]) == [towing, loading]

    // Now it finishes before the loading starts, and not just as it does.
    staff.set_minutes(towing, 14)
    expect staff.critical(turnarounds[1]) == ["{turnarounds[1]}/tasks/clean", loading]
  })
}

test "the list is paged by departure and then id, with or without a filter" {
  with_airport(staff => {
    tied = ["N1", "N2", "N1", "N3", "N1"].map(aircraft => staff.schedule_tomorrow(aircraft, 60))
    first = staff.schedule_tomorrow("N4", 30)
    _ = place_hold(staff.bo, "n-1")
    for (filter, expected) in [
      ("", [first] + tied.sorted()),
      ("held", [tied[0], tied[2], tied[4]].sorted()),
      ("on_time", []),
    ] {
      var found = List<Text>(), cursor = ""
      loop {
        page = staff.bo.get("/forecasts?outlook={filter}&limit=2&cursor={cursor}")
        found += turnarounds_in(page)
        if page.json_at("next") == "null" { break }
        expect page.int_at("items.size") == 2
        cursor = page.text_at("next")
      }

      expect found == expected
    }

    item = staff.bo.get("/forecasts").json_at("items.0")
    expect item.contains(`"ready_at":null`) and not item.contains("tasks")
    expect not item.contains("critical_path")
    expect staff.bo.get("/forecasts?outlook=early").text_at("field") == "outlook"
  })
}

test "after the clock is set back, a task still waits for the real finish of the one before" {
  with_airport(staff => {
    (a, b) = (schedule(staff.cora, "NA"), schedule(staff.cora, "NB"))
    fuel = staff.plan(a, "fuel", 5)
    _ = staff.plan(a, "board", 5, ["fuel"])
    expect outcome(claim_for(staff.ann, fuel, 0, 1, ["truck"])) == "201"
    expect outcome(claim_for(staff.bo, staff.plan(b, "fuel", 5), 1, 30, ["truck"])) == "201"
    expect outcome(claim_for(staff.ann, staff.plan(b, "clean", 5), 1, 30)) == "201"
    expect step(staff.ann, fuel, "start") == "200"
    move_clock(20m)
    expect step(staff.ann, fuel, "finish") == "200"
    move_clock(-15m)
    expect staff.runs(a) == ["fuel 09:00-09:20", "board 09:20-09:25 unclaimed"]
    expect staff.runs(b) == ["clean 09:20-09:25", "fuel 09:20-09:25"]
  })
}

test "a forecast that races a finish keeps the tasks in order" {
  with_airport(staff => {
    a = schedule(staff.cora, "NA")
    fuel = staff.plan(a, "fuel", 5)
    _ = staff.plan(a, "board", 5, ["fuel"])
    begin(staff.ann, fuel, until: 5)
    replies = tasks.map_index(6, i => {
      if i == 2 { staff.ann.post("{fuel}/finish", "") } else { staff.bo.get("{a}/forecast") }
    })

    expect replies.all(reply => reply.status() == 200)
    for reply in replies[..2] + replies[3..] {
      expect each_of(reply, "tasks", "name") == ["fuel", "board"]
      expect moment_at(reply, "tasks.1.start")
        == max(moment_at(reply, "tasks.0.finish"), moment_at(reply, "as_of"))
    }
  })
}

test "a forecast is only advice" {
  with_airport(staff => {
    a = staff.schedule_between("NA", at(0), at(1))
    fuel = staff.plan(a, "fuel", 1440)
    history = actions("")
    expect staff.forecast(a).text_at("outlook") == "late"
    expect turnarounds_in(staff.bo.get("/forecasts")) == [a] and actions("") == history

    move_clock(5m)
    complete(staff.ann, fuel)
    expect staff.verdict(a) == "late 09:05 +5"
    for last in ["clearance", "departure"] { expect step(staff.cora, a, last) == "200" }
  })
}
