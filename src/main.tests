// Tests of the whole server. The first two find each route by themselves, including any new one.
import tasks
import time
import server/access_test { Customer }
import server/request_search
import server/scenarios { Reply, TestClient }
import ./desk {
  actions, add_equipment, add_task, admin, at, begin, certify, claim_for, complete, hire, invite,
  outcome, place_hold, schedule, status_at, step, take_back, with_ramp, with_server,
}

with scenarios

// Hires one person for each role, and takes turnarounds through each of their stages.
fn set_up_staff(name: Str) -> Customer {
  (boss, coordinator) = (hire("{name}-admin", "administrator"), hire("{name}-coord", "coordinator"))
  (crew, mate) = (hire("{name}-crew", "crew"), hire("{name}-mate", "crew"))
  for person in [crew, mate] { certify(person.name, "ramp", at(900)) }
  certify(crew.name, "fuel", at(900))
  expect admin().delete("/people/{crew.name}/certifications/fuel").status() == 204
  (tug, belt) = ("{name}-tug", "{name}-belt")
  for id in [tug, belt] { add_equipment(id) }

  aircraft = name.first_bytes(8)
  gone = schedule(coordinator, "{aircraft}1")
  complete(crew, add_task(coordinator, gone, "a"))
  expect step(coordinator, gone, "clearance") == "200"
  expect coordinator.delete("{gone}/clearance").status() == 204
  for last in ["clearance", "departure"] { expect step(coordinator, gone, last) == "200" }

  ready = schedule(coordinator, "{aircraft}1")
  complete(crew, add_task(coordinator, ready, "a"))
  expect step(crew, place_hold(crew, "{aircraft}1"), "release") == "200"
  expect step(coordinator, ready, "clearance") == "200"

  busy = schedule(coordinator, "{aircraft}2")
  (a, b) = (add_task(coordinator, busy, "a"), add_task(coordinator, busy, "b", ["a"]))
  c = add_task(coordinator, busy, "c")
  expect coordinator.patch(c, `{"prerequisites":["a","b"]}`).status() == 200
  expect outcome(claim_for(mate, c, 50, 60, [tug, belt])) == "201"
    and mate.delete("{c}/claim").status() == 204
  begin(crew, a)
  expect take_back(crew, a) == "204"
  begin(crew, a, [tug], until: 20)
  expect outcome(claim_for(mate, b, 20, 30, [tug])) == "201"
  expect outcome(mate.patch("{b}/claim", `{"until":"2027-03-01T09:40:00Z"}`)) == "200"
  _ = place_hold(mate, "{aircraft}2")

  invitee = invite("{name}-new", "crew")
  Customer {
    people: [boss, coordinator, crew, mate, invitee],
    refused: [
      (invitee, "/* except /token /healthz"),
      (crew, "POST PUT PATCH DELETE /people/* /equipment/*"),
      (coordinator, "POST PUT PATCH DELETE /people/* /equipment/*"),
      (boss, "POST PUT PATCH DELETE /turnarounds/*"),
      (crew, "POST PUT PATCH DELETE /turnarounds/* except {crew_routes}"),
      (coordinator, "POST PATCH {crew_routes}"),
      (coordinator, "DELETE /turnarounds/:id/tasks/:name/start"),
    ],
  }
}

const crew_routes = "/turnarounds/:id/tasks/:name/claim /turnarounds/:id/tasks/:name/start /turnarounds/:id/tasks/:name/finish"

// All of the staff work together, so this is about roles, and about callers who aren't signed in.
test "each route refuses those whose work it isn't" {
  set_time_limit(5m)
  access_test.run(with_server, set_up_staff, [:shared("/*")])
}

// The search sends its set-up again for every short run, so this one is as small as it can be.
fn set_up_one_aircraft(name: Str) -> Customer {
  (coordinator, crew) = (hire("{name}-coord", "coordinator"), hire("{name}-crew", "crew"))
  certify(crew.name, "ramp", at(900))
  add_equipment("{name}-tug")
  gone = schedule(coordinator, name.first_bytes(8))
  complete(crew, add_task(coordinator, gone, "a"))
  expect step(coordinator, gone, "clearance") == "200"
  expect coordinator.delete("{gone}/clearance").status() == 204
  for last in ["clearance", "departure"] { expect step(coordinator, gone, last) == "200" }

  turnaround = schedule(coordinator, name.first_bytes(8))
  complete(crew, add_task(coordinator, turnaround, "a"))
  expect step(coordinator, turnaround, "clearance") == "200"
  expect step(crew, place_hold(crew, name.first_bytes(8)), "release") == "200"
  task = add_task(coordinator, turnaround, "b", ["a"])
  expect outcome(claim_for(crew, task, 0, 20, ["{name}-tug"])) == "201"
  Customer { people: [coordinator, crew, admin(), invite("{name}-new", "crew")] }
}

// A seed takes many seconds, so all 128 would be too slow for the gate.
type FewSeeds = request_search.Seed where it < 8

test "no sequence of requests breaks a rule, panics or gets a 500" (seed: FewSeeds) {
  set_time_limit(10m)
  request_search.run(with_server, seed, set_up_one_aircraft, requests: 400)
}

// An offset or a leap second can take these just past either end of the years 0 to 9999.
const earliest_times: List<Text> = [
  "0000-01-01T00:00:00", "0000-01-01T00:00:59.999999", "0000-01-01T23:59:00",
]

const latest_times: List<Text> = [
  "9999-12-31T00:00:59", "9999-12-31T23:59:00", "9999-12-31T23:59:59.999999", "9999-12-31T23:59:60",
]

// Sends each time as `field`, in several zones. The reply has it at `shown_at`.
fn check_times(locals: [Text], field: Str, shown_at: Str, send: fn(Text) -> Reply) {
  for local in locals {
    for zone in ["Z", "+00:01", "-00:01", "+23:59", "-23:59"] {
      reply = send("\"{field}\":\"{local}{zone}\"")
      if time.parse("{local}{zone}") is some(sent) {
        expect time.parse(reply.text_at(shown_at)) == sent
      } else {
        expect reply.status() == 400 and reply.text_at("field") == field
      }
    }
  }
}

test "a time comes back as the same time in RFC 3339, or is refused because it can't" {
  with_ramp(ramp => {
    for (times, field, other) in [
      (earliest_times, "arrival", "departure"),
      (latest_times, "departure", "arrival"),
    ] {
      rest = `"aircraft":"N1","flight":"X","stand":"A",` + "\"{other}\":\"{at(0)}\""
      check_times(times, field, field, it => ramp.cora.post("/turnarounds", "\{{it},{rest}}"))
      check_times(times, field, field, it => ramp.cora.patch(ramp.turnaround, "\{{it}}"))
    }

    check_times(earliest_times + latest_times, "expires_at", "items.0.expires_at", it => {
      admin().put("/people/bo/certifications/ramp", "\{{it}}")
    })

    path = "{add_task(ramp.cora, ramp.turnaround, "a")}/claim"
    expect ramp.ann.post(path, `{"until":"2030-01-01T00:00:00Z"}`).status() == 201
    check_times(latest_times, "until", "booking.until", it => ramp.ann.patch(path, "\{{it}}"))
    check_times(latest_times, "until", "booking.until", it => {
      _ = ramp.ann.delete(path)
      ramp.ann.post(path, "\{{it}}")
    })
  })
}

fn report_spill(crew: TestClient) -> Reply {
  crew.with_header("idempotency-key", "spill").post("/aircraft/G-ABCD/holds", `{"reason":"Fuel"}`)
}

// Each run has a different fault: a crash, a power loss, a full disk or a failed sync.
test "whatever fails, a hold and the withdrawal of the clearance are saved together, and once" {
  set_time_limit(5m)
  with_ramp(ramp => {
    complete(ramp.ann, add_task(ramp.cora, ramp.turnaround, "a"))
    expect step(ramp.cora, ramp.turnaround, "clearance") == "200"
    reply = simulate(() => report_spill(ramp.bo))

    is_held = ramp.cora.get("/holds").int_at("items.size") == 1
    if reply.end is :status(201) { expect is_held }
    expect (status_at(ramp.turnaround) == "cleared") == not is_held

    // A client that got no reply can't tell if its hold was saved, so it tries again.
    expect report_spill(ramp.bo).status() == 201
    expect ramp.cora.get("/holds").int_at("items.size") == 1
    expect actions(ramp.turnaround).count(action => action == "hold_placed") == 1
  })
}

test "whatever fails, an acknowledged claim is kept and a tug is booked once" {
  set_time_limit(5m)
  with_ramp(ramp => {
    paths = ["a", "b"].map(name => add_task(ramp.cora, ramp.turnaround, name))
    crew = [ramp.ann, ramp.bo]
    replies = simulate(() => tasks.map_index(2, i => claim_for(crew[i], paths[i], 10, 20, ["tug"])))
    for i, reply in replies {
      if reply.end is :status(201) { expect status_at(paths[i]) == "claimed" }
    }

    _ = tasks.map_index(2, i => claim_for(crew[i], paths[i], 10, 20, ["tug"]))
    expect ramp.cora.get("/equipment/tug/bookings").int_at("items.size") == 1
  })
}
