// Helpers for the scenes, which run the real server on a simulated network, disk and clock.
import json
import time
import server/scenarios { Reply, TestClient, as_user }
import ./main

pub const admin_token = "the-first-administrator"

pub fn with_server(scene: fn()) {
  scenarios.run(main.main, settings: ["ADMIN_TOKEN={admin_token}"], scene)
}

pub fn admin() -> TestClient { bearing("admin", admin_token) }

pub fn bearing(id: Str, token: Str) -> TestClient {
  as_user(id).with_header("authorization", "Bearer {token}")
}

// Adds a person, and returns a client that has their invitation.
pub fn invite(id: Str, role: Str) -> TestClient {
  body = json.object().put("id", id).put("name", id).put("role", role).finish()
  bearing(id, admin().post("/people", body).text_at("invitation"))
}

pub fn accept(invitee: TestClient) -> TestClient {
  bearing(invitee.name, invitee.post("/token", "").text_at("token"))
}

pub fn hire(id: Str, role: Str) -> TestClient { accept(invite(id, role)) }

// The time that many minutes after 09:00 on the day of a scene, which starts just after 09:00.
pub fn at(minutes: Int) -> Moment {
  nine = time.parse("2027-03-01T09:00:00Z") else panic("that's a valid time")
  nine + 1m * minutes
}

// The minutes until 09:00 on the next day. A claim from then begins on the minute, where one from
// today's 09:00 begins when it's made.
pub const tomorrow = 1440

pub fn certify(id: Str, name: Str, expires_at: Moment) {
  body = json.object().put("expires_at", expires_at).finish()
  expect admin().put("/people/{id}/certifications/{name}", body).status() == 200
}

pub fn add_equipment(id: Str) {
  body = json.object().put("id", id).put("name", id).finish()
  expect admin().post("/equipment", body).status() == 201
}

// Schedules a turnaround, by default from 09:00 until 11:00, and returns its path.
pub fn schedule(coordinator: TestClient, aircraft: Str, from: Int = 0, until: Int = 120) -> Text {
  body = json.object()
    .put("aircraft", aircraft)
    .put("flight", "XY1")
    .put("stand", "A1")
    .put("arrival", at(from))
    .put("departure", at(until))
    .finish()
  "/turnarounds/{coordinator.post("/turnarounds", body).text_at("id")}"
}

pub fn correct(client: TestClient, turnaround: Str, aircraft: Str) -> Reply {
  client.patch(turnaround, json.object().put("aircraft", aircraft).finish())
}

pub fn delay_by(coordinator: TestClient, turnaround: Str, minutes: Int) -> Reply {
  body = json.object().put("minutes", minutes).put("reason", "Fog").finish()
  coordinator.post("{turnaround}/delay", body)
}

pub fn cancel_turnaround(coordinator: TestClient, turnaround: Str) -> Reply {
  coordinator.post("{turnaround}/cancellation", `{"reason":"Fog"}`)
}

// Adds a task that needs the certification "ramp", and returns its path.
pub fn add_task(
  coordinator: TestClient,
  turnaround: Str,
  name: Str,
  prerequisites: List<Text> = [],
) -> Text {
  body =
    json.object().put("name", name).put("certification", "ramp").put("prerequisites", prerequisites)
  expect coordinator.post("{turnaround}/tasks", body.finish()).status() == 201
  "{turnaround}/tasks/{name}"
}

// Cora is a coordinator. Ann and Bo are crew, and are certified for "ramp" all day. There's a tug
// and a belt.
pub data Staff { cora: TestClient, ann: TestClient, bo: TestClient }

pub fn with_staff(scene: fn(Staff)) {
  with_server(() => {
    (cora, ann, bo) = (hire("cora", "coordinator"), hire("ann", "crew"), hire("bo", "crew"))
    for id in ["ann", "bo"] { certify(id, "ramp", at(900)) }
    for id in ["tug", "belt"] { add_equipment(id) }
    scene(Staff { cora, ann, bo })
  })
}

// The same staff, once Cora has scheduled a turnaround of G-ABCD.
pub data Ramp { cora: TestClient, ann: TestClient, bo: TestClient, turnaround: Text }

pub fn with_ramp(scene: fn(Ramp)) {
  with_staff(staff => {
    Staff { cora, ann, bo } = staff
    scene(Ramp { cora, ann, bo, turnaround: schedule(cora, "G-ABCD") })
  })
}

// Claims a task between two times, which are in minutes after 09:00.
pub fn claim_for(
  crew: TestClient,
  task: Str,
  from: Int,
  until: Int,
  equipment: List<Text> = [],
) -> Reply {
  body = json.object().put("from", at(from)).put("until", at(until)).put("equipment", equipment)
  crew.post("{task}/claim", body.finish())
}

// Claims a task until 09:30 or some other time, and starts it.
pub fn begin(crew: TestClient, task: Str, equipment: List<Text> = [], until: Int = 30) {
  expect outcome(claim_for(crew, task, 0, until, equipment)) == "201"
  expect step(crew, task, "start") == "200"
}

// Claims, starts and finishes a task.
pub fn complete(crew: TestClient, task: Str) {
  begin(crew, task, until: 10)
  expect step(crew, task, "finish") == "200"
}

pub fn take_back(client: TestClient, task: Str) -> Text { outcome(client.delete("{task}/start")) }

// Returns the hold's path.
pub fn place_hold(issuer: TestClient, aircraft: Str) -> Text {
  "/holds/{issuer.post("/aircraft/{aircraft}/holds", `{"reason":"Spilled fuel"}`).text_at("id")}"
}

// Takes a step that has no body, such as "start", and returns how that ended.
pub fn step(client: TestClient, path: Str, name: Str) -> Text {
  outcome(client.post("{path}/{name}", ""))
}

// How a request ended, as in "201" or "409 id_taken".
pub fn outcome(reply: Reply) -> Text {
  if reply.status() < 400 {
    "{reply.status()}"
  } else {
    "{reply.status()} {reply.text_at("error")}"
  }
}

// The status of a turnaround or a task.
pub fn status_at(path: Str) -> Text { admin().get(path).text_at("status") }

// One field of each item in a reply's list.
pub fn each_of(reply: Reply, list: Str, field: Str) -> List<Text> {
  List.filled_by(reply.int_at("{list}.size"), i => reply.text_at("{list}.{i}.{field}"))
}

// What the history of the thing at `path` says was done, oldest first.
pub fn actions(path: Str) -> List<Text> {
  each_of(admin().get("{path}/history?limit=200"), "items", "action").reversed()
}
