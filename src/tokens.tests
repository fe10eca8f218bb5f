import sha256
import server/scenarios {
  anonymous, checkpoint, count_writes_containing, Reply, served_routes, TestClient,
}
import ./desk {
  admin, admin_token, at, bearing, certify, hire, invite, outcome, place_hold, schedule,
  with_server,
}

pub fn fake_credential(hash: Str) -> Credential { Credential { hash, is_invitation: false } }

pub fn fake_invitation(made_by: Str) -> Credential {
  Credential { hash: "invited", is_invitation: true, made_by }
}

fn hash_of(secret: Str) -> Text { codec.hex(sha256.sha256(secret)) }

test "a token signs in its own person, and nothing like it signs in anyone" with scenarios {
  with_server(() => {
    for id in ["ann", "ann-2", "bo"] {
      token = invite(id, "crew").post("/token", "").text_at("token")
      expect admin().get(place_hold(bearing("someone", token), "G-ABCD")).text_at("issuer") == id
      for forged in [hash_of(token), token[1..], token[..token.size - 1], "{token}0", id] {
        expect bearing(id, forged).get("/people").status() == 401
      }
    }
  })
}

test "an old invitation with no record of its maker, or of their secret, signs in nobody" {
  var people: People = store.Table()
  credential = fake_invitation(each("", "ADMIN_TOKEN"))
  people.put("eve", Person { name: "Eve", role: :administrator, credential })
  people.put("bo", Person { name: "Bo", role: :crew, credential: fake_credential("old") })
  expect holder(people, "invited", _ => true) is none
  expect holder(people, "old", _ => true) is some(("bo", _))
}

test "nobody can be hired under the name that ADMIN_TOKEN's holds have" with scenarios {
  with_server(() => {
    hold = place_hold(admin(), "G-ABCD")
    expect admin().get(hold).text_at("issuer") == "ADMIN_TOKEN"
    reply = admin().post("/people", `{"id":"ADMIN_TOKEN","name":"Al","role":"crew"}`)
    expect reply.status() == 400 and reply.text_at("field") == "id"
    expect outcome(hire("admin_token", "crew").post("{hold}/release", "")) == "403 not_issuer"
  })
}

// Every route that writes, in an order in which each works for someone.
const writes: List<(Text, Text, Text)> = [
  ("POST", "/people", `{"id":"di","name":"Di","role":"crew"}`),
  ("POST", "/token", ""),
  ("PATCH", "/people/:id", `{"name":"Renamed"}`),
  ("POST", "/people/:id/invitation", ""),
  ("PUT", "/people/:id/certifications/:name", `{"expires_at":"2030-01-01T00:00:00Z"}`),
  ("DELETE", "/people/:id/certifications/:name", ""),
  ("POST", "/equipment", `{"id":"tug","name":"Tug"}`),
  ("PATCH", "/equipment/:id", `{"name":"Renamed"}`),
  (
    "POST",
    "/turnarounds",
    `{"aircraft":"N3","flight":"X","stand":"A","arrival":"2030-01-01T00:00:00Z","departure":"2030-01-02T00:00:00Z"}`,
  ),
  ("PATCH", "/turnarounds/:id", `{"stand":"B"}`),
  ("POST", "/turnarounds/:id/tasks", `{"name":"a","certification":"ramp"}`),
  ("PATCH", "/turnarounds/:id/tasks/:name", `{"description":"Unload"}`),
  ("POST", "/turnarounds/:id/tasks/:name/claim", `{"until":"2030-01-01T00:00:00Z"}`),
  ("POST", "/turnarounds/:id/delay", `{"minutes":5,"reason":"Fog"}`),
  ("DELETE", "/turnarounds/:id/tasks/:name/claim", ""),
  ("POST", "/turnarounds/:id/tasks/:name/claim", `{"until":"2030-01-01T00:00:00Z"}`),
  ("PATCH", "/turnarounds/:id/tasks/:name/claim", `{"equipment":["tug"]}`),
  ("POST", "/turnarounds/:id/tasks/:name/start", ""),
  ("DELETE", "/turnarounds/:id/tasks/:name/start", ""),
  ("POST", "/turnarounds/:id/tasks/:name/claim", `{"until":"2030-01-01T00:00:00Z"}`),
  ("POST", "/turnarounds/:id/tasks/:name/start", ""),
  ("POST", "/turnarounds/:id/tasks/:name/finish", ""),
  ("POST", "/aircraft/:registration/holds", `{"reason":"Fuel"}`),
  ("POST", "/holds/:id/release", ""),
  ("POST", "/turnarounds/:id/clearance", ""),
  ("DELETE", "/turnarounds/:id/clearance", ""),
  ("POST", "/turnarounds/:id/clearance", ""),
  ("DELETE", "/turnarounds/:id/tasks/:name", ""),
  ("POST", "/turnarounds/:id/departure", ""),
  ("POST", "/turnarounds/:id/cancellation", `{"reason":"Fog"}`),
]

// All that the server has sent, and the secrets that it was meant to hand out.
data Transcript { replies: List<Reply> = [], secrets: List<Text> = [] }

fn Transcript.send(edit self, client: TestClient, method: Str, path: Str, body: Str) -> Reply {
  reply = client.call(method, path, body)
  @replies.push(reply)
  if reply.status() == 201 and path == "/token" { @secrets.push(reply.text_at("token")) }
  if reply.status() == 201 and path.starts_with("/people") {
    @secrets.push(reply.text_at("invitation"))
  }

  reply
}

fn Transcript.invite(edit self, id: Str, role: Str) -> TestClient {
  body = "\{\"id\":\"{id}\",\"name\":\"{id}\",\"role\":\"{role}\"}"
  bearing(id, @send(admin(), "POST", "/people", body).text_at("invitation"))
}

fn Transcript.hire(edit self, id: Str, role: Str) -> TestClient {
  invitee = @invite(id, role)
  bearing(id, @send(invitee, "POST", "/token", "").text_at("token"))
}

fn Transcript.times_shown(self, text: Str) -> Int { @replies.count(reply => reply.contains(text)) }

// The pattern's path for each of `records` that's of its kind.
fn paths_of(pattern: Str, records: [Text]) -> List<Text> {
  named = pattern.replace(":registration", ":id").replace(":name", "a")
  (kind, rest) = named.cut_text(":id")
  after_id = rest else return [named]
  records.filter(record => record.starts_with(kind)).map(record => "{record}{after_id}")
}

// What would show that a reply has a text, even if that's cut short or encoded as in a cursor.
fn traces_of(text: Str) -> List<Text> {
  ends = [copy text[..12], copy text[text.size - 12..]]
  ends + [text[..12].upper_ascii(), codec.hex(text[..12]), codec.base64(text[..12])]
}

test "a secret is only in the reply that hands it out, and its hash is in none" with scenarios {
  set_time_limit(5m)
  with_server(() => {
    since = checkpoint()
    var heard = Transcript {}
    (cy, bo, ann) =
      (heard.invite("cy", "crew"), heard.hire("bo", "crew"), heard.hire("ann", "crew"))
    cora = heard.hire("cora", "coordinator")
    certify("ann", "ramp", at(900))
    callers = [anonymous(), cy, bo, ann, cora, admin()]
    records: List<Text> = [
      "/people/ann",
      "/people/cy",
      "/equipment/tug",
      "/aircraft/N2",
      place_hold(ann, "N2"),
      schedule(cora, "N1"),
      schedule(cora, "N2"),
    ]

    (reads, others) =
      (served_routes().filter(it => it.0 == "GET"), served_routes().filter(it => it.0 != "GET"))
    expect Set.of(others) == Set.of(writes.map(it => (it.0, it.1)))
    for step, (method, pattern, body) in writes {
      var has_worked = false
      for path in paths_of(pattern, records) {
        for caller in callers {
          // The second is a retry, and the third is a new request that usually comes too late.
          for attempt in ["first", "first", "late"] {
            keyed = caller.with_header("idempotency-key", "{step}{path}/{attempt}")
            if heard.send(keyed, method, path, body).status() < 300 { has_worked = true }
          }
        }
      }

      expect has_worked
    }

    for (_, pattern) in reads {
      expect not paths_of(pattern, records).is_empty()
      for path in paths_of(pattern, records) {
        for caller in callers {
          for limit in [1, 200] { _ = heard.send(caller, "GET", "{path}?limit={limit}", "") }
        }
      }
    }

    expect heard.times_shown(admin_token) == 0
    for secret in heard.secrets {
      expect heard.times_shown(secret) == 1
      expect traces_of(secret).all(it => heard.times_shown(it) <= 1)
      expect traces_of(hash_of(secret)).all(it => heard.times_shown(it) == 0)
    }

    // Only hashes are saved.
    for secret in heard.secrets + [admin_token] {
      expect count_writes_containing(secret) == 0
      expect not since.was_logged(secret) and not since.was_logged(hash_of(secret))
    }

    expect heard.secrets.all(secret => count_writes_containing(hash_of(secret)) > 0)
  })
}
