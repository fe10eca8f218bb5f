import server/scenarios { move_clock }
import ./desk { actions, admin, at, certify, hire, outcome, with_server }
import ./tokens

test "a certification is current up to, and not at, the moment that it expires" {
  expiry = Moment.from_seconds(1000)
  ann = Person {
    name: "Ann",
    role: :crew,
    credential: tokens.fake_credential(""),
    certifications: Map.of_pairs([("fuel", expiry)]),
  }

  expect is_certified(ann, "fuel", expiry - 1us)
  expect not is_certified(ann, "fuel", expiry)
  expect not is_certified(ann, "ramp", expiry - 1us)
}

test "a certification expires, is renewed and is revoked" with scenarios {
  with_server(() => {
    ann = hire("ann", "crew")
    path = "/people/ann/certifications"
    certify("ann", "fuel", at(60))
    expect ann.get(path).json_at("items.0.is_current") == "true"
    move_clock(1h)
    expect ann.get(path).json_at("items.0.is_current") == "false"
    certify("ann", "fuel", at(120))
    expect ann.get(path).json_at("items.0.is_current") == "true"

    expect admin().delete("{path}/fuel").status() == 204
    expect admin().delete("{path}/fuel").status() == 404
    expect ann.get(path).int_at("items.size") == 0
    expect actions("/people/ann")[2..]
      == ["certification_granted", "certification_granted", "certification_revoked"]
  })
}

test "nobody but an administrator certifies" with scenarios {
  with_server(() => {
    someone = hire("ann", each("crew", "coordinator"))
    reply = someone.put("/people/ann/certifications/fuel", `{"expires_at":"2030-01-01T00:00:00Z"}`)
    expect outcome(reply) == "403 wrong_role"
  })
}
