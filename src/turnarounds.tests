import server/scenarios
import ./desk { actions, at, each_of, hire, outcome, schedule, with_server }

with scenarios

test "a coordinator schedules turnarounds, which are listed by departure" {
  with_server(() => {
    cora = hire("cora", "coordinator")
    (first, second) = (schedule(cora, "g-abcd"), schedule(cora, "N123"))
    expect cora.get(first).text_at("aircraft") == "GABCD"
    expect cora.get(first).text_at("status") == "planned"

    expect cora.patch(second, `{"stand":"B7","departure":"2027-03-01T09:30:00Z"}`).status() == 200
    expect cora.get(second).text_at("departure") == "{at(30)}"
    expect each_of(cora.get("/turnarounds"), "items", "aircraft") == ["N123", "GABCD"]
    expect cora.get("/turnarounds?status=planned").int_at("items.size") == 2
    expect cora.get("/turnarounds?status=departed").int_at("items.size") == 0
    expect each_of(cora.get("/aircraft/n-123/turnarounds"), "items", "stand") == ["B7"]
    expect actions(second) == ["turnaround_planned", "turnaround_changed"]
    expect actions("/aircraft/G-ABCD") == ["turnaround_planned"]
  })
}

test "a turnaround keeps its aircraft, and departs after it arrives" {
  with_server(() => {
    cora = hire("cora", "coordinator")
    turnaround = schedule(cora, "G-ABCD")
    expect cora.patch(turnaround, `{"aircraft":"N123"}`).status() == 400
    expect cora.patch(turnaround, `{"status":"cleared"}`).status() == 400
    reply = cora.patch(turnaround, `{"departure":"2027-03-01T09:00:00Z"}`)
    expect reply.status() == 400 and reply.text_at("field") == "departure"
    expect cora.patch("/turnarounds/none", `{"stand":"B7"}`).status() == 404
  })
}

test "only a coordinator schedules" {
  with_server(() => {
    someone = hire("ann", each("crew", "administrator"))
    expect outcome(someone.post("/turnarounds", `{}`)) == "403 wrong_role"
  })
}
