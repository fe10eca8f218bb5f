import server/scenarios
import ./desk {
  actions, add_task, each_of, claim_for, hire, outcome, schedule, step, with_ramp, with_server,
}

with scenarios

test "a coordinator plans tasks that depend on others" {
  with_server(() => {
    cora = hire("cora", "coordinator")
    turnaround = schedule(cora, "G-ABCD")
    unload = add_task(cora, turnaround, "unload")
    load = add_task(cora, turnaround, "load", ["unload"])
    expect each_of(cora.get("{turnaround}/tasks"), "items", "name") == ["load", "unload"]
    expect cora.patch(load, `{"description":"Hold 2"}`).json_at("prerequisites") == `["unload"]`

    expect outcome(cora.delete(unload)) == "409 is_prerequisite"
    expect cora.delete(load).status() == 204 and cora.delete(unload).status() == 204
    expect cora.get(load).status() == 404
    expect actions(turnaround)[1..]
      == ["task_added", "task_added", "task_changed", "task_removed", "task_removed"]
  })
}

test "a task can't wait for itself, however long the way round" {
  with_server(() => {
    cora = hire("cora", "coordinator")
    turnaround = schedule(cora, "G-ABCD")
    first = add_task(cora, turnaround, "a")
    second = add_task(cora, turnaround, "b", ["a"])
    third = add_task(cora, turnaround, "c", ["b"])
    for body in [`{"prerequisites":["a"]}`, `{"prerequisites":["b"]}`, `{"prerequisites":["c"]}`] {
      expect outcome(cora.patch(first, body)) == "409 cycle"
    }

    // Two ways to the same task aren't a cycle, and an order can be turned round.
    expect cora.patch(third, `{"prerequisites":["a","b"]}`).status() == 200
    expect cora.patch(second, `{"prerequisites":[]}`).status() == 200
    expect cora.patch(first, `{"prerequisites":["b"]}`).status() == 200
  })
}

test "a task has a new name, and prerequisites in its own turnaround" {
  with_server(() => {
    cora = hire("cora", "coordinator")
    (turnaround, other) = (schedule(cora, "G-ABCD"), schedule(cora, "N123"))
    _ = add_task(cora, turnaround, "a")
    _ = add_task(cora, other, "elsewhere")
    for (expected, body) in [
      ("409 name_taken", `{"name":"a","certification":"ramp"}`),
      ("400 unknown_task", `{"name":"b","certification":"ramp","prerequisites":["elsewhere"]}`),
      ("400 unknown_task", `{"name":"b","certification":"ramp","prerequisites":["b"]}`),
    ] {
      expect outcome(cora.post("{turnaround}/tasks", body)) == expected
    }

    twice = `{"name":"b","certification":"ramp","prerequisites":["a","a"]}`
    expect cora.post("{turnaround}/tasks", twice).text_at("field") == "prerequisites"
    expect cora.post("{turnaround}/tasks", `{"name":"b"}`).text_at("field") == "certification"
  })
}

test "a task's minutes are set, kept by other edits, and removed by null" {
  with_ramp(ramp => {
    (cora, task) = (ramp.cora, "{ramp.turnaround}/tasks/a")
    new = `{"name":"a","certification":"ramp","minutes":1}`
    expect cora.post("{ramp.turnaround}/tasks", new).int_at("minutes") == 1
    expect cora.patch(task, `{"minutes":1440}`).int_at("minutes") == 1440
    expect cora.patch(task, `{"description":"Hold 2"}`).int_at("minutes") == 1440
    expect cora.patch(task, `{"minutes":null}`).status() == 200
    expect not cora.get(task).body.contains("minutes")
    expect each_of(cora.get("{ramp.turnaround}/history?limit=4"), "items", "detail") == [
      "needs ramp",
      "needs ramp, takes 1,440 minutes",
      "needs ramp, takes 1,440 minutes",
      "needs ramp, takes 1 minute",
    ]
  })
}

test "a task's minutes are a whole number from 1 to 1,440" {
  with_ramp(ramp => {
    task = add_task(ramp.cora, ramp.turnaround, "a")
    for minutes in ["0", "-1", "1441", "2.5", `"5"`] {
      new = `{"name":"b","certification":"ramp","minutes":` + "{minutes}}"
      for reply in [
        ramp.cora.post("{ramp.turnaround}/tasks", new),
        ramp.cora.patch(task, "\{\"minutes\":{minutes}}"),
      ] {
        expect reply.status() == 400 and reply.text_at("field") == "minutes"
      }
    }
  })
}

test "a task's minutes can be edited until it starts" {
  with_ramp(ramp => {
    task = add_task(ramp.cora, ramp.turnaround, "a")
    expect outcome(claim_for(ramp.ann, task, 0, 10)) == "201"
    expect outcome(ramp.cora.patch(task, `{"minutes":20}`)) == "200"
    for (name, refusal) in [("start", "409 task_started"), ("finish", "409 task_done")] {
      expect step(ramp.ann, task, name) == "200"
      expect outcome(ramp.cora.patch(task, `{"minutes":5}`)) == refusal
      expect ramp.cora.get(task).int_at("minutes") == 20
    }
  })
}
