import server/scenarios
import ./desk { actions, add_equipment, admin, each_of, hire, outcome, with_server }

with scenarios

test "an administrator adds equipment and takes it out of service" {
  with_server(() => {
    for id in ["tug", "belt"] { add_equipment(id) }
    expect outcome(admin().post("/equipment", `{"id":"tug","name":"Tug"}`)) == "409 id_taken"
    expect admin().patch("/equipment/tug", `{"is_in_service":false}`).status() == 200
    expect admin().patch("/equipment/van", `{"is_in_service":false}`).status() == 404

    ann = hire("ann", "crew")
    expect each_of(ann.get("/equipment"), "items", "id") == ["belt", "tug"]
    expect ann.get("/equipment/tug").json_at("is_in_service") == "false"
    expect outcome(ann.patch("/equipment/tug", `{"is_in_service":true}`)) == "403 wrong_role"
    expect actions("/equipment/tug") == ["equipment_added", "equipment_changed"]
  })
}
