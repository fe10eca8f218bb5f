// The routes for ground equipment, such as tugs and fuel trucks.
import error
import json { Json }
import server/http { Created, Reply, Request, Response }
import server/verbs { Verbs }
import ./access { Administrator, Employee }
import ./history
import ./paging { Listing, listing, Wanted }
import ./state { About, database, Equipment, Label, Name }

pub fn add_routes(edit router: http.Router<Text>) {
  router.read("GET /equipment", list)
  router.read("GET /equipment/:id", show)
  router.write("POST /equipment", add)
  router.write("PATCH /equipment/:id", change)
}

data EquipmentView is Json { id: Text, name: Text, is_in_service: Bool }

fn view(id: Str, item: Equipment) -> EquipmentView {
  EquipmentView { id, name: item.name, is_in_service: item.is_in_service }
}

fn list(_: Employee, request: Request, wanted: Wanted) -> Listing<EquipmentView> {
  database.read(request, state => {
    listing(state.equipment.all().page(wanted.cursor, wanted.limit, (id, item) => view(id, item)))
  })
}

fn show(_: Employee, request: Request, id: Name) -> EquipmentView {
  database.read(request, state => view(id, error.found(state.equipment.get(id))))
}

data NewEquipment is Json { id: Name, name: Label }

fn add(admin: Administrator, request: Request, new: NewEquipment) -> Response {
  database.write(request, admin.caller, (state, tx) => {
    if state.equipment.has(new.id) { fail error.conflict("that id is in use", code: "id_taken") }
    item = Equipment { name: new.name, is_in_service: true }
    state.equipment.insert(new.id, item)
    history.record(edit state, edit tx, :equipment_added, About { equipment: [new.id] }, item.name)
    Created(view(new.id, item)).respond()
  })
}

data Details is Json { name: Label, is_in_service: Bool }

fn change(
  admin: Administrator,
  request: Request,
  id: Name,
  patch: http.Patch<Details>,
) -> Response {
  database.write(request, admin.caller, (state, tx) => {
    was = error.found(state.equipment.get(id))
    new = patch.applied_to(Details { name: was.name, is_in_service: was.is_in_service })
    item = Equipment { name: new.name, is_in_service: new.is_in_service }
    state.equipment.put(id, item)
    detail = if item.is_in_service {
      "{item.name}, in service"
    } else {
      "{item.name}, out of service"
    }

    history.record(edit state, edit tx, :equipment_changed, About { equipment: [id] }, detail)
    http.json_of(200, view(id, item))
  })
}
