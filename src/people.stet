// The routes for the airport's staff.
import error
import json { Json }
import server/http { Created, Reply, Request, Response }
import server/verbs { Verbs }
import ./access { Administrator }
import ./state { database, Label, Name, Person, Role }

pub fn add_routes(edit router: http.Router<Text>) { router.write("POST /people", add) }

data PersonView is Json { id: Text, name: Text, role: Role }

fn view(id: Str, person: Person) -> PersonView {
  PersonView { id, name: person.name, role: person.role }
}

data NewPerson is Json { id: Name, name: Label, role: Role }

fn add(admin: Administrator, request: Request, new: NewPerson) -> Response {
  database.write(request, admin.caller, (state, _) => {
    if state.people.has(new.id) { fail error.conflict("that id is in use", code: "id_taken") }
    person = Person { name: new.name, role: new.role }
    state.people.insert(new.id, person)
    Created(view(new.id, person)).respond()
  })
}
