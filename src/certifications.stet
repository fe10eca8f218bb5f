// The routes that record what work each person is certified for, and until when.
import error
import json { Json }
import server/http { Request, Response }
import server/verbs { Verbs }
import ./access { Administrator, Employee }
import ./history
import ./state { About, database, Name, Person }
import ./times

const max_per_person = 200

pub fn add_routes(edit router: http.Router<Text>) {
  router.read("GET /people/:id/certifications", list)
  router.write("PUT /people/:id/certifications/:name", grant)
  router.write("DELETE /people/:id/certifications/:name", revoke)
}

pub fn is_certified(person: Person, name: Str, at: Moment) -> Bool {
  person.certifications.get(name) is some(expires_at) and at < expires_at
}

data CertificationView is Json { name: Text, expires_at: Moment, is_current: Bool }
data Certifications is Json { items: List<CertificationView> }

fn view(person: Person, now: Moment) -> Certifications {
  items = person.certifications.map((name, expires_at) => {
    CertificationView { name, expires_at, is_current: is_certified(person, name, now) }
  })

  Certifications { items }
}

fn list(_: Employee, request: Request, id: Name) -> Certifications {
  now = Clock.now()
  database.read(request, state => view(error.found(state.people.get(id)), now))
}

data Grant is Json { expires_at: Moment }

// This also renews one, or corrects its date.
fn grant(admin: Administrator, request: Request, id: Name, name: Name, new: Grant) -> Response {
  times.check_writable("expires_at", new.expires_at)
  database.write(request, admin.caller, (state, tx) => {
    var person = error.found(state.people.get(id))
    person.certifications[name] = new.expires_at
    if person.certifications.size > max_per_person {
      fail error.conflict("a person has at most {max_per_person} certifications", code: "too_many")
    }

    state.people.put(id, person)
    detail = "{name} until {new.expires_at}"
    history.record(edit state, edit tx, :certification_granted, About { person: id }, detail)
    http.json_of(200, view(person, tx.now))
  })
}

fn revoke(admin: Administrator, request: Request, id: Name, name: Name) -> Response {
  database.write(request, admin.caller, (state, tx) => {
    var person = error.found(state.people.get(id))
    _ = error.found(person.certifications.swap_remove(name))
    state.people.put(id, person)
    history.record(edit state, edit tx, :certification_revoked, About { person: id }, name)
    http.empty(204)
  })
}
