// The routes for the airport's staff, and for getting a token.
import error
import json { Json }
import server/http { Created, Reply, Request, Response }
import server/verbs { Verbs }
import ./access { Administrator, Employee, Invitee }
import ./history
import ./paging { Listing, listing, Wanted }
import ./state { About, database, Label, Name, Person, Role }
import ./tokens

pub fn add_routes(edit router: http.Router<Text>) {
  router.read("GET /people", list)
  router.read("GET /people/:id", show)
  router.write("POST /people", add)
  router.write("PATCH /people/:id", change)
  router.write("POST /people/:id/invitation", invite_again)
  router.write("POST /token", accept_invitation)
}

data PersonView is Json { id: Text, name: Text, role: Role, is_active: Bool, has_token: Bool }

fn view(id: Str, person: Person) -> PersonView {
  PersonView {
    id,
    name: person.name,
    role: person.role,
    is_active: person.is_active,
    has_token: not person.credential.is_invitation,
  }
}

fn summary(person: Person) -> Text {
  activity = if person.is_active { "active" } else { "deactivated" }
  "{person.name}, {person.role}, {activity}"
}

// What the replies and the history say of a person is the same whichever token they have.
pub proof fn token_is_not_shown(id: Str, person: Person, other: tokens.Credential) {
  require other.is_invitation == person.credential.is_invitation
  claim view(id, Person { ..person, credential: other }) == view(id, person)
  claim summary(Person { ..person, credential: other }) == summary(person)
}

fn list(_: Employee, request: Request, wanted: Wanted) -> Listing<PersonView> {
  database.read(request, state => {
    listing(state.people.all().page(wanted.cursor, wanted.limit, (id, person) => view(id, person)))
  })
}

fn show(_: Employee, request: Request, id: Name) -> PersonView {
  database.read(request, state => view(id, error.found(state.people.get(id))))
}

data NewPerson is Json { id: Name, name: Label, role: Role }

fn add(admin: Administrator, request: Request, new: NewPerson) -> Response {
  invitation = tokens.new_invitation()
  database.write(request, admin.caller, (state, tx) => {
    if state.people.has(new.id) { fail error.conflict("that id is in use", code: "id_taken") }
    person = Person {
      name: new.name,
      role: new.role,
      credential: invitation.credential(tx.user_id),
    }

    state.people.insert(new.id, person)
    history.record(edit state, edit tx, :person_added, About { person: new.id }, summary(person))
    invitation.add_to(Created(view(new.id, person)).respond())
  })
}

data Profile is Json { name: Label, role: Role, is_active: Bool }

fn change(
  admin: Administrator,
  request: Request,
  id: Name,
  patch: http.Patch<Profile>,
) -> Response {
  database.write(request, admin.caller, (state, tx) => {
    was = error.found(state.people.get(id))
    new = patch.applied_to(Profile { name: was.name, role: was.role, is_active: was.is_active })
    person = Person { ..was, name: new.name, role: new.role, is_active: new.is_active }
    state.people.put(id, person)
    history.record(edit state, edit tx, :person_changed, About { person: id }, summary(person))
    http.json_of(200, view(id, person))
  })
}

// For a token that's been lost or stolen, which stops working.
fn invite_again(admin: Administrator, request: Request, id: Name) -> Response {
  invitation = tokens.new_invitation()
  database.write(request, admin.caller, (state, tx) => {
    person = Person {
      ..error.found(state.people.get(id)),
      credential: invitation.credential(tx.user_id),
    }

    // Whoever accepted the invitation could release their holds.
    if state.holds.count_by(it => it.open_by, id) > 0 {
      fail error.conflict("they have to release their holds first", code: "has_open_holds")
    }

    state.people.put(id, person)
    history.record(edit state, edit tx, :person_invited_again, About { person: id })
    invitation.add_to(Created(view(id, person)).respond())
  })
}

fn accept_invitation(invitee: Invitee, request: Request) -> Response {
  token = tokens.new_token()
  database.write(request, invitee.caller, (state, tx) => {
    invited = state.people.get(tx.user_id) else panic("only a stored person has an invitation")
    person = Person { ..invited, credential: token.credential(tx.user_id) }
    state.people.put(tx.user_id, person)
    history.record(edit state, edit tx, :invitation_accepted, About { person: tx.user_id })
    token.add_to(Created(view(tx.user_id, person)).respond())
  })
}
