// Tokens, invitations and their hashes. Nobody can overrule a hold only so long as these stay
// secret, so the fields that have them are private, and no other module can put one in a reply, the
// history or the log. Keep this module small, and have nothing in it return a hash.
import codec
import client/new_token { NewToken }
import server/auth
import server/http { Response }
import server/store
import ./state { invited_code, Person }

// A new person gets an invitation, which can only be exchanged for a token. So the administrator
// who hands it over never sees the token, and can't act as them. Only hashes are stored.
pub type Credential {
  hash: Text,
  pub readonly is_invitation: Bool,
  pub readonly made_by: Text = "",  // empty if it was saved before this was recorded
}

pub Credential is store.Row

// The index is private too, since the cursor of a page in its order would show a hash.
pub type PersonIndexes { credential: store.Index<Text> }

pub PersonIndexes is store.Indexes<Text, Person> {
  fn add_keys(edit self, _id: Text, person: Person) {
    if person.is_active { @credential.add_unique(person.credential.hash) }
  }
}

pub type People = store.Table<Text, Person, store.InMemory, PersonIndexes>

// Whoever made an invitation has seen it, so it mustn't outlast their right to make one.
spec fn is_left_behind(people: People, credential: Credential) -> Bool {
  credential.is_invitation
    and people.row(credential.made_by) is some(inviter)
    and not (inviter.is_active and inviter.role is :administrator)
}

// Returns the id of whoever has the token or invitation with this hash, and their role's code.
pub fn holder(people: People, hash: Str) -> (Text, Int)? {
  // Nobody is signed in by another's token, when deactivated, or with a role by an invitation.
  claim if result is some((id, code)) {
    people.row(id) is some(person)
      and person.credential.hash == hash
      and person.is_active
      and code == if person.credential.is_invitation { 0 } else { person.role.code }
  }

  // A former administrator has no way back in.
  claim if result is some((id, _)) {
    people.row(id) is some(person) and not is_left_behind(people, person.credential)
  }

  // And nobody else is locked out.
  claim every id: Text {
    if people.row(id) is some(person) and person.is_active and person.credential.hash == hash {
      result?.0 == id or is_left_behind(people, person.credential)
    }
  }

  (id, person) = try people.find(it => it.credential, hash)
  if not person.credential.is_invitation { return (id, person.role.code) }

  // ADMIN_TOKEN isn't a stored person, and never loses its role.
  inviter = people.get(person.credential.made_by) else return (id, invited_code)
  if inviter.is_active and inviter.role is :administrator { (id, invited_code) } else { none }
}

// A token or an invitation that has just been made.
pub type Secret { token: NewToken, is_invitation: Bool }

pub fn new_invitation() -> Secret { Secret { token: auth.new_token(), is_invitation: true } }
pub fn new_token() -> Secret { Secret { token: auth.new_token(), is_invitation: false } }

pub fn Secret.credential(self, made_by: Str) -> Credential {
  Credential { hash: codec.hex(@token.hash), is_invitation: @is_invitation, made_by }
}

// Call this in the change that saves its credential. A repeat of that request then gets 409.
pub fn Secret.add_to(self, take response: Response) -> Response {
  if @is_invitation {
    response.with_token("invitation", @token)
  } else {
    response.with_token("token", @token)
  }
}
