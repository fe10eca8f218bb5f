// Tokens, invitations and their hashes. Nobody can overrule a hold only so long as these stay
// secret, so the fields that have them are private, and no other module can put one in a reply, the
// history or the log. Keep this module small, and have nothing in it return a hash.
import codec
import keys
import settings
import client/new_token { NewToken }
import server/auth
import server/http { Response }
import server/store
import ./state { invited_code, Person }

// The first administrator's setting, and the name that they act under. No stored person has it.
const admin_name: Literal = "ADMIN_TOKEN"

// Tells one ADMIN_TOKEN from another. It's a one-way hash, and can't be used to sign in.
pub type Fingerprint { text: Text }

pub Fingerprint is store.Row

pub fn fingerprint_of(admin_key: keys.Key) -> Fingerprint {
  :ok(key) = Keys.derive(admin_key, "invitations") else fail unusable_key()
  :ok(signature) = Keys.sign(key, "fingerprint") else fail unusable_key()
  Fingerprint { text: codec.hex(signature) }
}

fn unusable_key() -> settings.Invalid { settings.invalid(admin_name, "couldn't be fingerprinted") }

// That of the ADMIN_TOKEN that the server was started with.
pub fn current_fingerprint() -> Fingerprint { settings.Given<Fingerprint>.get() }

// A new person gets an invitation, which can only be exchanged for a token. So the administrator
// who hands it over never sees the token, and can't act as them. Only hashes are stored.
pub type Credential {
  hash: Text,
  pub readonly is_invitation: Bool,
  pub readonly made_by: Text = "",  // empty if it was saved before this was recorded
  made_under: Fingerprint? = none,  // which ADMIN_TOKEN made it, if one did and that was recorded
}

pub Credential is store.Row

// The index is private too, since the cursor of a page in its order would show a hash.
pub type PersonIndexes { credential: store.Index<Text> }

pub PersonIndexes is store.Indexes<Text, Person> {
  fn add_keys(edit self, _id: Text, person: Person) {
    if person.is_active { @credential.add_unique(person.credential.hash) }
  }
}

pub type People = store.Table<Text, Person, store.InMemory, PersonIndexes>

// Whoever made an invitation has seen it, so it mustn't outlast their right to make one.
spec fn is_backed(
  people: People,
  invitation: Credential,
  is_in_force: pure fn(Fingerprint) -> Bool,
) -> Bool {
  if invitation.made_by == "ADMIN_TOKEN" {
    invitation.made_under is some(fingerprint) and is_in_force(fingerprint)
  } else {
    people.row(invitation.made_by) is some(inviter)
      and inviter.is_active
      and inviter.role is :administrator
  }
}

// Returns the id of whoever has the token or invitation with this hash, and their role's code.
// `is_in_force` says whether a fingerprint is the present ADMIN_TOKEN's.
pub fn holder(
  people: People,
  hash: Str,
  is_in_force: pure fn(Fingerprint) -> Bool,
) -> (Text, Int)? {
  // Nobody is signed in by another's token, when deactivated, or with a role by an invitation.
  claim if result is some((id, code)) {
    people.row(id) is some(person)
      and person.credential.hash == hash
      and person.is_active
      and code == if person.credential.is_invitation { 0 } else { person.role.code }
  }

  // An invitation works only while the administrator or the secret that made it is in authority.
  claim if result is some((id, _))
      and people.row(id) is some(person)
      and person.credential.is_invitation {
    is_backed(people, person.credential, is_in_force)
  }

  // And nobody else is locked out.
  claim every id: Text {
    if people.row(id) is some(person) and person.is_active and person.credential.hash == hash {
      result?.0 == id
        or (person.credential.is_invitation
          and not is_backed(people, person.credential, is_in_force))
    }
  }

  (id, person) = try people.find(it => it.credential, hash)
  if not person.credential.is_invitation { return (id, person.role.code) }

  has_authority = if person.credential.made_by == admin_name {
    person.credential.made_under is some(fingerprint) and is_in_force(fingerprint)
  } else {
    inviter = try people.get(person.credential.made_by)
    inviter.is_active and inviter.role is :administrator
  }

  if has_authority { (id, invited_code) } else { none }
}

// A token or an invitation that has just been made.
pub type Secret { token: NewToken, is_invitation: Bool }

pub fn new_invitation() -> Secret { Secret { token: auth.new_token(), is_invitation: true } }
pub fn new_token() -> Secret { Secret { token: auth.new_token(), is_invitation: false } }

pub fn Secret.credential(self, made_by: Str) -> Credential {
  made_under: Fingerprint? = if made_by == admin_name { current_fingerprint() } else { none }
  Credential { hash: codec.hex(@token.hash), is_invitation: @is_invitation, made_by, made_under }
}

// Call this in the change that saves its credential. A repeat of that request then gets 409.
pub fn Secret.add_to(self, take response: Response) -> Response {
  if @is_invitation {
    response.with_token("invitation", @token)
  } else {
    response.with_token("token", @token)
  }
}
