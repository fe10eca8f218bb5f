// Who is calling, and which role a route asks for. A handler names one of these callers as its
// first parameter.
import codec
import error
import keys
import settings
import server/auth
import server/http { SignedIn }
import server/verbs { NoDatabase }
import ./state { database, invited_code, Role }
import ./tokens

// The token of the first administrator, who isn't one of the stored people.
pub fn admin_key() -> keys.Key {
  key = Keys.get("ADMIN_TOKEN") else fail settings.invalid("ADMIN_TOKEN", "is required")
  if not keys.has_min_size(key, 16) {
    fail settings.invalid("ADMIN_TOKEN", "must have at least 16 bytes")
  }

  key
}

pub fn sign_in(admin_key: keys.Key, request: http.SignInRequest) -> auth.SignIn<Text> {
  proof = auth.verify_key("ADMIN_TOKEN", request.bearer(), admin_key) catch e {
    return auth.key_unavailable(e)
  }

  if proof is not none { return auth.by_proof(proof, Role.administrator.code) }

  auth.by_hash(request.bearer(), hash => {
    fingerprint = tokens.current_fingerprint()
    (id, role) = tokens.holder(database.state().people, codec.hex(hash), it => it == fingerprint)
      else return :unknown
    :found(id, role)
  })
}

fn require_role(caller: SignedIn<Text>, role: Role) {
  if caller.role != role.code {
    fail error.forbidden("this takes the role {role}", code: "wrong_role")
  }
}

pub check Administrator { pub caller: SignedIn<Text> }

pub Administrator is verbs.Caller<Text> {
  checks = ["administrator"]
  fn admit(take by: SignedIn<Text>, _given: (), edit _tx: NoDatabase) -> Administrator {
    require_role(by, :administrator)
    Administrator { caller: by }
  }
}

pub check Coordinator { pub caller: SignedIn<Text> }

pub Coordinator is verbs.Caller<Text> {
  checks = ["coordinator"]
  fn admit(take by: SignedIn<Text>, _given: (), edit _tx: NoDatabase) -> Coordinator {
    require_role(by, :coordinator)
    Coordinator { caller: by }
  }
}

pub check Crew { pub caller: SignedIn<Text> }

pub Crew is verbs.Caller<Text> {
  checks = ["crew"]
  fn admit(take by: SignedIn<Text>, _given: (), edit _tx: NoDatabase) -> Crew {
    require_role(by, :crew)
    Crew { caller: by }
  }
}

// Anyone on the staff, whatever their role.
pub check Employee { pub caller: SignedIn<Text> }

pub Employee is verbs.Caller<Text> {
  checks = ["accepted their invitation"]
  fn admit(take by: SignedIn<Text>, _given: (), edit _tx: NoDatabase) -> Employee {
    if by.role == invited_code {
      fail error.forbidden("exchange your invitation for a token first", code: "wrong_role")
    }

    Employee { caller: by }
  }
}

// Someone who has signed in with their invitation.
pub check Invitee { pub caller: SignedIn<Text> }

pub Invitee is verbs.Caller<Text> {
  checks = ["has an invitation"]
  fn admit(take by: SignedIn<Text>, _given: (), edit _tx: NoDatabase) -> Invitee {
    if by.role != invited_code {
      fail error.forbidden("this takes an invitation", code: "wrong_role")
    }

    Invitee { caller: by }
  }
}
