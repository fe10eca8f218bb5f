pub fn fake_credential(hash: Str, is_invitation: Bool = false) -> Credential {
  Credential { hash, is_invitation }
}
