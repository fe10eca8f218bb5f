// An aircraft is known by its registration. People write G-ABCD, g-abcd and GABCD for the same one,
// and a hold has to reach it under all of them, so a Registration has only the last spelling.

pub type Registration { pub readonly text: Text }

pub Registration is Shown {
  fn text(self) -> Text { @text }
}

pub Registration is FromText {
  misfit = "must be 2 to 10 letters and digits, with hyphens or spaces if you like"

  fn read(text: Str) -> Registration? {
    bare = text.replace("-", "").replace(" ", "").upper_ascii()
    is_valid = 2 <= bare.size <= 10 and bare.bytes.all(byte => byte is 'A'..='Z' | '0'..='9')
    if is_valid { Registration { text: bare } } else { none }
  }
}

expect Registration.read(each("G-ABCD", "g-abcd", "GABCD", " G ABCD"))?.text == "GABCD"
expect Registration.read(each("", "--", "G", "G/ABCD", "G–ABCD", "ABCDEFGHIJK")) is none
