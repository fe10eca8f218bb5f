// The rules that every change has to pass, whichever route makes it. If one is broken, nothing is
// saved. The routes make their own checks first, so that they can say why they refuse. These are
// written apart from those, so that one slip can't be in both.
import server/saved_state { Tx }
import ./state { Role, State }

pub fn check_change(before: State, after: State, edit tx: Tx) {
  // A new table won't compile until it's listed here.
  State { people: _ } = after

  check_people(before, after, edit tx)
}

fn check_people(before: State, after: State, edit tx: Tx) {
  is_administrator = tx.role == Role.administrator.code
  by_administrator = after.people.all_changes(before.people, (_, _, _) => is_administrator)
  tx.guard_rule("only an administrator changes a person", by_administrator)
}
