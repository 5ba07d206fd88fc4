// What the scripts in test/ share. They're programs, so they can't use `expect`.

pub fn check(is_met: Bool, what: Str) {
  if not is_met { panic("{what}") }
}
