// What a script has in place of a test's `expect`.

pub fn check(holds: Bool, what: Str) {
  if not holds { panic("wrong: {what}") }
}
