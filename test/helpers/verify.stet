// A script is a built program, so it can't use `expect`.
pub fn verify(is_true: Bool, rule: Str) {
  if not is_true { panic("expected that {rule}") }
}
