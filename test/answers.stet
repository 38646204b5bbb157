// What the scripts here share.

pub fn check(is_right: Bool, what: Str) {
  if not is_right { panic("wrong answer for {what}") }
}
