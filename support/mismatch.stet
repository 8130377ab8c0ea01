// How a script in test/ reports a wrong answer, since a program can't use `expect`.

pub data Mismatch { answer: Text }

// `answer` says what was checked, and is only shown if that's wrong.
pub fn check(is_right: Bool, answer: Str) {
  if not is_right { fail Mismatch { answer } }
}
