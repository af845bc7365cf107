// Shared by the scripts that time something. It has no main, so it isn't run as one of them.

pub data Attempt { is_quick: Bool, is_right: Bool = true }

// Whether the first attempt that's quick enough is also right. There are a few, since a busy
// machine can slow any one of them.
pub fn passes_in_time<E>(attempt: fn() -> Attempt fails E) -> Bool fails E {
  for _ in 0..3 {
    outcome = attempt()
    if outcome.is_quick { return outcome.is_right }
  }

  false
}
