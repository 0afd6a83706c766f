// How the scripts in this folder time their calls.
import circular { Problem }

// It's far more than any call needs, so that a slow machine doesn't fail a script.
const time_limit = 30s

// Says what some calls gave and how long they took, and returns whether both were as they should
// be.
pub fn passes(name: Str, is_right: fn() -> Bool fails Problem) -> Bool {
  start = Clock.monotonic()
  found = is_right()
  taken = Clock.monotonic() - start
  Console.print("{name}: {if found { "right" } else { "wrong" }} after {taken}")
  found and taken < time_limit
}
