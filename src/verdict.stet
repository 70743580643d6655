// What a policy says about a password. Nothing here has room for the password or a piece of it: the
// only text is the policy's name, and the only numbers are its limits.
import ./bands { Band }

pub data Verdict {
  policy: Text,
  // This is none for a password that's too long to be scored.
  band: Band?,
  unmet: List<Unmet>,
}

pub type Unmet =
  | too_short(min_length: Int)
  | too_long(max_length: Int)
  | banned
  | too_predictable(min_band: Band)

pub fn Verdict.is_accepted(self) -> Bool { @unmet.is_empty() }
