// What a policy says about a password. Nothing here has room for the password or a piece of it: the
// only text is the policy's name, and the only numbers are its limits.

pub data Verdict { policy: Text, unmet: List<Unmet> }

pub type Unmet = too_short(min_length: Int) | too_long(max_length: Int) | banned

pub fn Verdict.is_accepted(self) -> Bool { @unmet.is_empty() }
