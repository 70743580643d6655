// What follows for a user from the way that a policy judges.
part of policy

// A passphrase is never refused for its mix, and a shorter password always is if it lacks that. For
// every other rule, the length of a passphrase plays no part.
pub proof fn a_passphrase_skips_only_the_mix(
  policy: Policy,
  password: Str,
  user_details: [Text],
  shared_max_length: config.Length?,
) {
  require policy.judge(password, user_details, shared_max_length) returns _

  spec unmet = policy.judge(password, user_details, shared_max_length).unmet
  spec typed = folding.characters(password)
  spec written = policy.config.characters
  spec is_short = if written.passphrase_length is some(least) { typed.size < least } else { true }

  claim (any rule in unmet { rule is :too_few(_, _) | :too_few_kinds(_) })
    == (is_short and not has_the_minimums(written, typed))
  claim unmet.has(:not_allowed) == any character in typed { not permits(written, character) }
  claim unmet.has(:too_short(policy.config.min_length)) == (typed.size < policy.config.min_length)
  claim unmet.has(:too_long(policy.config.max_length)) == (typed.size > policy.config.max_length)
  claim unmet.has(:banned) == policy.is_banned(password)
  claim unmet.has(:too_predictable(policy.config.min_band))
    == (policy.score(password, user_details) is some(scored)
      and scored.bits < policy.config.min_bits())

  spec is_banned = policy.is_banned(password)
  spec bits = policy.score(password, user_details)?.bits
  prove unmet.has(:not_allowed) == policy.is_missed(:not_allowed, typed, is_banned, bits)
  prove every class: CharacterClass {
    unmet.has(:too_few(class, written.minimum(class)))
      == (is_short and tally(typed, class) < written.minimum(class))
  }

  prove unmet.has(:too_few_kinds(written.min_kinds))
    == (is_short and kind_count(typed) < written.min_kinds)
}

// The advice never pulls both ways, or treats an accepted password as refused.
pub proof fn advice_can_be_followed(
  policy: Policy,
  password: Str,
  user_details: [Text],
  shared_max_length: config.Length?,
) {
  claim if policy.judge(password, user_details, shared_max_length) returns judged {
    not (judged.advice.has(:lengthen) and judged.advice.has(:shorten))
      and not (judged.is_accepted()
        and (judged.advice.has(:start_over) or judged.advice.has(:shorten)))
      and every length: Int {
        if judged.advice.has(:use_passphrase(length)) {
          not judged.advice.has(:shorten) and not judged.is_accepted()
        }
      }
  }
}
