// Chooses what to advise. It's given the password's length and the kinds of its pieces, and never
// its characters.
import ./bands { Band }
import ./scoring { Kind }
import ./verdict { Advice, Unmet }

// The kind of piece that a tip is about.
pub spec fn pattern_of(tip: Advice) -> Kind? {
  match tip {
    :avoid_words => :word
    :avoid_details => :detail
    :avoid_dates => :date
    :avoid_repeats => :repeat
    :avoid_keyboard_runs => :keyboard_run
    :avoid_sequences => :sequence
    :start_over | :lengthen | :shorten | :use_passphrase(_) => none
  }
}

// Every tip that a policy could give, in the order that it gives them.
pub spec fn all_tips(passphrase_length: Int?) -> [Advice] {
  [:start_over, :avoid_words, :avoid_details, :avoid_dates, :avoid_repeats]
    + [:avoid_keyboard_runs, :avoid_sequences, :lengthen, :shorten]
    + if passphrase_length is some(length) { [:use_passphrase(length)] } else { [] }
}

// This is written apart from `all_tips`, so that a slip in either fails the proof.
fn tips_to_try(passphrase_length: Int?) -> List<Advice> {
  claim result == all_tips(passphrase_length)
  claim every tip: Advice {
    result.has(tip)
      == if tip is :use_passphrase(length) { passphrase_length == length } else { true }
  }

  var tips: List<Advice> = [
    :start_over,
    :avoid_words,
    :avoid_details,
    :avoid_dates,
    :avoid_repeats,
    :avoid_keyboard_runs,
    :avoid_sequences,
    :lengthen,
    :shorten,
  ]

  if passphrase_length is some(length) { tips.push(:use_passphrase(length)) }
  tips
}

// The advice comes in a fixed order, so that it doesn't give away the order of the pieces.
// `max_length` is the longest password that every policy allows, and no tip leads past it.
pub fn choose(
  unmet: [Unmet],
  band: Band?,
  piece_kinds: [Kind],
  length: Size,
  max_length: Int,
  passphrase_length: Int?,
) -> List<Advice> {
  claim result == all_tips(passphrase_length).filter(tip => result.has(tip))
  claim every tip: Advice {
    result.has(tip)
      == (not (unmet.is_empty() and band == :strong) and match tip {
        :start_over => unmet.has(:banned)
        :lengthen =>
          length < max_length and (band != :strong or any rule in unmet { rule is :too_short(_) })
        :shorten => any rule in unmet { rule is :too_long(_) }
        :use_passphrase(least) => passphrase_length == least
          and least <= max_length
          and any rule in unmet { rule is :too_few(_, _) | :too_few_kinds(_) }
        else => pattern_of(tip) is some(kind) and piece_kinds.has(kind)
      })
  }

  if unmet.is_empty() and band == :strong { return [] }

  tips_to_try(passphrase_length).filter(tip => match tip {
    :start_over => unmet.has(:banned)
    :avoid_words => piece_kinds.has(:word)
    :avoid_details => piece_kinds.has(:detail)
    :avoid_dates => piece_kinds.has(:date)
    :avoid_repeats => piece_kinds.has(:repeat)
    :avoid_keyboard_runs => piece_kinds.has(:keyboard_run)
    :avoid_sequences => piece_kinds.has(:sequence)
    :lengthen =>
      length < max_length and (band != :strong or unmet.any(rule => rule is :too_short(_)))
    :shorten => unmet.any(rule => rule is :too_long(_))
    :use_passphrase(least) =>
      least <= max_length and unmet.any(rule => rule is :too_few(_, _) | :too_few_kinds(_))
  })
}
