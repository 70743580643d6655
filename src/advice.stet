// Chooses what to advise. It's given the kinds of the pieces, and not the password.
import ./bands { Band }
import ./scoring { Kind }
import ./verdict { Advice, Unmet }

// The advice comes in a fixed order, so that it doesn't give away the order of the pieces.
pub fn choose(unmet: [Unmet], band: Band?, kinds: [Kind], has_room_to_grow: Bool) -> List<Advice> {
  if unmet.is_empty() and band == :strong { return [] }

  Advice.all.filter(tip => match tip {
    :start_over => unmet.has(:banned)
    :avoid_words => kinds.has(:word)
    :avoid_details => kinds.has(:detail)
    :avoid_dates => kinds.has(:date)
    :avoid_repeats => kinds.has(:repeat)
    :avoid_keyboard_runs => kinds.has(:keyboard_run)
    :avoid_sequences => kinds.has(:sequence)
    :lengthen => has_room_to_grow and (band != :strong or unmet.any(rule => rule is :too_short(_)))
    :shorten => unmet.any(rule => rule is :too_long(_))
  })
}
