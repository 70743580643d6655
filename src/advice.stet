// Chooses what to advise. It's given the kinds of the pieces, and not the password.
import ./bands { Band }
import ./scoring { Kind }
import ./verdict { Advice, Unmet }

// The kind of piece that a tip is about.
pub spec fn pattern_of(tip: Advice) -> Kind? {
  match tip {
    :avoid_words => :word
    :avoid_details => :detail
    :avoid_dates => :date
    :avoid_repeats => :repeat
    :avoid_keyboard_runs => :keyboard_run
    :avoid_sequences => :sequence
    :start_over | :lengthen | :shorten => none
  }
}

// The advice comes in a fixed order, so that it doesn't give away the order of the pieces.
pub fn choose(unmet: [Unmet], band: Band?, kinds: [Kind], has_room_to_grow: Bool) -> List<Advice> {
  claim result == Advice.all.filter(tip => result.has(tip))
  claim every tip: Advice {
    result.has(tip)
      == (not (unmet.is_empty() and band == :strong) and match tip {
        :start_over => unmet.has(:banned)
        :lengthen =>
          has_room_to_grow and (band != :strong or any rule in unmet { rule is :too_short(_) })
        :shorten => any rule in unmet { rule is :too_long(_) }
        else => pattern_of(tip) is some(kind) and kinds.has(kind)
      })
  }

  if unmet.is_empty() and band == :strong { return [] }

  Advice.all.filter(tip => match tip {
    :start_over => unmet.has(:banned)
    :avoid_words => kinds.has(:word)
    :avoid_details => kinds.has(:detail)
    :avoid_dates => kinds.has(:date)
    :avoid_repeats => kinds.has(:repeat)
    :avoid_keyboard_runs => kinds.has(:keyboard_run)
    :avoid_sequences => kinds.has(:sequence)
    :lengthen => has_room_to_grow and (band != :strong or unmet.any(rule => rule is :too_short(_)))
    :shorten => unmet.any(rule => rule is :too_long(_))
  })
}
