// Moving a card, and changing a place's temperature.
part of board

pub fn Board.move(edit self, id: Int, place: Place) {
  claim keeps_past(@lots, old @lots)
  claim succeeds == is_on_board(old @cards, id)
  claim if succeeds {
    @cards == (old @cards).map(card => if card.id == id { Card { ..card, place } } else { card })
  }

  // From now on, each flower on the card ages at its variety's rate for that place.
  claim if succeeds {
    every lot in @lots {
      every part in lot.parts {
        part.card != id or part.stay.climate.pace == lot.variety.curve.pace(@celsius(place))
      }
    }
  }

  at = @find_card(id)
  @cards[at].place = place
  holdings.move(edit @lots, [id], place, @temperatures, @now)
  proof layout_keeps_orders(@cards, @lots, old @lots, @orders)
}

// Records a move that was made at `since`.
pub fn Board.move_late(edit self, id: Int, place: Place, since: Minute) {
  spec ago = old @now - since
  spec is_elsewhere = any card in old @cards {
    card.id == id and card.departure is none and card.place != place
  }

  spec is_within_stay = every lot in old @lots {
    every part in lot.parts { part.card != id or ago <= part.stay.minutes }
  }

  spec gains_life = any lot in old @lots { would_gain_life(lot, id, old @celsius(place), ago) }
  claim succeeds == (ago >= 0 and is_elsewhere and is_within_stay and not gains_life)
  claim if succeeds {
    @cards == (old @cards).map(card => if card.id == id { Card { ..card, place } } else { card })
  }

  claim if succeeds {
    every i, lot in old @lots {
      is_moved_late_to(@lots[i], lot, id, place, @celsius(place), since, ago)
    }
  }

  // Whatever time she enters, no other card changes, no flower gains life, and no story gains or
  // loses a minute.
  claim touches_only(@lots, old @lots, [id])
  claim every i, lot in old @lots { is_no_fresher(@lots[i], lot) and is_as_old(@lots[i], lot) }

  at = @find_card(id)
  if since > @now { fail Refusal.later_than_now }
  if @cards[at].place == place { fail Refusal.already_there(place) }

  // A stay's own `since` won't do for this, as the clock may have been set back during it.
  minutes = @now - since
  if @lots.any(lot => lot.parts.any(part => part.card == id and part.stay.minutes < minutes)) {
    fail Refusal.before_stay
  }

  lots = @lots.map(lot => lot.moved_late(id, place, @celsius(place), since, minutes))
  for i, lot in lots {
    if lot.is_fresher_than(@lots[i]) { fail Refusal.restores_life }
  }

  @cards[at].place = place
  @lots = lots
  proof layout_is_kept(@lots, old @lots)
  proof layout_keeps_orders(@cards, @lots, old @lots, @orders)
}

pub fn Board.reorder(edit self, move: Move<Int>) { move.apply(edit @cards, card => card.id) }

pub fn Board.set_celsius(edit self, place: Place, celsius: Celsius) {
  claim keeps_past(@lots, old @lots)
  claim every other: Place {
    @celsius(other) == if other == place { celsius } else { old @celsius(other) }
  }

  @temperatures[Int(place)] = celsius
  holdings.update_paces(edit @lots, @cards, place, @temperatures, @now)
  proof layout_keeps_orders(@cards, @lots, old @lots, @orders)
}
