// Splitting a card in two.
part of board

// Takes some of a card's stems, or some of its bouquets, for a new card, and returns that card's
// id.
pub fn Board.split(edit self, id: Int, amount: Stems) -> Int {
  claim succeeds == any card in old @cards {
    card.id == id and card.departure is none and amount < amount_on(card, old @lots)
  }

  claim touches_only(@lots, old @lots, [id])

  // The new card has just its share of each lot, with the history that it had on the old one.
  claim if succeeds { are_passed_on(@lots, old @lots, id, result) }
  claim every card in old @cards {
    if succeeds and card.id == id {
      every i, lot in old @lots {
        is_fair_split(@lots[i], lot, id, result, amount, amount_on(card, old @lots))
      }
    }
  }

  // Both halves are the same product in the same place, and are reserved as the whole was.
  claim every card in old @cards {
    if succeeds and card.id == id {
      every half in @cards {
        if half.id == id or half.id == result { is_piece(half, @lots, card, old @lots) }
      }
    }
  }

  claim if succeeds {
    not has_card(old @cards, result)
      and has_card(@cards, id)
      and any half in @cards { half.id == result and amount_on(half, @lots) == amount }
  }

  // No other card changes, and each order holds what it did.
  claim every card in old @cards {
    card.id == id
      or (@cards.has(card) and count_stems(@lots, card.id) == count_stems(old @lots, card.id))
  }

  claim if succeeds {
    every card in @cards { card.id == id or card.id == result or (old @cards).has(card) }
  }

  claim every number: Int {
    held_by(number, @cards, @lots) == held_by(number, old @cards, old @lots)
  }

  at = @find_card(id)
  card = copy @cards[at]
  whole = reservations.amount_of(card, @lots)
  prove every other in @cards { other.id != id or amount_on(other, @lots) == whole }
  if amount >= whole { fail Refusal.nothing_left }

  new_id = @next_card_id()
  proof if card.bouquet is none { only_part_has_every_stem(@lots, id) }
  prove every lot in @lots { divides_evenly(lot, id, whole) }
  holdings.share_out(edit @lots, id, new_id, amount, whole)
  proof passing_on_keeps_rates(@cards, @lots, old @lots, id, new_id, @temperatures)
  prove every i, lot in @lots {
    if card.bouquet is not none {
      divides_evenly(lot, id, whole - amount) and divides_evenly(lot, new_id, amount)
    }
  } by {
    shares_divide_evenly(lot, (old @lots)[i], id, new_id, amount, whole)
  }

  if edit @cards[at].bouquet is some(bouquet) { bouquet.count -= amount }
  prove have_sound_ids(@cards, @lots, new_id)
  prove are_filled(@cards, @lots)
  prove are_settled(@cards, @lots, @temperatures)
  prove all_age_in(@lots, new_id, card.place, @temperatures)
  prove strands_nothing(@cards, @lots, old @cards, old @lots, new_id)
  taken = card.bouquet.map(bouquet => Bouquet { ..bouquet, count: amount })
  half = Card { ..card, id: new_id, bouquet: taken }
  proof shares_add_up(@lots, old @lots, id, new_id, amount, whole)
  proof varieties_are_passed_on(@lots, old @lots, id, new_id)
  proof if half.bouquet is none {
    factor_divides_out(count_stems(@lots, new_id), amount, whole)
  }

  prove amount_on(half, @lots) == amount and amount_on(@cards[at], @lots) == whole - amount
  prove is_split(@cards, @lots, half, old @cards, old @lots, at)
  proof split_keeps_orders(@cards, @lots, half, old @cards, old @lots, at, @orders)
  holdings.insert_card(edit @cards, at + 1, half)
  new_id
}

proof fn factor_divides_out(share: Int, amount: Int, whole: Int) {
  require whole > 0 and share * whole == whole * amount
  claim share == amount
}
