// Making bouquets, and taking them apart.
part of board

// `recipe` says how many stems each bouquet takes from each card. The new card is in bunching.
pub fn Board.make_bouquets(edit self, bouquet: Bouquet, recipe: Map<Int, Stems>) -> Int {
  claim succeeds
    == (recipe.size >= 2
      and every id, stems_each in recipe { can_supply(old self, id, stems_each * bouquet.count) })
  claim touches_only(@lots, old @lots, recipe.keys())

  // Each card gives just what the recipe asks of it, and no other card gives or gains any.
  claim if succeeds {
    every id: Int {
      id == result
        or count_stems(@lots, id)
          == count_stems(old @lots, id) - (recipe.get(id) else 0) * bouquet.count
    }
  }

  claim if succeeds { go_only_to(@lots, old @lots, result) }
  claim if succeeds { @cards.has(Card { id: result, place: :bunching, bouquet }) }

  if recipe.size < 2 { fail Refusal.not_mixed }
  for id, stems_each in recipe {
    invariant every checked, stems in recipe {
      _rest.has(checked) or can_supply(self, checked, stems * bouquet.count)
    }

    @check_loose_stems(id, stems_each * bouquet.count)
  }

  prove every card in @cards { card.order is none or not recipe.has(card.id) }
  new_id = @next_card_id()
  for id, stems_each in recipe {
    invariant keeps_stems(@lots, old @lots) and keeps_varieties(@lots, old @lots)
    invariant have_sound_ids(@cards, @lots, new_id) and are_filled(@cards, @lots)
    invariant strands_nothing(@cards, @lots, old @cards, old @lots, new_id)
    invariant not has_card(@cards, new_id) and keeps_log(@cards, old @cards)
    invariant touches_only(@lots, old @lots, recipe.keys())
    invariant go_only_to(@lots, old @lots, new_id)
    invariant every other: Int {
      drawn = if _rest.has(other) { 0 } else { (recipe.get(other) else 0) * bouquet.count }
      other == new_id or count_stems(@lots, other) == count_stems(old @lots, other) - drawn
    }

    invariant every card in @cards { (old @cards).has(card) }
    invariant every card in old @cards { card.order is none or @cards.has(card) }
    invariant every waiting, _ in _rest { is_loose(@cards, waiting) }
    invariant count_parts(@lots, new_id) == recipe.size - _rest.size()
    invariant every lot in @lots { divides_evenly(lot, new_id, bouquet.count) }
    invariant are_settled(@cards, @lots, @temperatures)
    invariant if is_log_settled(old @cards, old @lots, @temperatures) {
      is_log_settled(@cards, @lots, @temperatures)
    }

    spec (cards, lots) = (@cards, @lots)
    holdings.draw_stems(edit @cards, edit @lots, id, stems_each * bouquet.count, new_id)
    proof passing_on_keeps_rates(cards, @lots, lots, id, new_id, @temperatures)
  }

  holdings.insert_card(edit @cards, 0, Card { id: new_id, place: :bunching, bouquet })
  prove have_sound_ids(@cards, @lots, new_id)
  prove are_filled(@cards, @lots)
  prove strands_nothing(@cards, @lots, old @cards, old @lots, none)
  prove every card in @cards {
    card.order is none or (card.id != new_id and not recipe.has(card.id))
  }

  prove every card in @cards {
    card.order is none or has_same_flowers(@lots, old @lots, card.id)
  }

  proof same_flowers_keep_orders(@cards, @lots, old @cards, old @lots, @orders)
  spec drawn_lots = @lots
  holdings.move(edit @lots, [new_id], :bunching, @temperatures, @now)
  proof layout_keeps_orders(@cards, @lots, drawn_lots, @orders)
  new_id
}

spec fn can_supply(board: Board, id: Int, needed: Int) -> Bool {
  is_on_board(board.cards, id)
    and is_loose(board.cards, id)
    and not is_reserved(board.cards, id)
    and needed <= count_stems(board.lots, id)
}

fn Board.check_loose_stems(self, id: Int, needed: Int) {
  claim succeeds == can_supply(self, id, needed)

  card = @cards[@find_free_card(id)]
  if card.bouquet is not none { fail Refusal.not_mixed }
  if needed > reservations.amount_of(card, @lots) { fail Refusal.too_few_stems }
}

// Gives each flower of a batch of bouquets a card of its own.
pub fn Board.take_apart(edit self, id: Int) {
  claim succeeds == (is_on_board(old @cards, id) and not is_reserved(old @cards, id))
  claim touches_only(@lots, old @lots, [id])

  // The card makes way for cards of loose stems, in the same place.
  claim if succeeds { not has_card(@cards, id) }
  claim every was in old @cards {
    if was.id == id {
      every card in @cards {
        (old @cards).has(card) or card == Card { id: card.id, place: was.place }
      }
    }
  }

  at = @find_free_card(id)
  place = @cards.remove(at).place
  while holdings.find_last_part(@lots, id) is some(part) {
    // The cards are in order throughout. Only the parts that still have `id` are on none.
    invariant have_sound_ids(@cards, @lots, @last_card_id) and are_filled(@cards, @lots)
    invariant keeps_stems(@lots, old @lots) and keeps_varieties(@lots, old @lots)
    invariant strands_nothing(@cards, @lots, old @cards, old @lots, id)

    // Only this card's parts are handed on.
    invariant not has_card(@cards, id) and touches_only(@lots, old @lots, [id])
    invariant keeps_log(@cards, old @cards) and @last_card_id >= old @last_card_id
    invariant every card in old @cards {
      card.id == id or has_same_flowers(@lots, old @lots, card.id)
    }

    invariant every card in @cards {
      (old @cards).has(card) or card == Card { id: card.id, place }
    }

    invariant are_settled(@cards, @lots, @temperatures)
      and all_age_in(@lots, id, place, @temperatures)

    // The cards in the log go on aging as they did.
    invariant if is_log_settled(old @cards, old @lots, @temperatures) {
      is_log_settled(@cards, @lots, @temperatures)
    }

    spec (cards, lots) = (@cards, @lots)
    @last_card_id += 1
    prove count_parts(@lots, @last_card_id) == 0
    holdings.add_card_for(edit @cards, edit @lots, part, at, Card { id: @last_card_id, place })
    proof passing_on_keeps_rates(cards, @lots, lots, id, @last_card_id, @temperatures)
    proof varieties_are_passed_on(@lots, lots, id, @last_card_id)
  }

  proof same_flowers_keep_orders(@cards, @lots, old @cards, old @lots, @orders)
}
