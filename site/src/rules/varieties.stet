// The changes to a board's list of varieties.
part of board

spec fn has_new_variety(after: [Lot], before: [Lot], variety: Variety) -> Bool {
  after.size == before.size and every i, lot in before {
    after[i].variety == if lot.variety.id == variety.id { variety } else { lot.variety }
  }
}

// Replaces the variety that she saw as `was`, or adds one if that's `unsaved`. Its lots age at the
// new rates from now on.
pub fn Board.save_variety(edit self, was: Variety, variety: Variety) {
  require variety.id == was.id
  claim succeeds == (was.id == unsaved or (old @varieties).has(was))
  claim if succeeds {
    any saved in @varieties { saved == Variety { ..variety, id: saved.id } }
  }

  claim fails or was.id == unsaved or @varieties.has(variety)
  claim every other in old @varieties { other == was or @varieties.has(other) }
  claim keeps_past(@lots, old @lots)
  claim if was.id == unsaved {
    @lots == old @lots
  } else {
    fails or has_new_variety(@lots, old @lots, variety)
  }

  if was.id == unsaved {
    @varieties.push(Variety { ..variety, id: @unused_variety_id() })
    return
  }

  at = @varieties.find(was) else fail Refusal.variety_changed
  @varieties[at] = variety
  @lots =
    @lots.map(lot => if lot.variety.id == variety.id { lot.with_variety(variety) } else { lot })
  proof layout_is_kept(@lots, old @lots)
  holdings.update_all_paces(edit @lots, @cards, @temperatures, @now)
  proof layout_keeps_orders(@cards, @lots, old @lots, @orders)
}

// Lots have their own copy of a variety, and go on aging by it.
pub fn Board.remove_variety(edit self, was: Variety) {
  spec is_ordered = any order in old @orders { order.product == :stems(was.id) }
  claim succeeds == ((old @varieties).has(was) and not is_ordered)
  claim every other: Variety {
    fails or @varieties.has(other) == (other != was and (old @varieties).has(other))
  }

  if not @varieties.has(was) { fail Refusal.variety_changed }
  if @orders.first_where(order => order.product == :stems(was.id)) is some(order) {
    fail Refusal.variety_ordered(order.number)
  }

  @varieties.retain(variety => variety.id != was.id)
}

fn Board.unused_variety_id(self) -> Int {
  ids = @varieties.map(variety => variety.id) + @lots.map(lot => lot.variety.id)
  (ids.max() else 0) + 1
}
