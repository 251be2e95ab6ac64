// Which of the two boards is showing, and what the views draw from it. Her changes to its cards,
// orders and settings go through `change`. The clocks, Start over and a backup don't, since each
// belongs to one board. They're in practice.stet and own_board.stet, which do all of the saving.
import json { Json }
import storage
import widgets/toasts
import ./own_board { SaveState }
import ./practice
import ./rules/board { Board }
import ./rules/card { Refusal }
import ./rules/naming
import ./rules/outlook

pub table Mode | label: Str {
  practice     | "Practice"
  own          | "My board"
}

pub Mode is Json

live last_mode = storage.slot("mode", Mode.practice)

// Each tab has its own mode, so that another tab can't swap the board under an open form.
pub var mode = @last_mode.value

pub live board = match @mode {
  :practice => practice.board
  :own => own_board.board
}

pub live save_state: SaveState = match @mode {
  :practice => if practice.is_unsaved { :unsaved } else { :saved }
  :own => own_board.state
}

pub live cards = outlook.outlooks(@board)
pub live loose_cards = @cards.filter(it => it.card.bouquet is none)
pub live shared_cities = naming.shared_cities(@board.customers)
pub live most_urgent = outlook.most_urgent(@cards)

// Saves a change. If the rules refuse it, this says why and returns false.
pub fn change(make_change: pure fn(edit Board) fails Refusal) -> ignorable Bool {
  save(make_change) catch refusal {
    explain(refusal)
    return false
  }

  true
}

pub fn explain(refusal: Refusal) { toasts.show(refusal.message(), kind: :error) }

fn save(make_change: pure fn(edit Board) fails Refusal) {
  match @mode {
    :practice => practice.change(make_change)
    :own => own_board.change(make_change)
  }
}

pub fn switch_to(next: Mode) {
  @mode = next
  practice.pause()
  @last_mode.set(next)
}

// While My board isn't showing, nothing writes it, and its first tick makes up the time.
task tick_own_board {
  run while @mode == :own

  loop {
    own_board.tick()
    await sleep(5s)
  }
}
