// The page's state. Every change to a board goes through `change`.
import storage
import widgets/toasts
import ./rules/board { Board }
import ./rules/card { Refusal }
import ./rules/outlook
import ./rules/part { Minute }
import ./rules/sample

var first_practice_board = sample.practice_board(wall_clock())
live practice = storage.slot("practice", @first_practice_board)

pub live board = @practice.value
pub live cards = outlook.outlooks(@board)
pub live most_urgent = outlook.most_urgent(@cards)

fn wall_clock() -> Minute { Clock.now().ms() / 60_000 }

// Saves a change. If the rules refuse it, this says why and returns false.
pub fn change(make_change: pure fn(edit Board) fails Refusal) -> ignorable Bool {
  @practice.change(it => make_change(edit it)) catch refusal {
    toasts.show(refusal.message, kind: :error)
    return false
  }

  true
}
