// The page's state. Every change to a board goes through `change`.
import json { Json }
import storage
import widgets/toasts
import ./rules/board { Board }
import ./rules/card { Refusal }
import ./rules/naming
import ./rules/outlook
import ./rules/part { Minute, minute_after }
import ./rules/sample

// The exporter's own board follows the real clock. The practice board's only moves when it's told
// to.
pub table Mode | label: Str {
  practice     | "Practice"
  own          | "My board"
}

pub Mode is Json

const own_key = "board"

var first_practice_board = sample.practice_board(wall_clock())

live practice =
  storage.slot("practice", @first_practice_board, from_text: Board.read, shows_notice: false)

live own = storage.slot(own_key, sample.empty_board(), from_text: Board.read, shows_notice: false)
live last_mode = storage.slot("mode", Mode.practice)

// Each tab has its own mode, so that another tab can't swap the board under an open form.
pub var mode = @last_mode.value
pub var is_running = false

// Her first change takes the place of a board that can't be read, even if it's yet to be saved.
live is_own_unreadable = @own.is_unreadable and not @own.has_failed

// A board that can't be read mustn't be saved over, so what's shown for it is aged without saving.
var last_tick = wall_clock()
live own_board = if @is_own_unreadable { aged_to(@own.value, @last_tick) } else { @own.value }

pub live board = if @mode == :own { @own_board } else { @practice.value }
pub live is_unreadable = @mode == :own and @is_own_unreadable
pub live is_unsaved = if @mode == :own { @own.has_failed } else { @practice.has_failed }
pub live cards = outlook.outlooks(@board)
pub live loose_cards = @cards.filter(it => it.card.bouquet is none)
pub live shared_cities = naming.shared_cities(@board.customers)
pub live most_urgent = outlook.most_urgent(@cards)

fn wall_clock() -> Minute { Clock.now().ms() / 60_000 }

// Saves a change. If the rules refuse it, this says why and returns false.
pub fn change(make_change: pure fn(edit Board) fails Refusal) -> ignorable Bool {
  save(make_change) catch refusal {
    explain(refusal)
    return false
  }

  true
}

pub fn explain(refusal: Refusal) { toasts.show(refusal.message(), kind: :error) }

fn save(make_change: pure fn(edit Board) fails Refusal) {
  match @mode {
    :practice => @practice.change(it => make_change(edit it))
    :own => save_own(wall_clock(), make_change)
  }
}

// What was stored when the saves of her board began to fail, if they're failing.
var parted_from: Text? = none

fn save_own<E>(now: Minute, make_change: pure fn(edit Board) fails E) fails E {
  if @own.has_failed { rejoin_other_tabs() } else { @parted_from = Storage.get(:local, own_key) }
  @own.change(it => {
    it.advance_to(now)
    make_change(edit it)
  })
}

// After a failed save, a slot neither takes another tab's board nor writes over it. But each tab
// saves every minute, and where only time has passed on one of the two boards, the other has all.
fn rejoin_other_tabs() {
  stored = Storage.get(:local, own_key) else return
  if @parted_from == stored { return }

  shared = if @parted_from is some(text) {
    Board.read(text) else return
  } else {
    sample.empty_board()
  }

  theirs = Board.read(stored) else return
  if theirs == aged_to(shared, theirs.now) {
    overwrite_own(@own.value)
  } else if @own.value == aged_to(shared, @own.value.now) {
    overwrite_own(theirs)
  }
}

fn overwrite_own(next: Board) {
  @own.set(next)
  @parted_from = Storage.get(:local, own_key)
}

// A board that can't be read is given as it's stored, so that someone can mend it.
pub fn backup_text() -> Text {
  if @is_own_unreadable and Storage.get(:local, own_key) is some(text) { return text }

  // The board's clock is the backup's date, and it lags for a moment after the device wakes.
  json.encode(aged_to(@own.value, wall_clock()))
}

fn aged_to(take older: Board, now: Minute) -> Board {
  older.advance_to(now)
  older
}

pub fn replace_own_board(take backup: Board) { overwrite_own(aged_to(backup, wall_clock())) }

pub fn switch_to(next: Mode) {
  @mode = next
  @is_running = false
  @last_mode.set(next)
}

pub fn toggle_running() { @is_running = not @is_running }

pub fn skip_ahead(minutes: Size) {
  @practice.change(it => it.advance_to(minute_after(it.now, minutes)))
}

pub fn reset_practice() {
  @is_running = false
  @practice.set(sample.practice_board(wall_clock()))
}

// Each minute is saved, so that a clock that's set back can't return life that was seen to go.
task follow_wall_clock {
  run while @mode == :own

  loop {
    now = wall_clock()
    @last_tick = now
    if now != @own.value.now and not @is_unreadable {
      save_own(now, _ => {})
    }

    await sleep(5s)
  }
}

// An hour passes each second.
task run_practice_clock {
  run while @is_running

  loop {
    await sleep(250ms)
    skip_ahead(15)
  }
}
