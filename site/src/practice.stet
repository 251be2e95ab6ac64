// The practice board, whose clock only moves when it's told to. Only this file writes it.
import storage
import ./rules/board { Board }
import ./rules/card { Refusal }
import ./rules/part { minute_after }
import ./rules/sample
import ./wall_clock

// This stands in until a board is saved, and for one that can't be read.
var first_board = sample.practice_board(wall_clock.now())

live slot = storage.slot("practice", @first_board, from_text: Board.read, shows_notice: false)

pub live board = @slot.value
pub live is_unsaved = @slot.has_failed
pub var is_running = false

pub fn change(make_change: pure fn(edit Board) fails Refusal) {
  @slot.change(it => make_change(edit it))
}

pub fn start_over() {
  pause()
  @slot.set(sample.practice_board(wall_clock.now()))
}

pub fn skip_ahead(minutes: Size) {
  @slot.change(it => it.advance_to(minute_after(it.now, minutes)))
}

pub fn toggle_running() { @is_running = not @is_running }

pub fn pause() { @is_running = false }

// An hour passes each second.
task run_clock {
  run while @is_running

  loop {
    await sleep(250ms)
    skip_ahead(15)
  }
}
