// My board, which follows the real clock, and how it's kept in the browser. Only this file writes
// it, for `change`, `tick` or `replace`.
import json
import storage
import ./rules/board { Board }
import ./rules/part { Minute }
import ./rules/sample
import ./wall_clock

// How the board that's showing stands with what the browser has stored.
pub type SaveState =
  // They agree, and this tab shows what any other saves.
  | saved
  // What's stored is damaged. It's left there to be mended, until her next change takes its place.
  | unreadable
  // The last save failed, so only this tab has her changes. Each later write tries again.
  | unsaved

const storage_key = "board"

live slot =
  storage.slot(storage_key, sample.empty_board(), from_text: Board.read, shows_notice: false)

// Her first change takes the place of a board that can't be read, even if it's yet to be saved.
pub live state: SaveState = if @slot.has_failed {
  :unsaved
} else if @slot.is_unreadable {
  :unreadable
} else {
  :saved
}

// In the unreadable state no tick is saved, so what's showing is aged up to this.
var last_tick = wall_clock.now()

// In the unsaved state, this is what was stored when this tab's board parted from it.
var parted_from: Text? = none

pub live board = match @state {
  :saved | :unsaved => @slot.value
  :unreadable => aged_to(@slot.value, @last_tick)
}

pub fn change<E>(make_change: pure fn(edit Board) fails E) fails E {
  save(wall_clock.now(), make_change)
}

// Each minute is saved, so that a clock that's set back can't return life that was seen to go.
pub fn tick() {
  now = wall_clock.now()
  @last_tick = now
  match @state {
    :saved | :unsaved => if now != @slot.value.now {
      save(now, _ => {})
    }
    :unreadable => {}
  }
}

// Writes over whatever is stored, in any state, so ask first.
pub fn replace(take backup: Board) { overwrite(aged_to(backup, wall_clock.now())) }

// A board that can't be read is given as it's stored, so that someone can mend it.
pub fn backup_text() -> Text {
  if @state == :unreadable and read_storage() is some(text) { return text }

  // The board's clock is the backup's date, and it lags for a moment after the device wakes.
  json.encode(aged_to(@slot.value, wall_clock.now()))
}

fn save<E>(now: Minute, make_change: pure fn(edit Board) fails E) fails E {
  match @state {
    :saved | :unreadable => @parted_from = read_storage()
    :unsaved => rejoin_other_tabs()
  }

  @slot.change(it => {
    it.advance_to(now)
    make_change(edit it)
  })
}

// After a failed save, a slot neither takes another tab's board nor writes over it. But each tab
// saves every minute, and where only time has passed on one of the two boards, the other has all.
// If both have changes, this one stays unsaved.
fn rejoin_other_tabs() {
  stored = read_storage() else return
  if @parted_from == stored { return }

  shared = if @parted_from is some(text) {
    Board.read(text) else return
  } else {
    sample.empty_board()
  }

  theirs = Board.read(stored) else return
  if has_only_aged(theirs, shared) {
    overwrite(@slot.value)
  } else if has_only_aged(@slot.value, shared) {
    overwrite(theirs)
  }
}

fn overwrite(next: Board) {
  @slot.set(next)
  @parted_from = read_storage()
}

fn read_storage() -> Text? { Storage.get(:local, storage_key) }

fn has_only_aged(later: Board, earlier: Board) -> Bool { later == aged_to(earlier, later.now) }

fn aged_to(take older: Board, now: Minute) -> Board {
  older.advance_to(now)
  older
}
