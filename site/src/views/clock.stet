// The choice of board, and that board's clock.
import icons { Icon }
import widgets/dialog
import ../practice
import ../shop { Mode }
import ../words
import ./backup { BackupButtons }

pub view ClockBar() {
  <div class="row clock">
    <time>{words.time(shop.board.now)}</time>
    if shop.mode == :practice {
      <button class="run" on.click={practice.toggle_running()}>
        if practice.is_running {
          <Icon name={icons.pause}/>"Pause"
        } else {
          <Icon name={icons.play}/>"Let time run"
        }
      </button>
      <button on.click={practice.skip_ahead(60)}>"+1 hour"</button>
      <button class="ghost" on.click={start_over()}>"Start over"</button>
    } else {
      <BackupButtons/>
    }
  </div>
  <div class="segmented" role="group" aria-label="Which board">
    for mode in Mode.all {
      <button aria-pressed={mode == shop.mode} on.click={shop.switch_to(mode)}>{mode.label}</button>
    }
  </div>
}

action start_over() {
  skip if running

  detail =
    "Its lots, orders, customers and varieties go back to the sample. Your own board isn’t touched."
  if await dialog.confirm("Reset the practice board?", detail, accept: "Reset it") {
    practice.start_over()
  }
}
