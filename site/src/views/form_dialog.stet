import widgets/dialog
import widgets/toasts
import ../rules/part { Minute }

// A stray click outside doesn't close this, since that would lose what's been typed.
pub view FormDialog(
  title: Str,
  accept: Str,
  on.accept,
  on.close,
  children: view(),
  is_ready: Bool = true,
) {
  <dialog.AlertDialog aria-label="{title}" class="form-dialog" on.close={on.close()}>
    <form on.submit={on.accept()}>
      <h2>{title}</h2>
      children()
      <footer>
        <button type="button" on.click={on.close()}>"Cancel"</button>
        <button class="primary" disabled={not is_ready}>{accept}</button>
      </footer>
    </form>
  </dialog.AlertDialog>
}

// A time's field takes years that a board's clock doesn't have, and then this says so.
pub fn minute_entered(moment: Moment?) -> Minute? {
  minute = Minute.of((try moment).ms().floor_div(60_000))
  if minute is none { toasts.show("Enter a time from 1970 to 9999.", kind: :error) }
  minute
}
