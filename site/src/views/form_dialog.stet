import widgets/dialog

// A stray click outside doesn't close this, since that would lose what's been typed.
pub view FormDialog(
  title: Str,
  accept: Str,
  on.accept,
  on.close,
  children: view(),
  is_ready: Bool = true,
) {
  <dialog.AlertDialog aria-label="{title}" class="form-dialog" on.close={on.close()}>
    <form on.submit={on.accept()}>
      <h2>{title}</h2>
      children()
      <footer>
        <button type="button" on.click={on.close()}>"Cancel"</button>
        <button class="primary" disabled={not is_ready}>{accept}</button>
      </footer>
    </form>
  </dialog.AlertDialog>
}
