// Says that the board isn't saved, for as long as that's so. It can't be dismissed.
import ../shop

pub view UnsavedWarning() {
  if shop.save_state == :unsaved {
    <p class="alert danger unsaved" role="alert">
      <span>
        <b>"This board isn’t saved, so a reload will lose changes."</b>
        // Backups are of her own board, and it's that log which fills the browser's storage.
        match shop.mode {
          :own => " Save a backup, and then clear the log."
          :practice => " On My board, save a backup, and then clear the log."
        }
      </span>
    </p>
  }
}
