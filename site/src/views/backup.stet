// The exporter's board lives in one browser, so she can keep a copy of it in a file.
import browser
import uploads
import widgets/dialog
import widgets/toasts
import ../own_board
import ../rules/board { Board }
import ../words

pub view BackupButtons() {
  <button class="ghost" on.click={download()}>"Save a backup"</button>
  <uploads.FileButton
    class="ghost"
    accept=".json"
    multiple={false}
    on.files={for file in value { restore(file) }}
  >
    "Open a backup"
  </uploads.FileButton>
}

fn download() {
  Files.download(File([own_board.backup_text()], "flower-board.json"))
}

action restore(file: File) {
  skip if running

  board = Board.read((await Files.read_text(file)) else "") else {
    toasts.show("That file isn’t a backup of a board.", kind: :error)
    return
  }

  detail = "This backup was saved on {words.time(board.now, with_year: true)}."
    + " Its flowers are aged up to now, as if they had stayed where they were."
    + " Later moves and shipments are forgotten, so cards may look fresher than they are,"
    + " and shipped ones may come back."
  if await dialog.confirm(
    "Replace your board?",
    detail,
    accept: "Replace it",
    is_destructive: true,
  ) {
    own_board.replace(board)
  }
}
