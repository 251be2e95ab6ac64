// Every card that has been shipped or discarded.
import fields
import extra/data_table
import widgets/dialog
import ../departures
import ../rules/aging { Life }
import ../rules/board { Board }
import ../rules/card { Card }
import ../rules/part { Minute }
import ../rules/reach { total_stems }
import ../shop
import ../words

data Entry { id: Int, at: Minute, name: Text, stems: Int, sent_to: Text, life_on_arrival: Life? }

Entry is fields.Fields

fn entry_for(board: Board, card: Card) -> Entry? {
  departure = try card.departure
  flowers = board.flowers_on(card.id)
  entry = Entry {
    id: card.id,
    at: departure.at,
    name: words.full_name(card, flowers),
    stems: total_stems(flowers),
    sent_to: "Discarded",
    life_on_arrival: none,
  }

  match departure.outcome {
    :shipped(city, life) => {
      sent_to = if departure.order is some(number) { "{city}, order {number}" } else { city }
      Entry { ..entry, sent_to, life_on_arrival: life }
    }
    :discarded => entry
  }
}

pub view LogScreen() {
  live entries = shop.board.cards.filter_map(card => entry_for(shop.board, card))
  live columns = [
    data_table.column("name", "Flowers"),
    data_table.column("at", "Left", searchable: false),
    data_table.column("sent_to", "Went to"),
    data_table.column("stems", "Stems", numeric: true),
    data_table.column("life_on_arrival", "Days on arrival", numeric: true, searchable: false),
    data_table.actions_column("Actions", width: 120),
  ]
  live table = data_table.table(@entries, entry => "{entry.id}", @columns, default_sort: "-at")

  <Totals entries={@entries}/>
  <header class="intro">
    <data_table.Search table={@table} label="Search the log"/>
    <button disabled={@entries.is_empty()} on.click={clear()}>"Clear the log"</button>
  </header>
  <div class="ledger">
    <data_table.Table
      table={@table}
      label="Departures"
      empty="Nothing has left yet. Move a card to the truck, and open it to ship it."
    >
      view cell(entry, field) {
        match field {
          "at" => "{words.time(entry.at)}"
          "life_on_arrival" => if entry.life_on_arrival is some(life) { "{words.days(life)}" }
          "actions" => <button
            class="small"
            aria-label="Put back {entry.name}"
            on.click={departures.put_back(entry.id)}
          >
            "Put back"
          </button>
          else => "{@table.cell_text(entry, field)}"
        }
      }
    </data_table.Table>
  </div>
  <data_table.Footer table={@table}/>
}

view Totals(entries: [Entry]) {
  live shipped =
    entries.filter(entry => entry.life_on_arrival is not none).sum(entry => entry.stems)
  live discarded = entries.sum(entry => entry.stems) - @shipped

  <dl class="stats">
    <div>
      <dt>"Stems on the board"</dt><dd>{shop.cards.sum(card => card.stems()).with_commas()}</dd>
    </div>
    <div><dt>"Stems shipped"</dt><dd>{@shipped.with_commas()}</dd></div>
    <div><dt>"Stems discarded"</dt><dd>{@discarded.with_commas()}</dd></div>
  </dl>
}

action clear() {
  skip if running

  detail = "Its cards can’t be put back afterward."
  if await dialog.confirm("Clear the log?", detail, accept: "Clear it", is_destructive: true) {
    shop.change(it => it.clear_log())
  }
}
