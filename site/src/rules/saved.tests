import ./board { Board }
import ./helpers { lives }

// This was saved before a board had any claims. Card 1 has 250 roses, and card 3 has 90 bouquets,
// which used up card 2. Card 4 was shipped and cleared from the log, and card 5 was discarded
// before intake grew warmer. The tulip is no longer among the varieties.
const first_release: Str = embed "golden/first_release.json"

test "a board that the first release saved still opens" {
  board = json.decode<Board>(first_release)
  expect board.cards.map(card => lives(board, card.id)) == [[760, 700], [820], [820]]
}
