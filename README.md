# Flower Freshness Board

A board for a cut-flower exporter. Each of its five places uses up a lot's vase life at its own rate. Every card shows the days that it has left and the customers that it can still reach, and the board says which card to cool first.

It's a web page with no server, written in Stet. Stet's pages are experimental, and this one has only been tried in Chromium.

    stet run --watch    # serves the page, and prints its address
    stet test           # runs the tests
    stet prove          # proves the claims
    stet release        # writes the site to site/dist

## Using it

The page opens on a **Practice** board. Press **Let time run** to pass an hour each second, and see what the dock does to the tulips. **My board** is a separate one that follows the real clock, even while the page is closed.

- Drag a card to another place, and type each place's temperature above it.
- Click a card for its chart, its deadlines and its history, or to split or discard it. Once it's in the truck, you can ship it from there.
- Click a city to pick out the cards that can reach it.
- **Make bouquets** mixes stems from several cards, and shows beforehand where they could go.
- Put in your own **Customers** and **Varieties**. Those that it starts with are made up, and so are their rates.
- The **Log** lists what has left, and can put a card back.

Boards are kept in the browser, so save a backup now and then. Clear the log when it grows to some hundreds of cards, since it slows each change.

## The rules

**Aging.** A variety has four rates, at 0, 10, 20 and 30 °C, each higher than the last. A rate is the days of vase life that one day uses up. Other temperatures, in whole degrees up to 40, follow straight lines through those. Days left are shown rounded down.

**Life never comes back.** The cooler only slows aging. A new temperature or rate counts from when it's entered. A card that's put back from the log has aged as it did in its last place. If the device's clock is set back, nothing grows younger, so a clock that was wrongly set ahead costs life too. Opening a backup replaces the whole board, and ages it up to now.

**Splits.** The parts of a lot keep its history, and add up to its stems, counting those that are in bouquets or have left.

**Customers.** A card can reach a customer if every flower on it has at least their minimum after the journey, which has its own length and temperature. So a bouquet is judged by the flower that's shortest-lived on arrival. Time in the Truck column is waiting, and the journey begins at Ship.

**Cool first.** Of the cards that have life left and are somewhere warmer than the cooler, the most urgent is the first to lose a customer. Those that have no customer left come last, and a tie goes to the card that's earlier in the board's order.

## What's proved

The rules are in site/src/rules. These hold for every input on which the code returns. It isn't proved never to panic.

- A colder temperature always ages a variety more slowly, and a card that's moved takes on the rate for its new place.
- Time takes life at a part's current rate, and never adds any. Moving a card, putting it back, or changing a temperature or a variety leaves the life of every part as it was.
- A lot's parts always add up to its stems. When a part is split, both halves have all of its history.
- Some flowers can reach a customer exactly when every one of them meets the minimum after the journey, and their deadline is the last minute at which that's so.
- Shipping never succeeds if a flower on the card would arrive below the minimum.
- Given each card's next loss and whether it's warmer than the cooler, no card is more urgent than the one that's picked.
- The function that puts a backup in place of your board is only called after you've said yes. This one rests on Stet's experimental model of pages.

## What's only tested

- Working out each card's next loss, whether the cooler would help it, and the rates between the four that are entered.
- Which stems go on which card when cards are split, bunched or taken apart. Generated sequences of changes check that the cards hold every stem, and that only time changes a stem's life.
- That a new temperature or rate reaches the cards that are already there, and that a card that's fit does ship.
- The clocks, saving, two tabs at once, backups and the log.
- What the page draws. Page tests compare its figures, lists and chart with answers that were worked out by hand.

## Stet's parts

The page uses the starter's look, extra/sortable, extra/data_table, dialog, toasts, tabs, uploads and icons. It leaves these:

- **extra/undo,** since going back to an earlier board would restore vase life. Put back, Take apart and dragging back undo a mistake, and keep the aging.
- **extra/data_table in a card's sheet,** where the customers are a bar chart and the stays are a timeline. It does draw the Customers and the Log.
- **combobox,** since a plain select does for a short list of varieties.
- **menus, tooltips and shortcuts,** since there are few commands, and they're all in view.
