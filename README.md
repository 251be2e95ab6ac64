# Flower Freshness Board

A board for a cut-flower exporter. Each of its five places uses up a lot's vase life at its own rate. Every card shows the days that it has left and the customers that it can still reach, and the board says which card to cool first. Orders keep cards for a customer, so that no stem is promised twice.

It's a web page with no server, written in Stet. Stet's pages are experimental, and this one has only been tried in Chromium.

    stet run --watch    # serves the page, and prints its address
    stet test           # runs the tests
    stet prove          # proves the claims
    stet release        # writes the site to site/dist

## Using it

The page opens on a **Practice** board. Press **Let time run** to pass an hour each second, and see what the dock does to the tulips. **My board** is a separate one that follows the real clock, even while the page is closed.

- Drag a card to another place, and type each place's temperature above it.
- Click a card for its chart, its deadlines and its history, or to split or discard it. Once it's in the truck, you can ship it from there.
- If you forgot to move a card, fill in **Moved at** on its sheet, and then choose the place.
- Click a customer, above the places, to pick out the cards that can reach them.
- **Make bouquets** mixes stems from several cards, and shows beforehand where they could go.
- Take **Orders**, and **Fill**, **Load** and **Ship** each one. A card's sheet can also reserve it or free it.
- Put in your own **Customers** and **Varieties**. Those that it starts with are made up, and so are their rates.
- The **Log** lists what has left, and can put a card back.

Boards are kept in the browser, so save a backup now and then. Clear the log when it grows to some hundreds of cards, since it slows each change and fills the browser's storage.

## The rules

**Aging.** A variety has four rates, at 0, 10, 20 and 30 °C, each higher than the last. A rate is the days of vase life that one day uses up. Other temperatures, in whole degrees up to 40, follow straight lines through those. Days left are shown rounded down.

**A typed temperature** counts on Enter, on leaving the field, or once you've stopped typing for five seconds, from then. An empty field, or an entry that isn't allowed, changes nothing. After those five seconds the page says which temperature still counts, until the field shows that one or a new one counts. Leaving such a field brings back the one that counts, and says why. A new one from another tab replaces what's typed.

**A new lot's days** are its variety's until you type in that field, and again if you leave it empty. Choosing a variety keeps whatever you've typed there, even a mistake.

**Life never comes back.** The cooler only slows aging. A new temperature or rate counts from when it's entered, and a late move can only cost life or leave it as it is. If the device's clock is set back, nothing grows younger, and any jump forward costs life. The exception is opening a backup, which replaces the whole board, and ages it up to now. The page first gives the date and time that the backup was saved, and warns that later moves and shipments are forgotten.

**Late moves.** With a time in "Moved at", choosing a place on a card's sheet records the move from then. For each flower on the card, the minutes since are taken off its current stay, and spent in the new place, at its present temperature and today's rates. A stay that's left with no time drops out of the story, and a reserved card stays reserved. No other card changes, and each flower's story covers the same total time as before. It's refused, with the first of these reasons that applies, if:

- the time is later than now;
- the card is already in that place;
- it's longer ago than the current stay has lasted, for any flower on the card. That's the last line of its story, so a new temperature or rate starts one, and a split doesn't; or
- any flower would be left with more life than it has now. That's so when the new place is colder, unless the time is now, or the flowers would still be spent.

The field empties after a move and when the sheet closes, and keeps its time after a refusal. While it's empty, a card moves from now, as it always does by dragging, Cool it and Load. While it's half filled in, choosing a place moves nothing.

**The log.** Put back is for a card that never really left. So a card in the log, shipped or discarded, ages as if it still stood in its last place. It follows each new temperature there and each new rate of its varieties, and its story shows those stays. The log's time and days on arrival stay as written. If a shipment really returns, receive it as a new lot, with its days lowered. A board or a backup from before this rule opens with the lives that it was saved with, and its logged cards follow their places from the moment of that saving.

**The practice clock** stops at the last minute of the year 9999, in UTC.

**Splits.** The parts of a lot keep its history, and add up to its stems, counting those that are in bouquets or have left.

**A board that isn't saved.** While the board that's showing isn't saved, as when the browser's storage is full, every screen and a card's sheet have a warning that can't be dismissed. It says that a reload will lose changes, and to save a backup and then clear the log. Changes still show, and a backup of My board has them all. Practice has no backup, so its warning sends you to My board to make room. Saving is tried again at each change, and on My board each minute, and the warning goes once a save has all of those changes. A tab of My board that you aren't using doesn't stand in its way. But if you've changed the board in another tab meanwhile, neither is written over the other, and the warning stays until you reload or open a backup.

**Older boards.** Every board and backup that opens today must always open, with the same lives.

**Damaged boards.** A backup is turned down if its lots and cards don't match, an id is used twice or is out of range, a card that's on the board doesn't age at its place's rate, a lot's variety differs from the listed one, or a part is thousands of years old. So is one in which a stem is reserved twice, a card is reserved in the log or for no order, the log names an order that's still open, or an order holds too much or the wrong product, or asks for a customer or a variety that isn't listed. The same damage makes a board that's kept in the browser unreadable. Until her next change takes its place, Save a backup gives that board just as it's stored, so that it can be mended. Meanwhile the clock shows the present time. An unreadable practice board gives way to the sample.

**Changes that come too late.** Saving or removing a customer or a variety is refused if another tab has changed it since it was opened, and a form keeps what was typed. So is saving, cancelling or shipping an order, which has also changed if it holds other cards or another amount, as when another tab fills it, or frees or splits one of its cards. Moving its cards doesn't count. Undo is refused if its card has changed since it left.

**Customers.** A card can reach a customer if every flower on it has at least their minimum after the journey, which has its own length and temperature. So a bouquet is judged by the flower that's shortest-lived on arrival. Time in the Truck column is waiting, and the journey begins at Ship. The Customers screen lists all of them at once, however many there are.

**Customers in one city.** While customers share a city, each is shown as "Oslo (Nordlys)". One who has no name, or is alone in a city, goes by the city. A shipment is logged with the name whenever there is one, and renaming or removing the customer doesn't change that. A customer can't be saved with the same city and name as another. Cities and names are compared without regard to capitals, or to spaces at either end. An older board that has such a pair still opens, and saving either of the two is refused until its city or name differs.

**The chart** joins each dot to a number above the plot, and a key below it gives each number's customer and deadline. If there are more than 20 dots, neighbors share a number.

**Cool first** picks the reserved card with the shortest "Cool within", and names its order. A "Leave within" counts as one, if its card is somewhere warmer than the cooler. Without either, it looks at the cards that have life left, are somewhere warmer than the cooler and aren't on course. The most urgent of those is the first to lose a customer, and those that have no customer left come last. Either way, a tie goes to the card that's earlier in the board's order.

### Orders

Four rules must always hold:

- No stem is reserved twice, and an order never holds more than its quantity, or the wrong product.
- An order ships whole or not at all, and every flower in it arrives with the customer's minimum.
- The board never says "Nothing to cool" while a late order's card can still reach its customer and is somewhere warmer than the cooler.
- Every board and backup from before there were orders still opens, with none.

**An order** has a customer, a quantity up to 1,000,000, a time to leave and one product. That's loose stems of a variety, or bouquets of a name, whatever its capitals and outer spaces. Orders are numbered from 1, and listed by time and then number. A board never reuses a number, but a backup brings its own numbering with it. From the minute after its time, an order is "Late", and is judged as leaving now. Its time can be changed, even to one that has passed, and so can its quantity, but not to less than it holds. Cancelling it asks first, and frees its cards.

**A reserved card** shows its order, its customer and one of four states, in place of its cities and next loss.

- "On course": it can wait where it is until the order leaves, and still reach the customer.
- "Cool within 7 h 26 min": it can't, but waiting in the cooler would do, if it's moved by that minute. From a day up, this is rounded down to the hour.
- "Leave within 1 h", in place of "On course" while the order is Late: that's the time to the last minute at which it can reach the customer, if it stays where it is. It's rounded in the same way. A free card's sheet shows it too, beside a late order that could use the card.
- "Won't make it": it can't reach the customer when the order leaves, even by way of the cooler. It stays reserved, and counts toward the order, until she frees it or presses Fill.

**Fill** frees the order's cards that won't make it. Then it reserves free cards of the product, first those that can wait where they are and then those that need cooling. In each group the fewest days left go first, unrounded, and a tie goes to the card that's earlier in the board's order. It splits off just what's needed from the last card, keeps what it finds if that's too little, and moves nothing. A card's sheet can free it, or reserve it for any short order whose Fill could use it, with the same split.

**Reserved cards** move and age as usual, and both halves of a split stay reserved. Bunching one, taking it apart or shipping it alone is refused, naming the order. So is removing a customer or a variety that an order asks for. Discarding frees a card, and whatever comes back from the log is free. A customer's button doesn't count or pick out cards that are reserved for someone else.

**Load** moves all of an order's cards to the truck. **Ship,** early or late, is refused with the reason unless the order is full, and every card is in the truck and can reach the customer now. Otherwise it asks, since there's no Undo, and checks again after the answer. It logs each card with the order's number, as "Oslo, order 1", and removes the order.

## Limits

The owner has chosen to live with these.

- **Every forward jump of the clock is charged, for good,** since too little life is better than too much. A clock that's wrongly set ten days ahead, or set back and then put right, can leave every card spent, and only a backup undoes that.
- **An old backup may replace the board.** Its cards may look fresher than they are, and shipped ones may come back.
- **A backup brings its own order numbers.** After opening an old one, the numbers that were given out since are given out again.
- **A forgotten move to a colder place only counts from now,** since a late move may not give life back. The card keeps fewer days than it really has.
- **A mistaken late move can't be undone,** and the page doesn't ask first.
- **A late move doesn't use a place's earlier temperatures.** All of its minutes are counted at the temperature that the place has now.
- **Only the current stay can be corrected.** A late move can't reach back past the card's last move, or past a new temperature or rate. A move by mistake counts, even if you move the card straight back.
- **Closing a refusal empties a half-filled "Moved at".** The next move is then from now.
- **In the hour that repeats when summer time ends, a time means the earlier one.** A late move can be charged an hour too much.
- **A mistyped lot can't be corrected.** Any days up to 60 are taken without a question, and the only way out is Discard, which counts its stems as discarded.
- **Two varieties may have the same name,** so you may choose the wrong one for a lot or an order. One that's removed and added again is another variety, whose rates and orders don't apply to the old lots.
- **Bouquet names that differ in their kind of apostrophe are different products.** An order for "King's Day" can't use "King’s Day".
- **Ship's question doesn't follow another tab's change to the customer,** so the order can go to another city than it names.
- **Put back erases an order's shipment from the log without asking,** and the order doesn't return.
- **Clear the log clears all of it,** including cards that a search hides, and any that leave in another tab while it asks.
- **A reload opens the board that was last chosen in any tab,** so real work could be entered on Practice.
- **If My board isn't saved and you switch to Practice, there's no warning there,** and a reload loses its changes.
- **A tab that's still running the page from before there were orders erases them** when it saves. Reload it.
- **Backups have no checksum.** So a file can be mended by hand, but damage that leaves a consistent board, such as a changed number of days, isn't noticed.
- **The browser stores about 5 MB, for both boards together.** A long log fills that fastest, since each new temperature adds a stay to every logged card in that place. With 300 shipped cards, some 200 changes of the truck's temperature are enough.
- **Boards are in the browser's plain storage.** By Stet's guide, a browser that's killed can lose a minute of changes, and one of two saves within a few milliseconds can be lost. Each open tab of My board saves once a minute.
- **Stems are typed without thousands separators,** as 1200.

## What's proved

These hold for every board and every input, unless the code stops with an error (a panic). It isn't proved never to do that. The rules are in site/src/rules, the claims on a whole board are at the top of board.stet, and those on orders are in ordering.stet.

They're about changes to a board, so they leave out opening a backup and Start over, which replace it. **It isn't proved that a change gets saved.** That the page warns when one isn't is only tested.

A *part* is some stems of one lot that have been kept together. A *stay* is one line of their story.

**Aging**

- A colder temperature always ages a variety more slowly.
- Every flower on the board ages at its variety's rate for its card's place. That's still so after a move, a new temperature, a new rate or Put back.
- So does every flower in the log, for its card's last place. Shipping, discarding and Put back change no flower, so time in the log costs just what it would on the board.
- A lot's rates are those that Varieties lists, unless its variety has been removed.
- A new lot starts with the days that were entered.
- When a board's clock goes forward, each flower loses exactly those minutes at its rate, down to no life, and only its current stay grows. Setting the clock back changes no flower.
- Only time and a late move change a stem's life, or where it has spent its time. Splitting, bunching and taking apart don't, and nor does any other change.
- A saved board is read with the lives, the time spent in each place and the log entries that it was saved with.
- Adding minutes to the practice clock gives the later time, or else the last minute of 9999.

**Late moves**

- One is accepted exactly when the card is on the board and in another place, the time isn't later than now, each flower's current stay reaches back that far, and no flower would gain life.
- Each flower on the card then has a new stay from that time, at the place's present temperature and its variety's rate. The stay before is that much shorter, and is dropped if that leaves it no time. Earlier stays are as they were.
- The card keeps its stems and any reservation, no other card or flower changes, and each flower's story covers the same total time as before.
- No flower gains life. That's checked on every late move, and it's proved that the check misses none.

**Stems and cards**

- A lot's parts always add up to its stems.
- A stem stays on some card until that card is cleared from the log. Clearing drops just the cards that have left, and the lots that have nothing on the board. A lot that stays still counts its cleared stems.
- A card of loose stems has one part. A card of bouquets has at least two, which divide evenly among its bouquets.
- No two cards, lots, customers or varieties share an id.
- A card on the board can be split exactly when that leaves something on both halves. The new card gets its exact share of each lot, with its history.
- Bouquets can be made exactly when two or more cards of loose stems are chosen, and each is on the board, is free and has enough. Each gives just what the recipe asks, and only to the new card.
- Taking a card apart leaves cards of loose stems in its place.
- Splitting, bunching and taking apart touch no other card's stems.
- A change that's refused leaves the board as it was.

**What a card shows**

- Every card on the board gets its figures from all of its own flowers, and from no others.
- Its days left are its shortest-lived flower's. For each customer, its days on arrival are those of the flower that's shortest-lived by then.
- It can reach a customer exactly when every flower meets the minimum after the journey, and its deadline is the last minute at which that's so.
- Its next loss is the customer whose deadline comes first, or with none left, the end of its life. The time until that loss is right, both where it is and in the cooler.
- A reserved card shows its own order, and is "On course", "Cool within", "Leave within" or "Won't make it" just as the rules above say. Each "within" is the last minute that would do. A late order's card is never "On course", and a card that can't reach its customer even now is always "Won't make it".
- Cool first always picks some card while a late order's card can still reach its customer and is somewhere warmer than the cooler. That the page then doesn't say "Nothing to cool" is tested.
- Cool first picks the card with the shortest "Cool within", or "Leave within" somewhere warmer than the cooler. Without either, it picks the most urgent of the cards that it looks at. A tie goes to the earlier card, and it never picks one that's on course. That it looks at every card that it should is only tested.
- A card that's somewhere warmer than the cooler would age more slowly in the cooler.
- A customer's button picks out a card exactly when it can reach them and isn't reserved for someone else.

**Orders**

- An order holds no more than its quantity, and only cards of its product that are on the board. Its customer and its variety stay listed.
- No stem is reserved twice, since a stem is on one card, and a card has at most one order.
- Each new order gets the next number, and no change sets the numbering back. Orders are listed by time, and then number.
- You can save an order exactly when it hasn't changed since you opened it, and the quantity isn't less than it holds. You can cancel one exactly when it hasn't changed, and that frees just its cards.
- A card only leaves its order by Free, Fill, Discard, Cancel or Ship. Both halves of a split are reserved as the whole was, and the order holds as much as before.
- Fill takes only free cards of the product. Of those that it finds would make it, it takes the best first, and leaves the order short only if it has taken them all. It moves no card.
- You can reserve a card exactly when the order is short and Fill could use it. The order gains the whole card, or just what it lacked, and no other card changes.
- Fill and Reserve should take no card that won't make it, and Fill should free just its own order's cards that won't. **Finding those cards is only tested.**
- Load moves just the order's cards to the truck.
- An order can ship exactly when it hasn't changed since you pressed Ship, is full, and each of its cards is in the truck with every flower able to reach the customer now. Then all of its cards leave and no others, each is logged with the order's number and its days on arrival, and the order is removed. Otherwise nothing changes.

**The log**

- You can ship a single card exactly when it's free, is in the truck and can reach the customer.
- Shipping or discarding takes just that card off the board. The log has the time, and for a shipment, the customer and the days of the flower that's shortest-lived on arrival.
- Put back returns just that card. Undo does so exactly when the card is still as it left.
- Only shipping, discarding, Put back, Undo and clearing the log change which cards are in the log, or their entries.

**Customers and varieties**

- You can add or save one exactly when it's new or hasn't changed since you opened it. A customer must also differ from every other in city or name.
- You can remove one exactly when it hasn't changed, and no order asks for it.
- Saving or removing one keeps all the others, and nothing else changes either list.
- If no two customers have the same city and name, no change makes it so.
- A city counts as shared exactly when two or more customers are in it.

**Questions**

- Opening a backup replaces your board, and Ship sends an order, only after you've said yes. This rests on Stet's experimental model of pages.

## What's checked as it runs

Each board that's read from the browser or a backup is checked for the damage that's described above. It's proved that any board which passes meets a board's claims, and that the check of those claims passes every board that the page can make. The limits on ids and ages, and on the order numbers in the log, are only tested, by setting each number of a saved board to its extremes. That the page reads every board through this check is only tested too.

## What's only tested

- The rates between the four that are entered, and above 30 °C.
- That capitals and outer spaces don't count in a city or a name, how a customer's label is worded, and that the page shows it everywhere and fits it on a phone.
- When a typed temperature counts, and when the page says which one still does. Drawn runs of typing check both.
- That the Customers screen lists every customer, under each sort and on a phone.
- That choosing a variety keeps the days that you've typed for a new lot.
- Which reason a refused late move gives, that "Moved at" is read in your time zone, when it empties, and that Enter or a half-filled time moves nothing.
- The number of bouquets that a split leaves behind, where a new card goes in the board's order, and the order of customers.
- That capitals and outer spaces don't count in a bouquet's name, when an order is marked "Late", which reason and which order a refusal gives, and that the card which Fill or Reserve splits off stays in its place.
- That the page passes the rules the right card, figures and time, and otherwise replaces a board only on Start over. That includes the clocks, a backup's date, saving, two tabs at once, and that bouquets take just what their form shows.
- That the warning shows just while a board isn't saved, for each way of writing either board, that a backup then has what's showing, and that a second tab neither blocks that save nor loses its own changes. One test fills Chromium's storage with a real log.
- That a board reads back from its JSON, including one with orders, one that the first release saved, one whose log kept its old rates, and one with the same customer twice.
- What the page draws, including its rounding, totals and chart, the cost of each stay, the order form's times, and how all of it fits a phone. Page tests compare those with answers that were worked out by hand.

Generated sequences also compare the board with a plain model (sequences.tests and model.tests). They receive, move, move late, reorder, split, bunch, take apart, ship, discard, put back, clear the log, change temperatures and rates, and set the clock both ways. They also take, change, cancel, fill, load and ship orders, and reserve and free cards. After each step, the two must agree on any refusal, and on every order, card, state, stem, life and stay.

## Stet's parts

The page uses the starter's look, extra/sortable, extra/data_table, dialog, toasts, tabs, combobox, uploads and icons. It leaves these:

- **extra/undo,** since going back to an earlier board would restore vase life. Put back, Take apart and dragging back undo a mistake, and keep the aging.
- **extra/data_table in a card's sheet,** where the customers are a bar chart and the stays are a timeline. It does draw the Customers and the Log.
- **extra/data_table for the Orders,** since they have one fixed sequence, and each holds a list of cards and not a row of values.
- **combobox for varieties and customers,** since a plain select does for a short list. It does suggest a bouquet's name.
- **menus, tooltips and shortcuts,** since there are few commands, and they're all in view.
