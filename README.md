# Flower Freshness Board

This board helps a cut-flower exporter to decide which flowers to cool, and who can still be sent them. Her flowers pass through five places, from intake to the truck, and the warmer a place is, the faster it uses up their vase life. The board shows the days that they have left and the customers that they can still reach. It also keeps flowers for orders, so that no stem is promised twice.

It's a web page with no server, written in Stet. Stet's pages are experimental, and this one has only been tried in Chromium.

    stet run --watch    # serves the page, and prints its address
    stet test           # runs the tests
    stet prove          # proves the claims
    stet release        # writes the site to site/dist

## An example

The page opens on a **Practice** board, whose clock stands still until you move it. If you've used it before, press **Start over** and then **Reset it**.

1. The board says "Cool first: Naomi rose #104.2". Those 400 roses are on the dock with 10.2 days left, and their card says "Loses Tokyo in 4 h 42 min".
2. Press **Cool it**. They move to the cooler, and now say "Loses Tokyo in 1 d 18 h". They still have 10.2 days.
3. Open **Orders**, and press **Fill** on order 1, which is 1,800 Gold tulips for Milan. It takes 1,500 at intake that are "On course", and 300 on the dock that say "Cool within 20 h 5 min".
4. Press **Load** on that order, then **Ship**, and then **Ship it**.
5. Open the **Log**. It counts 1,800 stems shipped and 4,150 on the board. The 1,500 arrive with 7.6 days, and the 300 with 7.5.

To watch the flowers age, press **Let time run**, which passes an hour each second.

## Using it

Your real work goes on **My board**, which follows the real clock, even while the page is closed. Its customers, varieties and rates are made up, so first put in your own **Customers** and **Varieties**, and type each place's temperature above it.

Press **Receive a lot** for each delivery, and drag its card along as the flowers move. Click a card to open its *sheet*, where you can see its chart and its deadlines, and move, split, reserve, ship or discard it. **Make bouquets** mixes stems from several cards, and shows beforehand where they could go.

Boards are kept in the browser, so save a backup now and then. Clear the log when it grows to some hundreds of cards, since it slows each change and fills the browser's storage.

The rules use these words:

- A *lot* is one delivery, such as #104. A *part* is some of its stems that have been kept together, such as #104.2.
- A *card* holds one part as loose stems, or two or more that divide evenly among a batch of bouquets. The parts on a card are its *flowers*.
- A *stay* is the time that a part spends in one place, at one temperature and rate. A move, a new temperature or a new rate starts another, and a split doesn't. A part's *story* is the list of its stays.
- The *log* holds the cards that have been shipped or discarded.

## Rules that must always hold

1. **Life never comes back.** The cooler only slows aging. Only time and a late move change a stem's life or the time that it has spent in each place. Setting the clock back makes nothing younger, and any jump forward costs life. The exceptions are opening a backup and Start over, which replace the whole board.
2. **No stem is lost.** A lot's parts keep its story and add up to its stems, counting those that are in bouquets or have left. A stem is on some card until that card is cleared from the log.
3. **No stem is reserved twice,** and an order never holds more than its quantity, or the wrong product.
4. **Every flower that ships arrives with the customer's minimum,** and an order ships whole or not at all.
5. **The board never says "Nothing to cool"** while a late order's card can still reach its customer and is somewhere warmer than the cooler.
6. **A change that's refused changes nothing.**
7. **Every board and backup that opens today always opens, with the same lives.** One from before there were orders has none. One whose logged cards kept their old rates has them follow their places from when it was saved. One with two customers of the same city and name keeps both.

## The other rules

### Aging

**Rates.** A rate is the days of vase life that one day uses up. A variety has four, at 0, 10, 20 and 30 °C, each higher than the last. Other temperatures, in whole degrees up to 40, follow straight lines through those. Each flower ages at its variety's rate for its card's place, until it has no life left and is *spent*. A new temperature or rate counts from when it's entered, and a removed variety's lots keep its rates.

**A typed temperature** counts from when you press Enter, leave the field or have stopped typing for five seconds. An entry that's empty or isn't allowed changes nothing. After five seconds the page says which temperature still counts, until the field shows that one or a new one counts. Leaving such a field brings back the one that counts, and says why. A new one from another tab replaces what's typed.

**A new lot** starts with the days in its form. Those follow the variety that you choose, unless you've typed something there, even a mistake, and haven't emptied the field since.

**A late move** is one that you forgot to enter. Put its time in "Moved at" on the card's sheet, and choose the place. For each flower on the card, the minutes since then come off its current stay, and are spent in the new place, at its present temperature and today's rates. So its story covers the same total time, and a stay that's left with no time drops out. The move is refused, with the first of these reasons that applies, if:

- the time is later than now;
- the card is already in that place;
- the time is longer ago than any flower's current stay has lasted; or
- any flower would gain life. That's so when the new place is colder, unless the time is now or the flowers would still be spent.

"Moved at" empties after a move and when the sheet closes, and keeps its time after a refusal. While it's empty, a card moves from now, and while it's half filled in, nothing moves.

**The practice clock** stops at the last minute of the year 9999, in UTC.

### Cards and customers

**A card's days** are those of its shortest-lived flower, rounded down.

**A card can reach a customer** if every flower on it has at least their minimum after the journey, which has its own length and temperature. So a bouquet is judged by the flower that's shortest-lived on arrival. Time in the truck is waiting, and the journey begins at Ship. A customer's button, above the places, counts and picks out the cards that can reach them and aren't reserved for someone else.

**A deadline** is the last minute at which a card can leave for a customer, if it stays where it is. A free card shows its next loss, which is its first deadline, or with no customer left, the end of its life. The chart joins each deadline's dot to a number, and its key gives that number's customer and time. With more than 20 dots, neighbors share a number.

**Splitting and bunching.** A split has to leave something on both cards, and the new one gets its exact share of each part. Bouquets need two or more free cards of loose stems that each have enough, and take just what their form shows. Taking them apart leaves cards of loose stems in the same place.

**Customers in one city** are each shown as "Oslo (Nordlys)". One who has no name, or is alone in a city, goes by the city. A customer can't be saved with the same city and name as another. Capitals and outer spaces don't count in either, or in a bouquet's name. The Customers screen lists everyone at once.

### Orders

**An order** has a customer, a quantity up to 1,000,000, a time to leave and one product, which is loose stems of a variety or bouquets of a name. Orders are numbered from 1, and listed by time and then number. A board never reuses a number. From the minute after its time, an order is "Late", and is judged as leaving now. You can change its time, even to one that has passed, and its quantity, but not to less than it holds. Cancelling it asks first.

**A reserved card** shows its order, its customer and one of four states, in place of its cities and next loss. From a day up, the times are rounded down to the hour.

- "On course" means that it can wait where it is until the order leaves, and still reach the customer.
- "Cool within 7 h 26 min" means that it can't, but waiting in the cooler would do, if it's moved by that minute.
- "Leave within 1 h" takes the place of "On course" while the order is late, and gives the card's deadline. A free card's sheet shows it too, beside a late order that could use the card.
- "Won't make it" means that even the cooler wouldn't do. The card still counts toward the order until it's freed.

**Cool first** picks the card with the shortest "Cool within", and names its order. A "Leave within" counts as one, if its card is somewhere warmer than the cooler. Without either, it looks at the cards that have life left, are somewhere warmer than the cooler and aren't on course. It picks the first of those to lose a customer, and those with no customer left come last. Here and in Fill, a tie goes to the card that's earlier in the board's order.

**Fill** frees the order's cards that won't make it. Then it reserves free cards of the product, first those that can wait where they are and then those that need cooling. In each group the fewest days left go first, unrounded. It splits off just what's needed from the last card, keeps what it finds if that's too little, and moves nothing. A card's sheet can reserve it, with the same split, for any short order whose Fill could use it.

**A card stays reserved** until you free it on its sheet, Fill frees it, it's discarded, or its order is cancelled or shipped. Both halves of a split stay reserved. Bunching it, taking it apart or shipping it alone is refused, naming the order. So is removing a customer or a variety that an order asks for.

**Load and Ship.** Load moves all of an order's cards to the truck. Ship, early or late, is refused with the reason unless the order is full, and every card is in the truck and can reach the customer now. Otherwise it asks, since there's no Undo, and checks again after the answer. Then it logs each card, as "Oslo, order 1", and removes the order. A free card ships from its sheet, once it's in the truck, to a customer that it can reach.

### The log

**An entry** has the time that the card left. A shipment's also has the days on arrival, and the customer's city and any name. Those stay as written, whatever becomes of the customer.

**Put back** is for a card that never really left, and returns it free. So a card in the log ages as if it still stood in its last place, through each new temperature and rate, and its story shows those stays. If a shipment really returns, receive it as a new lot, with its days lowered.

**Clear the log** drops its cards, and the lots that have nothing on the board.

### Saving

**Opening a backup** replaces My board, and ages it up to now. The page asks first, gives the date and time that the backup was saved, and warns that later moves and shipments are forgotten.

**While the board that's showing isn't saved,** as when the browser's storage is full, every screen and a card's sheet have a warning that can't be dismissed. It says that a reload will lose changes, and to save a backup, which has them all, and then clear the log. Practice has no backup, so its warning sends you to My board to make room. Saving is tried again at each change, and on My board each minute, and the warning goes once a save has all of the changes. A tab of My board that you aren't using doesn't stand in its way. But if you've changed the board in another tab meanwhile, neither is written over the other, and the warning stays until you reload or open a backup.

**A damaged board** is turned down as a backup, and is unreadable if it's in the browser. Until your next change takes its place, Save a backup gives an unreadable My board just as it's stored, so that it can be mended, and the clock shows the present time. An unreadable practice board gives way to the sample. A board is damaged if:

- its lots and cards don't match, or an id is used twice or is out of range;
- a card on the board doesn't age at its place's rate, a lot's variety differs from the listed one, or a part is thousands of years old;
- a stem is reserved twice, a card is reserved in the log or for no order, or the log names an order that's still open; or
- an order holds too much or the wrong product, or asks for a customer or a variety that isn't listed.

**A change that comes too late** is refused, and a form keeps what was typed. That goes for saving or removing a customer or a variety, and for saving, cancelling or shipping an order, if another tab has changed it since you opened it. An order has also changed if it holds other cards or another amount, but not if its cards have only moved. Undo is refused if its card has changed since it left.

## Limits

The owner has chosen to live with these.

- **Every forward jump of the clock is charged, for good,** since too little life is better than too much. A clock that's wrongly set ten days ahead, or set back and then put right, can leave every card spent, and only a backup undoes that.
- **An old backup may replace the board.** Its cards may look fresher than they are, and shipped ones may come back.
- **A backup brings its own order numbers.** After opening an old one, the numbers that were given out since are given out again.
- **A forgotten move to a colder place only counts from now,** since a late move may not give life back. The card keeps fewer days than it really has.
- **A mistaken late move can't be undone,** and the page doesn't ask first.
- **A late move doesn't use a place's earlier temperatures.** All of its minutes are counted at the temperature that the place has now.
- **Only the current stay can be corrected.** A late move can't reach back past the card's last move, or past a new temperature or rate. A move by mistake counts, even if you move the card straight back.
- **Closing a refusal empties a half-filled "Moved at".** The next move is then from now.
- **In the hour that repeats when summer time ends, a time means the earlier one.** A late move can be charged an hour too much.
- **A mistyped lot can't be corrected.** Any days up to 60 are taken without a question, and the only way out is Discard, which counts its stems as discarded.
- **Two varieties may have the same name,** so you may choose the wrong one for a lot or an order. One that's removed and added again is another variety, whose rates and orders don't apply to the old lots.
- **Bouquet names that differ in their kind of apostrophe are different products.** An order for "King's Day" can't use "King’s Day".
- **Ship's question doesn't follow another tab's change to the customer,** so the order can go to another city than it names.
- **Put back erases an order's shipment from the log without asking,** and the order doesn't return.
- **Clear the log clears all of it,** including cards that a search hides, and any that leave in another tab while it asks.
- **A reload opens the board that was last chosen in any tab,** so real work could be entered on Practice.
- **If My board isn't saved and you switch to Practice, there's no warning there,** and a reload loses its changes.
- **A tab that's still running the page from before there were orders erases them** when it saves. Reload it.
- **Backups have no checksum.** So a file can be mended by hand, but damage that leaves a consistent board, such as a changed number of days, isn't noticed.
- **The browser stores about 5 MB, for both boards together.** A long log fills that fastest, since each new temperature adds a stay to every logged card in that place. With 300 shipped cards, some 200 changes of the truck's temperature are enough.
- **Boards are in the browser's plain storage.** By Stet's guide, a browser that's killed can lose a minute of changes, and one of two saves within a few milliseconds can be lost. Each open tab of My board saves once a minute.
- **Stems are typed without thousands separators,** as 1200.

## What's proved, and what's only tested

A proof covers every board and every input, unless the code stops with an error, which it isn't proved never to do. The proofs are about changes to a board, so they leave out opening a backup and Start over. **It isn't proved that a change gets saved, or that the page draws the right thing.**

| Subject | This is proved | This is only tested |
|-|-|-|
| Aging | Rule 1 holds, and a colder place is always slower. A new lot starts with its days. Each flower, on the board or in the log, loses exactly the clock's minutes at its rate. The practice clock's sum stops at 9999. | The rates between the four that are entered, and above 30 °C, are right. Typed temperatures and days count when they should. |
| Late moves | One is accepted exactly when the rules say, and changes just the stays that they say. That no flower gains life is checked on every late move, and the check misses none. | A refusal gives the right reason. "Moved at" is read in your time zone, and empties when it should. |
| Stems | Rules 2 and 6 hold, and no id is used twice. Splits and bouquets are accepted exactly when the rules say. They take just their share, and like taking apart, touch no other card's stems. | A split leaves the right number of bouquets behind, and a new card goes in the right place in the board's order. |
| A card's figures | Its days, days on arrival, deadlines, next loss and state are right, and come from all of its own flowers. A customer's button picks out the right cards. | The rounding, the totals, the chart, the cost of each stay and the "Late" mark are right. |
| Cool first | It picks a card whenever rule 5 needs one. It picks the most urgent of those that it looks at, and never one that's on course. The cooler would slow the aging of any card in a warmer place. | It looks at every card that it should, and the page shows its pick. |
| Orders | Rules 3 and 4 hold. Numbering, listing, saving, cancelling, Load and Ship follow the rules, and a card leaves its order only as they say. Reserve takes no more than is lacking. Fill takes the best of the free cards that it finds, moves none, and leaves an order short only if it took them all. | **Fill and Reserve tell rightly which cards won't make it, and Fill frees only its own order's.** A refusal gives the right reason and order, and a card that's split off stays in its place. |
| The log | Shipping, discarding, Put back, Undo and clearing do just what the rules say, and no other change touches an entry. | The Log screen lists and adds up the entries rightly. |
| Customers and varieties | Saving or removing one is accepted exactly when the rules say, and keeps the others. No change makes two customers alike, and the shared cities are found rightly. | Capitals and outer spaces don't count in names. Labels are worded rightly everywhere, and all the customers are listed in order. |
| Reading a board | It opens with the lives, the time in each place and the log that it was saved with. Each board is checked for damage as it's read. A board that passes meets a board's claims, and the check of those claims passes every board that the page can make. | Rule 7 holds, for boards that older releases saved. The limits on ids, ages and the log's order numbers are enough, and the page reads every board through the check. |
| The page | Opening a backup and shipping an order happen only after a yes. This rests on Stet's experimental model of pages. | It gives the rules the right card, figures and time. The clocks, saving, its warning, backups and two tabs at once all work, and each screen fits a phone. |

The page tests compare what's drawn with answers that were worked out by hand, and one of them runs the example above. Generated runs of changes also compare the board with a slow, plain model. After each step, the two must agree on any refusal, and on every order, card, state, stem, life and stay.

## Where things are in the code

It's all in site/src, and each file's tests are beside it.

- **rules/** has the rules and their claims, and nothing of the page. Start at board.stet, which has the claims on a whole board. Its parts, such as moving.stet and ordering.stet, make each kind of change, and saved.stet reads a board and checks it for damage. outlook.stet works out what a card shows, and Cool first.
- **shop.stet** says which board is showing, and passes on the changes to it. own_board.stet and practice.stet each save one board and move its clock.
- **app.stet** is the page's frame, **views/** has its screens and their pieces, and words.stet writes their figures.
- **page_helpers.tests** and **rules/helpers.tests** have what the tests share. The slow model is rules/model.tests, which rules/sequences.tests runs. Keep it, and each `spec fn`, apart from the code that it checks.

## Stet's parts

The page uses the starter's look, extra/sortable, extra/data_table, dialog, toasts, tabs, combobox, uploads and icons. It leaves these:

- **extra/undo,** since going back to an earlier board would restore vase life. Put back, Take apart and dragging back undo a mistake, and keep the aging.
- **extra/data_table in a card's sheet,** where the customers are a bar chart and the stays are a timeline. It does draw the Customers and the Log.
- **extra/data_table for the Orders,** since they have one fixed sequence, and each holds a list of cards and not a row of values.
- **combobox for varieties and customers,** since a plain select does for a short list. It does suggest a bouquet's name.
- **menus, tooltips and shortcuts,** since there are few commands, and they're all in view.
