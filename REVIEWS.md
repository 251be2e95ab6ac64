# Reviews

## 2027-01-08, at a25b45b

I read the rules and the views, and drove the built page in Chromium, on My board. I tried late moves with half-filled times and at both changes of summer time, double clicks and taps, Dutch and English numbers, and bouquet names that begin alike. I also tried backups that were cut short, doubled, edited or opened twice, two tabs, and full storage. With 300 cards, 600 more in the log and 100 orders, no change took a second. I saw no wrong figure for days, deadlines or stems. I didn't try killing the browser.

The examples use the board of TICKET.md's cases.

### Bugs

**1. Once the browser's storage is full, the page warns once, and then loses every change in silence.**

- Input: have 300 lots shipped from the truck, and still in the log. Change the truck's temperature every four hours, between 4 and 5 °C. The saved board grows from 130 KB to 5.2 MB, and the 203rd change, on day 34, shows "Your changes couldn't be saved on this device." Press Dismiss. An hour later, receive 777 roses, discard a card and take an order. Two hours after that, reload. (Quicker: fill the site's local storage with any text, receive a lot, press Dismiss, and receive another.)
- Right answer: each change is kept, or else the page says that it isn't, for as long as that's so. README.md says that boards are kept in the browser, and that a long log only "slows each change". The Limits don't mention this.
- What it did: it showed the roses and the order, and said "Discarded.", with no warning anywhere on the page. After the reload the roses and the order were gone, and the discarded card was back.

**2. Closing a refusal wipes a time that she's correcting in "Moved at".** This is a small one.

- Input: at 2:00 PM, open the tulips, enter 8:00 AM and choose Dock, which is refused. Clear one part of the field with Backspace, to retype it. Close the refusal with its ×, and choose Dock.
- Right answer: the field keeps the rest of the time, and nothing moves. README.md says that it empties after a move and when the sheet closes, and that a half-filled time moves nothing.
- What it did: the × emptied the whole field, with no notice, and Dock moved the card from now. That starts a new stay, so the late move can't be entered afterward. A complete time survives the ×.

### For the owner to decide

Each of these is as README.md says, or isn't ruled out by it, but could hurt.

1. **A forgotten move into the cooler can't be entered.** Tulips on the dock from 9:00 AM were carried to the cooler at noon. At 3:00 PM that's refused, and they keep 8.5 days where they really have 9.2. The ticket lists three refusals, and this isn't among them. It's README.md's open question.
2. **A mistyped late move is for good, and isn't asked about.** Tulips in the cooler were moved to the dock an hour ago, but with yesterday's date. They went from 9.5 days to 3.5 in one click, and moving them back at that time was refused.
3. **A slip of the hand bars a late move.** After 6 h in the cooler, choose Dock with the field empty, and Cooler again in the same minute. The story is now 6 h and then 0 min in the cooler, and a move at noon is refused.
4. **Put back erases an order's shipment in one click.** Ship asks first and says that there's no Undo, but Put back doesn't ask. "Stems shipped" went from 500 to 0, and the order didn't return.
5. **In the hour that repeats when summer time ends, a time means the earlier one.** In Amsterdam on Oct 31, 2027, at the second 2:45 AM, a move at 2:40 was charged 1 h 5 min on the dock, and not 5 min.
6. **A variety that's removed and added again is another variety.** An order for 100 of the new "Rose" stayed short by 100, with 500 "Rose" free on the board.
7. **A tab from before there were orders erases them.** One click in it removed an order from the newer tab, which gave no notice.

The Limits that the owner has already accepted are as written:

- A clock that was set ten days ahead and put right left the tulips at 0.0.
- An old backup brought shipped roses back, and order 1 was given out again. With their 9 days edited to 19, it still opened.
- Six hours on a dock at 30 °C, entered after the dock was set to 10, left the tulips 9.7 days and not 8.5.
- Two tabs that saved at the same instant lost one change, 10 times in 10, with no notice. At 50 ms apart they lost none.

### Slips that the claims allow

None of these is in the program. I made each in a scratch copy, where all 379 claims were still proved, and tests failed.

- `Board.is_hopeless` ignores whose card it is, so Fill frees other orders' cards.
- `Board.standing` never answers "Won't make it", so Fill and Reserve take such cards.
- `Outlook.is_on_course` is true of every reserved card, so Cool first passes over one that won't make it.

## 2027-01-08, a second review, at d6604d0

I read the rules and the views, and drove the built page in Chromium, where the first review didn't look:

- long lists of customers, the Log's search, and odd text in cities and bouquet names;
- odd entries in the temperature fields and the bouquet form, and a late order;
- dragging by touch and by keys, and changing boards while holding a card;
- a tab that was frozen, or left and returned to, and another tab's changes during a question;
- killing the browser 1, 10 and 70 seconds after a shipment, which lost nothing, in one try each;
- 200 random cards, with rates, temperatures and journeys up to their limits. Their days, days on arrival and deadlines all matched sums that I worked out separately.

I found one new bug. The code hasn't changed since the first review, so its two are still open, and I didn't try them again. The examples use the board of TICKET.md's cases, unless they say otherwise.

### Bug

**The Customers screen shows only 25 customers, and gives no sign that there are more.**

- Input: on a new My board, which has six customers, add 20 more, "Town 1" to "Town 20". Leave the rest of each form as it is.
- Right answer: all 26 are listed, or there's a way to the next page, as in the Log. This screen is the only place to change or remove a customer, and README.md sets no limit on them.
- What it did: the last Save made Tokyo vanish from the list, with no notice. There are 25 rows, and no count, search or next page, even after a reload. Tokyo is still saved, and still on the Board screen. A phone shows 25 too.
- If the new customer is the farthest, it's the one that's hidden. So Save seems to have done nothing, and a second try says "There is already a customer with that city and name."
- Sorting a column backward shows the last 25, but that isn't always enough. With "Town 01" to "Town 60", 1 to 60 hours away and otherwise alike, no column in either direction showed Towns 26 to 35. Their journeys and minimums couldn't be changed.

### For the owner to decide

README.md allows each of these, or doesn't rule it out, but they could hurt.

1. **A temperature that's typed doesn't count until she presses Enter or leaves the field, and nothing says so.** Type 30 above Intake at 9:00 AM, and walk away. At 3:00 PM the field says 30 °C, but the tulips have 9.7 days, and not 8.5. Enter then counts it from 3:00 PM, and a reload puts 10 back.
2. **A late order's card goes from "On course" to "Won't make it" with no warning.** Reserve the tulips for Oslo, leaving at 4:00 PM, and put them on the dock and the roses in the cooler at 9:00 AM. At 5:00 PM, their last minute, the board says "On course" and "Nothing to cool". At 5:01 they won't make it, and only then are they the card to cool first.
3. **Choosing a variety overwrites the days that she has typed.** In Receive a lot, type 4 days, and then change Rose to Tulip. The field goes to 10.0, with no notice, and the lot is received with that.
4. **A mistyped lot can't be corrected.** Roses, which have 9.0 days when fresh, were received with 40 and no question. The only way out is Discard, which counts them under "Stems discarded".
5. **Ship can send an order somewhere other than its question says.** While it asked about sending tulips "to Oslo", another tab changed that customer's city to Bergen. The question still said Oslo, and the log said "Bergen, order 1".
6. **Clear the log takes more than she sees.** With a search showing 1 of 30 cards, it cleared all 30, and its question gives no number. It also cleared a card that another tab discarded during the question, so that tab's Undo was refused.
7. **A bouquet's name has to have the same kind of apostrophe.** With 10 "King’s Day" free, an order for 10 "King's Day" stayed short by 10, and Fill gave no reason. The form does suggest the name that's on the board. An order's product can't be changed afterward.
8. **Two varieties may have the same name,** though two customers may not. The order form then offers "Rose" twice, with nothing to tell them apart.
9. **A reload can change boards.** After another tab had chosen Practice, reloading a tab of My board opened Practice. Only the switch and the clock's buttons say which board it is.
