# Reviews

## 8 January 2027, at f44bbd9
Two bugs, both small. I found no wrong conversion or flag, no leak and no lost post.

The cases use this desk. Spot is R$ 5, and the freight from Sorriso to Santos is R$ 400 a ton. Bo reads in dollars per ton at Santos. For May, Ana offers R$ 105 a sack at Sorriso, and the head bids US$ 440 a ton at Santos, so the board has one card.

### Bugs
**1. After the browser's Back, "Bid at this price" and "Offer at this price" give a ticket that's buried, and may be stale.** Seen in Chromium, against the built server.
- Input: Bo opens the card, opens Ana's offer from it, presses "Bid at this price" and changes the price to 425. He presses the browser's Back, which shows the pair's sheet. He opens Ana's offer again, and presses "Bid at this price".
- Right answer: a ticket that he can use, at US$ 430, with 4 hours to run. NOTES.md says that the button opens a ticket at the price that he reads the post at.
- What it did: at 390 × 844 the button seems dead, since the sheet stays on top and covers the ticket. The ticket underneath still says 425, which doesn't meet the offer. He only gets to it by closing the sheet.
- If he opens the head's bid after Back, and presses "Offer at this price", that ticket is buried too. At 1280 × 800 it shows greyed behind the sheet. Its 4 hours count from the first press: with presses at 12:32 and 12:34, it expired at 16:32.

**2. A head can remove a unit whose size another head has just changed, without being told.** Seen in a scene with two heads' pages.
- Input: the desk has an unused unit, "arroba", of 15 kg. One head presses its Remove button on Rates. While the question is open, a second head saves 14.688 kg. The first then confirms.
- Right answer: the first head is stopped once and told, as they are for a route. README.md says that "a head can't overwrite or remove a newer figure without being told".
- What it did: the unit and its new size went, with no notice. No price changes, since only an unused unit can be removed.

### For the owner to decide
Each of these follows the rules as they're written, but could hurt someone.
- **Someone who has left can keep the market for 30 days.** Ana posted a 30-day offer and was disabled. On day 29 a new bid was flagged against it, and nobody can withdraw it. Such a post still has "Bid at this price", though it also says "Left the desk".
- **A rate never lapses.** That flag rested on a spot that was 29 days old. Only the age in the top line says so.
- **A trader can pass for a colleague.** Bo renamed himself "Аna", with a Cyrillic А, and the board then gave that name on his bid, which looks just like Ana's.
- **The button can give a ticket that isn't flagged.** A Sorriso reader's bid at the price of a Santos offer was posted, and marked "Not compared". The sheet warns of that, and it's the first question in NOTES.md.
- **In a month's last 4 hours, the button's ticket is refused as it stands.** At 09:00 UTC on 1 June, a bid on a May offer got "A post can't outlast its delivery month."
- **A month's freight can change currency while it's being typed.** A head typed 450 for May, in reais per ton, and the usual cost was then changed to US$ 80 a ton from elsewhere. May's field became US$ 450. The first Save was stopped, with the same warning under the blank months as under May, and the second saved US$ 450.

### What I tried
- The built server: a stranger, a trader calling a head's exports, withdrawing a colleague's post, one request sent eight times and again after a kill, eight reprices at once, and 70 posts racing for the limit of 50. A data file that was cut short after a clean stop was refused.
- The edges of months, expiry, volume, notes, names and paging, and the largest and smallest prices, rates and units together. test/full_board.py agrees with the built server. With 6,000 live posts, where every pair in a month meets, the board takes 1.2 s.
- Chromium: the button and a double click on it at ten window sizes, Escape, Back and Forward, a frozen server, a restart during a post, expiry, a hidden tab, signing out or being disabled with a sheet open, abandoned edits on Rates, and a list that shrinks while it's on its second page.
- Scenes: Brazilian and ambiguous numbers such as 105,50 and 1.800, a ticket across a change of the clocks, a unit that's removed under an open ticket, a lost reply followed by a long outage, and withdrawing a post that has just been repriced elsewhere.
