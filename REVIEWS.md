# Reviews

## 8 January 2027, at f44bbd9
Two bugs, both small. I found no wrong conversion or flag, no leak and no lost post.

The cases use this desk. Spot is R$ 5, and the freight from Sorriso to Santos is R$ 400 a ton. Bo reads in dollars per ton at Santos. For May, Ana offers R$ 105 a sack at Sorriso, and the head bids US$ 440 a ton at Santos, so the board has one card.

### Bugs
**1. After the browser's Back, "Bid at this price" and "Offer at this price" give a ticket that's buried, and may be stale.** Seen in Chromium, against the built server.
- Input: Bo opens the card, opens Ana's offer from it, presses "Bid at this price" and changes the price to 425. He presses the browser's Back, which shows the pair's sheet. He opens Ana's offer again, and presses "Bid at this price".
- Right answer: a ticket that he can use, at US$ 430, with 4 hours to run. NOTES.md says that the button opens a ticket at the price that he reads the post at.
- What it did: at 390 × 844 the button seems dead, since the sheet stays on top and covers the ticket. The ticket underneath still says 425, which doesn't meet the offer. He only gets to it by closing the sheet.
- If he opens the head's bid after Back, and presses "Offer at this price", that ticket is buried too. At 1280 × 800 it shows greyed behind the sheet. Its 4 hours count from the first press: with presses at 12:32 and 12:34, it expired at 16:32.

**2. A head can remove a unit whose size another head has just changed, without being told.** Seen in a scene with two heads' pages.
- Input: the desk has an unused unit, "arroba", of 15 kg. One head presses its Remove button on Rates. While the question is open, a second head saves 14.688 kg. The first then confirms.
- Right answer: the first head is stopped once and told, as they are for a route. README.md says that "a head can't overwrite or remove a newer figure without being told".
- What it did: the unit and its new size went, with no notice. No price changes, since only an unused unit can be removed.

### For the owner to decide
Each of these follows the rules as they're written, but could hurt someone.
- **Someone who has left can keep the market for 30 days.** Ana posted a 30-day offer and was disabled. On day 29 a new bid was flagged against it, and nobody can withdraw it. Such a post still has "Bid at this price", though it also says "Left the desk".
- **A rate never lapses.** That flag rested on a spot that was 29 days old. Only the age in the top line says so.
- **A trader can pass for a colleague.** Bo renamed himself "Аna", with a Cyrillic А, and the board then gave that name on his bid, which looks just like Ana's.
- **The button can give a ticket that isn't flagged.** A Sorriso reader's bid at the price of a Santos offer was posted, and marked "Not compared". The sheet warns of that, and it's the first question in NOTES.md.
- **In a month's last 4 hours, the button's ticket is refused as it stands.** At 09:00 UTC on 1 June, a bid on a May offer got "A post can't outlast its delivery month."
- **A month's freight can change currency while it's being typed.** A head typed 450 for May, in reais per ton, and the usual cost was then changed to US$ 80 a ton from elsewhere. May's field became US$ 450. The first Save was stopped, with the same warning under the blank months as under May, and the second saved US$ 450.

### What I tried
- The built server: a stranger, a trader calling a head's exports, withdrawing a colleague's post, one request sent eight times and again after a kill, eight reprices at once, and 70 posts racing for the limit of 50. A data file that was cut short after a clean stop was refused.
- The edges of months, expiry, volume, notes, names and paging, and the largest and smallest prices, rates and units together. test/full_board.py agrees with the built server. With 6,000 live posts, where every pair in a month meets, the board takes 1.2 s.
- Chromium: the button and a double click on it at ten window sizes, Escape, Back and Forward, a frozen server, a restart during a post, expiry, a hidden tab, signing out or being disabled with a sheet open, abandoned edits on Rates, and a list that shrinks while it's on its second page.
- Scenes: Brazilian and ambiguous numbers such as 105,50 and 1.800, a ticket across a change of the clocks, a unit that's removed under an open ticket, a lost reply followed by a long outage, and withdrawing a post that has just been repriced elsewhere.

## 8 January 2027, a second review, at 1046090
Two more bugs, both small. Again I found no wrong conversion, no wrong flag on the board, no leak and no lost post. The code hasn't changed since the review above, so its bugs and gaps still stand.

The cases use the same desk, without the head's bid. Each was seen in Chromium against the built server, or by calling that server.

### Bugs
**3. A place with a long name makes the board wider than a phone, and pushes the navigation off the screen.** Seen in Chromium's phone mode, at 390 × 844.
- Input: the head adds the port "São Francisco do Sul", which has 20 of the 40 characters that a name may have. Bo, who still reads at Santos, opens the board.
- Right answer: the board fits, as it did before, with Board, My posts and Rates along the bottom. The ticket has traders using phones, and this is an ordinary name.
- What it did: the page became 418 pixels wide, and the choice of delivery point ran off its right edge. The bar with Board, My posts and Rates was wholly below the screen until he scrolled down. No post or route has to name the place.
- "Lucas do Rio Verde" gives 405 pixels. "Luís Eduardo Magalhães" gives 441, and the ticket from "Bid at this price" is then 407 wide, with its left edge cut off. "Rondonópolis" fits.

**4. A preview says that a ticket would meet, though it can't be posted.**
- Input: Bo has 50 live bids for May, from US$ 300 to 349 a ton at Santos. He opens Ana's offer, and presses "Bid at this price".
- Right answer: no comparison, and the reason. NOTES.md says "A ticket that can't be posted isn't compared. Its preview says what's wrong."
- What it did: the preview said "This would meet 1 offer" and "Meets exactly". "Post the bid" was refused with "You already have 50 live posts for May 2027", and the preview went on saying the same beside that.
- It also happens when Bo is repricing a bid that he then withdraws from elsewhere. The preview still says what it would meet, and posting is refused with "That post has already been withdrawn or replaced."

### For the owner to decide
- **A device's wrong clock changes how long a post lasts.** With Ana's clock 3 hours fast, "15 min" made a bid that was live for 3 hours and 15 minutes, while her board said "Expires in 14 minutes". With it 5 hours slow, that ticket was refused with "That time has already passed." Nothing says that the clock is wrong.
- **A disabled head's invitations still work.** Ana, as a head, invited a second address as a head, and was then disabled. The link still made a new head. People lists it as "Invited", but not who sent it.
- **A toast can say "meets" after the flag has gone.** Bo bid US$ 440 and withdrew it. Twelve seconds later Ana's board had no flag, but still said "Your offer of R$ 105.00/sack at Sorriso for May 2027 meets a bid." A toast that an outage hid also comes back, even if its pair has gone. On a phone, three toasts cover a ticket's preview and most of its buttons, for up to 20 seconds unless they're dismissed.
- **With over 25 routes, another head's new route can close a form.** A head was typing months' costs for the last route on the first page, and a new route pushed it to the second. The form went, and a notice quoted "450 460", without their months.

### What I tried
- Accounts: two heads demoting each other at once, 40 times, inviting an address again or in another case, a disabled invitee's link, deleting an accepted invitation, other sessions after a change of password, ADMIN_EMAIL set to a trader, an invitee or a disabled head, and mail that's unset or down.
- Privacy: the first screen's HTML and its caching, for a trader and a visitor, a call from another site, markup in a note, Back after signing out, Escape on "Your session has ended", and signing in again under an open ticket.
- Rates: spot, premiums and sizes typed in American and Brazilian ways, a premium of 19 digits, places and units that come and go under an open form or question, a route removed under its form, sorting and paging 60 routes, and names with arrows or combining accents.
- The board: prices in guaraníes at nine widths, a toast in a hidden tab, changing terms offline, expiry in the years 2 and 9999, older data restored under an open page, and the order of 80 tied bids across a kill.
- Load: 20 traders with a board open each, and 1,000 posts in one month that all meet. A new post showed within about 3 s on the ten boards that I timed, and none went out of date. The log has a 503 for the board's query now and then, but every page loaded. The head's list of pairs takes 0.6 s for 250,000 that can't be compared.
- Scenes: "Post again" for a month that's over, and eight runs of up to 120 random steps, as a trader and as a head.
- Not tried: `stet deploy docker` and out/backup, which need tools that weren't installed. `stet release` passes, but `--verify` couldn't run, for the same reason.
