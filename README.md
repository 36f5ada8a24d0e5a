# Soybean Desk

This is a price board for a soybean export desk, where one trader thinks in reais per sack at an inland warehouse and another in dollars per ton at the port. Traders post bids to buy and offers to sell, and each reads them all in their own currency, unit and delivery point. The board flags a bid that meets an offer after freight, and any price or flag opens a sheet with its arithmetic. A desk head keeps the exchange rates, units and freight costs, and invites everyone else.

SPEC.md is the owner's brief, and NOTES.md has the desk's rules.

## From an empty desk to a flagged pair
Start the server from this folder. The two settings add the first desk head, and without them nobody can sign in to a new server.

    ADMIN_EMAIL=you@example.com ADMIN_PASSWORD=a-long-password stet run

1. Open http://127.0.0.1:8080, and sign in with that address and password. Press **Start with the rates**.
2. Press **Add sack, ton and bushel**. A sack is 60 kg, and a ton is 1,000 kg.
3. Under Delivery points, type `Sorriso` and press **Add**. Add `Santos` in the same way.
4. Under Spot exchange rates, press **Set** beside Brazilian real. Type `5`, and press **Save**.
5. Press **Add a route**. Choose Sorriso as the origin and Santos as the destination, type `400` as the freight cost, choose BRL per ton, and press **Save**.
6. Go to **Board**. Choose USD, ton and Santos, and press **Open the board**.
7. Press **Post an offer**, which opens a ticket. Type `105` as the price, and choose BRL, sack, next month and Sorriso. Press **Post the offer**. The board shows it as **US$ 430.00**.
8. Press **Post a bid**. Type `440` as the price, choose the same month, and press **Post the bid**. Both rows now say **Meets 1**, under a card that says **Meets by US$ 10.00/ton**.

Press the card to see its arithmetic:

| Step | Sum | Result |
|-|-|-|
| As posted | | R$ 105.00/sack |
| From sack to ton | ÷ 60 kg × 1,000 kg | R$ 1,750.00/ton |
| From BRL to USD | ÷ 5 | US$ 350.00/ton |
| The desk's cost | | R$ 400.00/ton |
| From BRL to USD | ÷ 5 | US$ 80.00/ton |
| Price plus freight | 350.00 + 80.00 | US$ 430.00/ton |
| Bid less offer | 440.00 − 430.00 | US$ 10.00/ton |

Close that sheet, and change your terms at the top of the board to BRL per sack at Sorriso. The bid now reads **R$ 108.00**, the offer **R$ 105.00**, and the card **Meets by R$ 3.00/sack**.

To bring in a trader, invite them from **People**. `stet run` prints each invitation's link in place of mailing it. To give a delivery month its own premium over spot, or its own freight cost, press **Set months** on Rates. The desk is saved in the folder data/, so it's still there at the next start.

## Known limits
- A preview compares a valid ticket even if its author already has 50 live posts in that month, or it reprices a post that has been withdrawn. Posting it is refused, with the reason.
- A head can remove an unused unit that another head has just resized, without being told.
- A toast can say "meets" for up to 20 seconds after its flag has gone, and several toasts can cover a ticket on a phone.
- With over 25 routes, a new one can push another to the next page, which closes that route's form if it's open.

## What's proved
`stet prove` shows these for every input. They're about what the server's functions return, and not about the page.

**Prices are exact.** Each row of the board comes from the saved post, its own month's figures and its reader's terms, and the post's sheet gives the same price. That's exactly the posted price, plus or minus the freight between the two places. If both ways are priced, an offer uses the haul to the reader, and a bid the haul from them. A price is converted just when the desk has every figure that it needs, and otherwise it names one that's missing. Rounding gives the nearest figure, and a half goes away from zero.

**Each month has its own figures.** A month's rate is spot plus its premium. With no premium it's spot if the currency is set to "Use spot", and otherwise there's none. With no spot there's none either. A month's freight is the route's cost for that month and direction, or else its usual cost. Once a month is over, its premiums and costs aren't used. No save leaves a month's rate at or below 0, or above 1,000,000. Saving a currency's or a route's months stores just what was typed, and changes neither the usual cost nor any other currency or route.

**Posts are their authors'.** Every live post is on the board once, under its month and side, and no other post is. A ticket is valid if its price is above zero, the desk has its unit and place, and its month and expiry are within the limits. It's accepted, as it was written, just when it's valid and its author has fewer than 50 live posts in that month. An author can withdraw or reprice a post once, even if it has expired, and repricing withdraws the old post just when the new one is accepted. None of these changes any other post. Nobody can post or withdraw in someone else's name, change or delete a post, bring one back, or read a colleague's that has ended.

**Flags are right.** A bid and an offer are flagged just when both are live, they share a month, the desk has the figures to compare them, and the bid covers the offer plus the freight from the offer's place to the bid's. No reader's terms come into it. The board, the sheets and a ticket's preview all go by that rule, and a preview compares a ticket just when it's valid. The counts on each row and month are true, and a month shows six pairs that meet, or as many as it has. A margin is exactly the bid less the offer and its freight, and its verdict begins with "Meets" just when the prices do.

**A pair that can't be compared says why.** A bid and an offer for one month are *suspect* for a reader if the desk lacks a figure to compare them, and yet the bid's exact price in that reader's terms is at least the offer's. Just the rows in such pairs are marked "Not compared". A mark gives the same reason as its pair's verdict, and if a row is in several pairs, that's the one whose other post is listed first. A mark changes no price or flag.

**A ticket at a colleague's price meets their post.** A sheet suggests one only for a colleague's live post. It's for the other side, with the post's month and volume, in the reader's terms and with no note. Its price is the one that the reader sees, or if rounding has left that short, the nearest of four decimals that isn't. There's such a ticket just when the post is converted, and both of those prices are above 0 and at most 1,000,000,000. While the desk's figures stay as they are, it meets the post unless the desk has no route from the offer's place to the bid's, and it comes with a warning in just that case.

**Only a desk head changes the desk's figures,** its units or its places, and nobody changes someone else's terms.

The proofs say nothing of a call that panics, or of rows that another release saved, and they take the word of Stet's store for how rows and indexes work.

Some other rules are checked, but not proved. The compiler checks that nothing on the page reads the device's date or time of day. Every save checks that a route's places and units exist, that nothing in use is removed, that a new name can be told from the others, that only a head sets someone else's name, that a new post leaves its author at most 50 live ones in its month, and that each recorded invitation's sender is still an enabled head.

## What's only tested
`stet test --scripts` runs the tests, and needs Node 22.15 or later, Python 3 and Chromium. Whatever isn't above is at most tested, including these:
- Each figure that you see is the exact one, rounded once, and each step of its arithmetic follows from the one before. The same goes for a margin in the reader's terms. The tests redo the steps from their text, on generated desks.
- Rows, months and pairs are in the right order, and a month's six pairs are its widest. The names, wording and ages on the screens are right, and so are My posts, the rates under each month and the head's lists of missing figures.
- A month ends at the right time, an author's live posts are counted rightly, and a refusal names the right month.
- A spot rate, a unit's size, a usual cost and a reader's terms are saved as they were entered, and a good form of months is accepted. Removing a route removes its months' costs.
- A head can't overwrite a newer figure, or remove a route that has changed, without being told. A saved freight cost is never a mix of two heads'.
- Signing in works, a stranger can't join, and an invitation ends when its sender is disabled or demoted. A visitor sees nothing, and no reply gives away a trader's email address or the price on a withdrawn post.
- The page does what NOTES.md says, including through lost replies, races, outages and restarts, and on a device whose clock is wrong. Every screen fits a phone from 320 pixels wide, and the example above runs as shown.
- Desks that two earlier releases saved still open.
- The built server agrees with Python's exact fractions on a board of 1,000 live posts, in test/full_board.py. That board takes about 30 ms. Matching compares every pair in a month, so 1,000 posts in one month that all meet take about 0.25 s.

## Putting it online
For a hosting service, run `stet release --verify --target x86_64-linux-gnu` and then `stet deploy docker`, which adds a Dockerfile and out/backup. Ship everything in out/, and give it these settings. `stet doc DEPLOY BACKUPS` has the rest.
- HOST=0.0.0.0 serves other machines, and PORT is 8080 by default. HOSTS lists the names that people call it by, separated by commas, such as notes.example.com or a router's nas.lan or nas.fritz.box. The server refuses any other, apart from an address or a local name such as localhost.
- STET_BEHIND_PROXY=https says that a proxy in front of it handles TLS. With no proxy, as on a local network, set it to `none`. Passwords and cookies then travel unencrypted.
- DATA is the folder that it saves in, which has to be on a disk that lasts. After the first start, set DATA_THERE=1, so that it won't start empty if that disk is missing. Back it up with `out/backup --from FOLDER --to NEW_FOLDER`, and never with cp.
- ADMIN_EMAIL and ADMIN_PASSWORD add a desk head. Use an address that's yours, since its mail can reset the password. If no desk head can sign in, a new address adds another.
- SMTP is the mail relay's HOST:PORT, and SMTP_LOGIN is user:password@HOST if it needs a login. MAIL_FROM is the sender's address, and SITE_URL is where a mail's links lead.

## Upgrading
Take a backup first. Once a premium, a month's cost, "Have no rate" or an invitation's sender has been saved, a release from before that feature won't start on the data.

Invitations from before senders were recorded have no known sender, so they stay when a head is disabled or demoted. After upgrading from such a release, look through those marked "Invited" on People, and delete any that you don't expect.

## Reading the code
- The server is in src/, the page is in site/src/, and share/ has what both use. src/routes.stet lists the files that the page calls.
- src/state.stet has what's saved and the rules for changing it, and src/access.stet says who may read a post.
- The arithmetic is in plain functions. In src/, read fraction, month_factors, restating, matching, suspects and then countering. A month's *factors* are its rates, unit sizes and freight, and `factors_for` in src/rates.stet makes them from what's saved.
- In the code, a *sheet* is a panel over the board, a *reader* is a `Viewpoint`, and a *gap* is a missing figure.
- A function's claims are at its top, and what they name is under "For claims". The rule for a flag is `should_flag`, in src/matching.stet. src/proofs/ has only lemmas.
- share/typed_cost.stet says how a form holds a freight cost, and why.
- The page gets the time from site/src/server_clock.stet. Any view that says whether two posts meet has to ask site/src/connection.stet if the page is out of date.
- src/NAME.tests tests src/NAME.stet, and the part of the page that shows it. A subject with no module of its own, such as phones or invitations, has a file in src/scenes/.
- Helpers that tests share are in src/testing/: sample values, users, desks to start from, a head's saves, and ways to read the page. `play`, which starts the server for a scene, is in src/main.tests.

The page uses Stet's look, data table, dialogs, tabs, toasts and icons. It leaves out the widget for relative times, since that goes by the device's clock. It also leaves out the combobox and menus, since each list of choices is short enough for a plain select, and panes, since a post opens in a sheet that also suits a phone. It has no keyboard shortcuts or tooltips, since its few actions are all labeled buttons. The arithmetic is a few fixed lines, so it isn't a data table. The forms for months aren't its grid, which hands over each edit as it's made, since they have to save all or none and show another head's changes.
