# Soybean Desk

A price board for a soybean export desk. Traders post bids and offers, and each reads them all in their own currency, unit and delivery point. Bids that meet offers after freight are flagged, and any price or flag opens to show its arithmetic. A colleague's post has a button that starts a ticket for the other side at its price. A bid and an offer that seem to meet but can't be compared say why, and a page that's out of date hides its flags. The desk head keeps the exchange rates, units and freight, and invites everyone else. Each delivery month can have its own premium over spot, and its own freight costs. NOTES.md has the rules and the open questions.

    ADMIN_EMAIL=you@example.com ADMIN_PASSWORD=a-long-password stet run

Open http://127.0.0.1:8080, and sign in with those to be the desk head. Fill in Rates, and then invite traders from People. `stet run` prints each invitation's link in place of mailing it. Without those two settings a new server starts, but nobody can sign in. Any desk head can demote or disable another, which ends the invitations that the other was the last to send. Invitations from before senders were recorded have no known sender, so they stay. After upgrading, look through those marked "Invited" on People, and delete any that you don't expect.

## What's proved
`stet prove` shows these for every input.

Prices:
- Each row of the board is worked out from the saved post, its own month's figures and the reader's own terms. A post's sheet gives the same figure.
- A restated price is exactly the posted price, plus or minus the desk's freight between the two places. If both ways are priced, an offer uses the haul to the reader, and a bid the haul from them.
- A price is converted just when the desk has every figure that it needs. Otherwise, the figure that it names is one that it needs and the desk lacks.
- Rounding gives the nearest figure, and a half goes away from zero. That each figure you see is the exact one, rounded just once in that way, is only tested.

Months:
- A month's rate is exactly spot plus that month's premium. With no premium it's spot if the currency is set to "Use spot", and otherwise there's none. With no spot there's none either.
- A month's freight is the route's cost for that month and direction, or else its usual cost. Once a month is over, its premiums and costs aren't used.
- A month's rows, flags and marks never use another month's premium or cost.
- No save leaves a month's rate at or below 0, or above 1,000,000. If a save would, the earliest such month is found. That the refusal names it is only tested.
- Saving a currency's or a route's months stores just what was typed, including the choice of "Use spot", and a blank clears its month. The route's usual cost doesn't change, and nor do any other currency's premiums or route's costs. That a good form is accepted is only tested.

Posts:
- Every live post is on the board once, under its month and side, and no other post is.
- A ticket is valid if its price is above zero, the desk has its unit and place, and its month and expiry are within the limits. It's accepted just when it's valid and its author has fewer than 50 live posts in that month. Counting those is only tested.
- An accepted ticket is live, as it was written, and no other post changes.
- An author can withdraw or reprice any post of theirs just once, even if it has expired. Repricing withdraws the old post just when the new ticket is accepted. Neither changes any other post.
- No call can make or withdraw a post in someone else's name, change or delete a post, bring back a withdrawn one, or add one that has already expired.
- Every saved post that's shown goes through one check, which gives a trader the live posts and their own, and never a colleague's post that has ended.

Flags:
- A bid and an offer are flagged just when both are live, they share a month, the desk has the figures to compare them, and the bid covers the offer plus the freight from the offer's place to the bid's. No reader's terms come into it.
- No pair is found twice, and the count on each row and each month is the true one. A month shows six pairs, or as many as it has, and each is two of its live posts whose prices meet.
- A post's sheet, a pair's sheet and a ticket's preview flag by the same rule. A preview compares a ticket just when it's valid.
- A margin is worked out in the bid's own terms, as exactly the bid less the offer and its freight. A verdict on it begins with "Meets" just when the prices do.
- That a card, a sheet or a preview has the right words and margin beside its flag, in the reader's terms, is only tested.

Bidding or offering at a colleague's price:
- A post's sheet suggests a ticket only for a colleague's live post, and works it out from that month's figures. It's for the other side, with the post's month and volume, in the reader's terms and with no note.
- Its price is the post's price in the reader's terms, rounded. If rounding would put a bid below the exact price, or an offer above it, it's the nearest price of four decimals that isn't.
- There's such a ticket just when the post is converted for the reader, and the rounded price and the ticket's are both above 0 and at most 1,000,000,000. Posting it can still be refused, like any other ticket.
- While the desk's figures stay as they are, its price meets the post's. The one exception is if their places differ and the desk has no route from the offer's to the bid's. It comes with a warning in just that case.

Marks:
- A bid and an offer for one month are marked "Not compared" if they seem to meet, but the desk lacks a figure to compare them. They seem to meet if the bid's exact price is at least the offer's, in the reader's terms. No other row is marked.
- A mark gives the same reason as the verdict on that pair. If a row is in several, it's the pair whose other post is listed first. It changes no price or flag.

Only a desk head can change a spot rate, a premium, the choice of "Use spot", a unit, a place, a route or a month's cost, and nobody can change someone else's terms.

The compiler checks that none of the page's own code, and no widget that it draws, reads the device's date or time of day. That the page keeps the server's time in their place is only tested.

The proofs stop at what the server's functions return, so they don't cover signing in, sending a reply, or anything on the page, such as a button or what a form sends. Working out when a month is over is only tested. The proofs say nothing of a call that panics, and they take the word of Stet's store for how rows and indexes work. The rules about changes don't cover rows that another release saved.

## What's checked at run time
Every save checks that a route's places and units exist, its months' included, that nothing in use is removed, that a new name isn't another's but for case or spacing, that a new post leaves its author at most 50 live ones in its month, that every pending invitation's recorded sender is still an enabled desk head, and that only a desk head sets someone else's name.

## What's only tested
- Writing out figures and their arithmetic, how many decimals a figure gets, and the margin on a flag in the reader's terms. On generated desks, src/arithmetic.tests redoes each shown step from its text, and checks that the last one rounds to the figure on the board or the flag.
- The order of rows, months and pairs, which six pairs a month shows and that they differ, the wording of what's missing, the name on a post and whether it's marked as the reader's own, whether its author has left, My posts and the desk head's two lists of gaps.
- That a spot rate, a unit's size, a usual freight cost and a reader's terms are saved as they were entered.
- The rates under each month's heading, the lists on Rates and their ages, which months a form has, and that removing a route removes its months' costs.
- That a head can't overwrite or remove a newer figure without being told, also when several save at once.
- That a saved freight cost is all of one head's, and never a mix of two. src/freight_clashes.tests draws two heads' changes to one cost, and makes one of them through the form.
- That a desk which the release before premiums saved opens with the same prices. test/old_desk has that release's files.
- That an invitation records its sender, and ends when they're disabled or demoted. src/invitations.tests checks drawn histories against a plain model, tries the races, and opens test/old_invitations, which has invitations with no sender.
- When a month is over, accounts, and that a visitor sees nothing.
- That no reply gives away a trader's email address, or the price on a withdrawn post.
- Everything on the page, including lost replies, races and a restart. That a page which is out of date shows no flag is tried in src/freshness.tests, on each screen that has one and in four kinds of outage.
- That "Bid at this price" and "Offer at this price" post nothing, even on a double click or a held key, and that what's then posted is what the fields showed, in the trader's own name. src/counter_button.tests has those, the ticket's 4 hours, and when the button comes and goes.
- That Back and Forward close a ticket, and that no sheet covers one. src/ticket_history.tests tries every button that starts one.
- That every screen, sheet and form fits a phone. src/phone.tests visits them in Chromium at five widths from 320 pixels, with the longest names and the largest prices.
- Expiry and ages on a device whose clock is hours out, is changed under an open page, or has been asleep. src/clock.tests has those.
- The built server at full size. test/full_board.py gives it 1,000 live posts, among others that were withdrawn, repriced or left to expire, in four months that each have different figures. It checks every price, reason, rank, mark and count, and a sample of sheets, previews and tickets at a colleague's price, against Python's fractions. That board takes about 30 ms. Matching compares every pair in a month, so 1,000 posts in one month that all meet, which takes 20 traders at their limit, take about 0.25 s.

`stet test --scripts` runs all of that, and needs Node 22.15 or later, Python 3 and Chromium.

## Reading the code
- src/state.stet has what's saved and the rules for changing it, and src/access.stet says who may read a post.
- The arithmetic is in plain functions. In src/, read fraction, rate_sheet, restating, matching, suspects and then countering. A rate sheet is for one month, and `sheet` in src/rates.stet makes it from what's saved.
- A function's claims are at its top, and what they name is under "For claims". The rule for a flag is `should_flag`, in src/matching.stet. src/proofs/ has only lemmas.
- src/routes.stet lists the files that the page calls. The page is in site/src/, and share/ has what both sides use.
- The page gets the time from site/src/server_clock.stet.
- Any view that says whether two posts meet has to ask site/src/connection.stet if the page is out of date.

The page uses Stet's look, data table, dialogs, tabs, toasts and icons. It leaves out the widget for relative times, since that goes by the device's clock. It also leaves out the combobox and menus, since each list of choices is short enough for a plain select, and panes, since a post opens in a sheet that also suits a phone. It has no keyboard shortcuts or tooltips, since its few actions are all labeled buttons. The arithmetic is a few fixed lines, so it isn't a data table. The forms for months aren't its grid, which hands over each edit as it's made, since they have to save all or none and show another head's changes.

## Putting it online
For a hosting service, run `stet release --verify --target x86_64-linux-gnu` and then `stet deploy docker`, which adds a Dockerfile and out/backup. Ship everything in out/, and give it these settings. `stet doc DEPLOY BACKUPS` has the rest.
- Once a premium, a month's cost, "Have no rate" or an invitation's sender has been saved, a release from before it won't start on the data. So take a backup before you upgrade.
- HOST=0.0.0.0 serves other machines, and PORT is 8080 by default. HOSTS lists the names that people call it by, separated by commas, such as notes.example.com or a router's nas.lan or nas.fritz.box. The server refuses any other, apart from an address or a local name such as localhost.
- STET_BEHIND_PROXY=https says that a proxy in front of it handles TLS. With no proxy, as on a local network, set it to `none`. Passwords and cookies then travel unencrypted.
- DATA is the folder that it saves in, which has to be on a disk that lasts. After the first start, set DATA_THERE=1, so that it won't start empty if that disk is missing. Back it up with `out/backup --from FOLDER --to NEW_FOLDER`, and never with cp.
- ADMIN_EMAIL and ADMIN_PASSWORD add a desk head. Use an address that's yours, since its mail can reset the password. If no desk head can sign in, a new address adds another.
- SMTP is the mail relay's HOST:PORT, and SMTP_LOGIN is user:password@HOST if it needs a login. MAIL_FROM is the sender's address, and SITE_URL is where a mail's links lead.
