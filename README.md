# Soybean Desk

A price board for a soybean export desk. Traders post bids and offers, and each reads them all in their own currency, unit and delivery point. Bids that meet offers after freight are flagged, and any price or flag opens to show its arithmetic. The desk head keeps the exchange rates, units and freight, and invites everyone else. NOTES.md has the rules and the open questions.

    ADMIN_EMAIL=you@example.com ADMIN_PASSWORD=a-long-password stet run

Open http://127.0.0.1:8080, and sign in with those to be the desk head. Fill in Rates, and then invite traders from People. `stet run` prints each invitation's link in place of mailing it. Without those two settings a new server starts, but nobody can sign in. Any desk head can demote or disable another.

## What's proved
`stet prove` shows these for every input.
- A restated price is exactly the posted price, plus or minus the desk's freight on a route between the two places. It's never converted without the rates that it needs, and always is when the desk has them all.
- Rounding a figure moves it by at most half of its last decimal.
- Given the posts and the rates, the pairs that are found are exactly those where a live bid and a live offer share a month, and the bid covers the offer plus its freight.
- No call can make or withdraw a post in someone else's name, change or delete a post, bring back a withdrawn one, or add one that has already expired.
- Only a desk head can change a rate, a unit, a place or a route, and nobody can change someone else's terms.
- The one function that hands out saved posts never gives anyone a colleague's post that has ended.

Every save also checks that a route's places and unit exist, and that nothing in use is removed.

## What's only tested
- Loading the posts and rates, choosing between a route's two directions, ranking, and writing out figures and their arithmetic. test/full_board.py checks the built server's prices, ranks and flags for 1,000 posts against Python's fractions. Matching compares every pair in a month, and a board of that size took about 50 ms.
- The limits on a post's month and lifetime, accounts, and that a visitor sees nothing.
- Everything on the page, including screens that are out of date, lost replies, races and a restart.

`stet test --scripts` runs all of that, and needs Node 22.15 or later, Python 3 and Chromium.

## Reading the code
- src/state.stet has what's saved and the rules for changing it, and src/access.stet says who may read a post.
- The arithmetic is in plain functions. In src/, read fraction, rate_sheet, restating and then matching.
- src/routes.stet lists the files that the page calls. The page is in site/src/, and share/ has what both sides use.

The page uses Stet's look, data table, dialogs, tabs, toasts, relative times and icons. It leaves out the combobox and menus, since each list of choices is short enough for a plain select, and panes, since a post opens in a sheet that also suits a phone. It has no keyboard shortcuts or tooltips, since its few actions are all labeled buttons. The arithmetic is a few fixed lines, so it isn't a data table.

## Putting it online
For a hosting service, run `stet release --verify --target x86_64-linux-gnu` and then `stet deploy docker`, which adds a Dockerfile and out/backup. Ship everything in out/, and give it these settings. `stet doc DEPLOY BACKUPS` has the rest.
- HOST=0.0.0.0 serves other machines, and PORT is 8080 by default. HOSTS lists the names that people call it by, separated by commas, such as notes.example.com or a router's nas.lan or nas.fritz.box. The server refuses any other, apart from an address or a local name such as localhost.
- STET_BEHIND_PROXY=https says that a proxy in front of it handles TLS. With no proxy, as on a local network, set it to `none`. Passwords and cookies then travel unencrypted.
- DATA is the folder that it saves in, which has to be on a disk that lasts. After the first start, set DATA_THERE=1, so that it won't start empty if that disk is missing. Back it up with `out/backup --from FOLDER --to NEW_FOLDER`, and never with cp.
- ADMIN_EMAIL and ADMIN_PASSWORD add a desk head. Use an address that's yours, since its mail can reset the password. If no desk head can sign in, a new address adds another.
- SMTP is the mail relay's HOST:PORT, and SMTP_LOGIN is user:password@HOST if it needs a login. MAIL_FROM is the sender's address, and SITE_URL is where a mail's links lead.
