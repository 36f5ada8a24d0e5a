# Notes

## Rules that always hold
Who may do what:
- A visitor sees no price, rate or name.
- Nobody joins without an invitation from a desk head, or on one whose last sender has since been disabled or demoted, unless it was sent before senders were recorded.
- A trader sees every live post and every rate, posts bids and offers, and chooses their own terms, which are a currency, a unit and a delivery point.
- A desk head is a trader who also keeps the spot rates, premiums, units, places and freight, chooses whether months with no premium use spot, and invites and disables people. Nobody else can.
- Nobody, even a desk head, posts in someone else's name, withdraws their post or changes their terms.
- Once a post has expired or been withdrawn, only its author can read it.

Posts:
- What a post says never changes. It's never deleted, and one that's withdrawn never comes back.
- A button that opens a ticket posts nothing, and changes no post. What's posted is just what the ticket's fields showed.
- A new post expires in the future, and leaves its author at most 50 live posts for its month.
- A post is live until it's withdrawn, or until the instant that it expires by the server's clock. A device's clock never changes how long it lasts.
- Every post, route and month's cost names a unit and places that the desk has.

Prices:
- A conversion is exact, and nothing is worked out from a rounded figure. Each step of its arithmetic follows from the one before, and the last is rounded once, to the figure that's shown.
- A post is restated and compared with its own month's figures, on every screen. Changing one month's figure never changes another month's prices, flags or marks.
- A saved freight cost is an amount, a currency and a unit that one head chose together.
- Spot stands in for a month's rate only while that currency is set to "Use spot". No month's rate is ever zero or below.
- A post that lacks an exchange rate or a freight cost is marked unconverted, and says what's missing. No figure is guessed, and the post stays on the board.

Flags and marks:
- A bid and an offer are flagged exactly when both are live, they share a month, and the bid is at least the offer plus the freight from the offer's place to the bid's. That's the same for every reader, on the board, the sheets and a ticket's preview, though a toast can outlast its flag.
- On an up-to-date board, a row is marked "Not compared" exactly when it's in a pair that's suspect for its reader, as README.md defines that. No mark or badge changes a price, or which pairs meet.
- A page that knows it's out of date shows no flag: no card, badge, highlight, count or toast, and no verdict on a sheet or a preview.

## Other rules that a user would notice
These are the ones that SPEC.md and README.md don't give.

Time:
- A post expires within 30 days, and before its delivery month is over. That month is at most 24 months away. A month is over when it has ended in every time zone.
- A new ticket's 4 hours, the buttons from "15 min" to "1 week", "Expires in" and each figure's age go by the server's clock, to within a minute, and keep counting in an outage. A time that's typed is in the device's time zone.
- If a ticket's expiry was worked out just as its device woke, it's put right once the page has heard the time, unless the trader has typed another.
- Once a month is over, its figures count as cleared everywhere. If that leaves an ended post unconverted, its sheet says that the month is over, and not that the head can add the figure.

Converting:
- Beans are worth more at a route's end than at its start. So a price gains the freight when it's restated down a route, and loses it when it's restated back up, even if that leaves it below zero. But an offer at the port only meets a bid inland if that direction is priced too.
- No price goes through a third place. With freight from Sorriso and from Rio Verde to Santos, a Rio Verde post is still unconverted for a reader at Sorriso.
- Each exchange rate is so many to the US dollar, and other pairs cross through the dollar. A price that stays in its currency needs no rate.
- A freight cost may be in any currency and unit, and is converted at the month's rates. There are no taxes or port fees.
- A restated price has two decimals, or four for a unit under 50 kg, such as a bushel.
- A post that lacks several figures names one at a time. A month that may not use spot lacks its own, as in "No BRL exchange rate for June 2027".
- Arithmetic that uses a month's own figure names the month, and shows how spot and the premium make the rate.

Rates:
- A change to a rate, a unit's size or a freight cost applies at once to every post. A rate doesn't lapse, but its age is shown. A premium or a month's cost is as old as its own last change.
- A premium has up to six decimals, and may be zero or negative. A save that would put a month's rate out of range is refused, and names the earliest such month.
- Clearing spot leaves every month with "No BRL exchange rate", and keeps the premiums. Until there's a spot again, any premium can be saved.
- One form for each currency or route takes every month that can be posted for, and saves all of its changes or none. A currency's also chooses "Use spot" or "Have no rate". A blank clears a month, and 0 is a figure.
- If another head has changed any of a form meanwhile, it shows that, and its next Save is stopped. A month that the head hasn't touched takes the other's change, and if it's blank, the usual cost's currency and unit. A new usual cost doesn't stop a save of the months.
- Once a head has changed a cost's amount, currency or unit, all three stay as they saw them. Another head's cost is shown whole, and "Keep mine" or "Use theirs" decides all three.
- Rates shows each currency's and route's two nearest months, and opens a list of them all. A head is told before a route's months are removed with it.
- A unit or a place can't be renamed, and can only be removed if no post, past or present, no route and no month's cost names it. So a desk head may learn that an ended post named it. Anyone who was reading in it is asked to choose again, and until then a ticket's preview is in the ticket's own terms.
- A head's Rates lists the missing figures that leave a post unconverted, or a pair suspect, for anyone who isn't disabled. Each month that has no rate is counted separately, and a missing spot or route once over all the months.
- In the list of pairs, each counts once, under the figure that its sheet names. The most pairs come first, and ties go by their wording. A missing route that's priced the other way is left out.

The board:
- Its top line has the spot rates. Under each month's heading is that month's rate for each currency that has a spot, or else that it's missing.
- Of two equal prices, the older is listed first.
- Every post that meets another is flagged in its row, and a month counts the pairs that it has no card for. Margins in a currency that has no rate come after all the others, in order of currency code, and widest first within a currency.
- A trader's own bid and offer can be flagged against each other. Volume has no bearing on a flag.
- A row can have both a flag and a "Not compared" mark.
- When a picked month loses its last post, the board shows every month until its reader picks again.

Tickets:
- A ticket that isn't valid isn't compared, and its preview says what's wrong.
- A post that's repriced or withdrawn after it has expired shows as withdrawn.
- Just under its price, a colleague's offer has "Bid at this price", and their bid "Offer at this price". The button comes and goes with no click. If the two wouldn't be flagged, a line under it says so, and why.
- That ticket's fields stay as they are if a rate changes or the colleague's post ends. Posting it takes nothing off that post, and replaces none of the trader's own.
- The browser's Back or Forward closes an open ticket, as Cancel does. A button that starts a ticket always gives a fresh one, on top. A sheet that arrives while a ticket is open waits until that's closed.

Outages:
- A page is out of date from when it finds that it can't be brought up to date until it has been, which it sees to by itself. That includes while a save has waited over 4 seconds, since that holds up the board.
- An out-of-date board keeps its marks and its prices, greyed and counted as "listed", under a notice that can't be dismissed. Sheets, previews and My posts have that notice too. A pair's sheet leaves out its arithmetic, a post's sheet its button for a ticket at that price, and My posts says "Listed" in place of "Live".

People and names:
- Any desk head can demote or disable another. That deletes every unaccepted invitation that the other was the last to send, which frees its address and its name. Restoring them brings none back, and people who have joined stay. Changing an invitee's role, or asking for a lost link, doesn't change who sent the invitation.
- While someone is disabled, everyone sees "Left the desk" beside their name on rows, flag cards, sheets and previews. It can take 2 seconds to come or go. Their posts stay live and flagged until they expire.
- People can change the name on their posts. Nobody can take or be given a colleague's, or "You". A second head that ADMIN_EMAIL adds is "Desk head 2".
- Two names of people, units or places are the same if they differ only in case or spacing, and a name can't have an invisible character. An accent makes a different name, and so does a letter of another alphabet that looks alike.
- Every screen, sheet and form fits a phone with any names that the desk accepts. A name wraps or is shortened, and a price only wraps. The months' tabs are a strip that scrolls sideways.
