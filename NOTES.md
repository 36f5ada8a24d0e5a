# Notes

## Rules that always hold
Who may do what:
- A visitor sees no price, rate or name. Nobody joins without an invitation from a desk head.
- Nobody joins on an invitation whose last sender has since been disabled or demoted, unless it was sent before senders were recorded.
- A trader sees every live post and every rate, posts bids and offers, and chooses their own terms, which are a currency, a unit and a delivery point.
- A desk head is a trader who also keeps the spot rates, premiums, units, places and freight, chooses whether months with no premium use spot, and invites and disables people. Nobody else can.
- Nobody posts in someone else's name, or changes someone else's terms.
- Only its author can withdraw a post. A desk head can't.
- Once a post has expired or been withdrawn, only its author can read it.

Posts:
- What a post says never changes. It's never deleted, and one that's withdrawn never comes back.
- "Bid at this price" and "Offer at this price" only open a ticket. They post nothing, and change no post.
- What's posted is just what the ticket's fields showed, in the name of the trader who posted it.
- A new post expires in the future, and leaves its author at most 50 live posts for its month.
- A device's clock never changes how long a post lasts.
- Every post, route and month's cost names a unit and places that the desk has.

Prices:
- A conversion is exact. It's rounded once, to be shown, and nothing is worked out from a rounded figure.
- A post is restated and compared with its own month's figures, on every screen. Changing one month's figure never changes another month's prices, flags or marks.
- A saved freight cost is an amount, a currency and a unit that one head chose together.
- Spot stands in for a month's rate only while that currency is set to "Use spot". No month's rate is ever zero or below.
- A post that lacks an exchange rate or a freight cost is marked unconverted, and says what's missing. No figure is guessed, and the post stays on the board.
- A bid and an offer are flagged exactly when both are live, they share a month, and the bid is at least the offer plus the freight from the offer's place to the bid's.
- Everyone sees the same flags, whatever terms they read in, and the board, the sheets and a ticket's preview all flag by that rule.
- On an up-to-date board, a row is marked "Not compared" exactly when it's in a pair that's suspect for its reader. A live bid and a live offer for one month are suspect if the desk lacks a figure to compare them, both are converted for that reader, and the bid's exact restated price is at least the offer's.
- No mark or badge changes a price, or which pairs meet.
- A page that knows it's out of date shows no flag: no card, badge, highlight, count or toast, and no verdict on a sheet or a preview.
- Each step of the arithmetic follows from the one before, and the last rounds to the figure that's shown.

## Other rules that a user would notice
- A post is live until the instant that it expires, by the server's clock, or until it's withdrawn.
- The buttons from "15 min" to "1 week", a new ticket's 4 hours, "Expires in" and each figure's age go by the server's clock, to within a minute, and keep counting in an outage. A time that's typed is in the device's time zone.
- A device may not count the time that it's asleep. If a ticket's expiry was worked out before the page had heard the time again, it's put right once the page has, unless the trader has typed another.
- A post expires within 30 days, and before its delivery month is over. That month is at most 24 months away. A month is over when it has ended in every time zone.
- Beans are worth more at a route's end than at its start, by its freight. So a price gains the freight when it's restated down a route, and loses it when it's restated back up, even if that leaves it below zero.
- No price goes through a third place. With freight from Sorriso and from Rio Verde to Santos, a Rio Verde post is still unconverted for a reader at Sorriso.
- A route has a direction. An offer at the port meets a bid inland only if that haul is priced too.
- If a route is priced both ways, an offer uses the haul to the reader, and a bid the haul from the reader.
- Each exchange rate is so many to the US dollar, and other pairs cross through the dollar. A price that stays in its currency needs no rate.
- A month's rate is spot plus that month's premium, which has up to six decimals and may be zero or negative. A month with no premium uses spot, unless its currency is set to "Have no rate". It then lacks a figure, as in "No BRL exchange rate for June 2027".
- Clearing spot leaves every month with "No BRL exchange rate", and keeps the premiums. Until there's a spot again, any premium can be saved.
- A save of spot or of premiums is refused if it would leave a month's rate at or below 0, or above 1,000,000. The refusal names the earliest such month.
- A route's cost for a month, in any currency and unit, replaces its usual cost for that month and direction. Either is converted at the month's rates. There are no taxes or port fees.
- One form for each currency or route takes every month that can be posted for, and saves all of its changes or none. A currency's also has its choice of "Use spot". A blank clears a month, and 0 is a figure. If another head has changed any of the form meanwhile, it shows that before it saves.
- In a form, a freight cost's amount, currency and unit are one figure. Once a head has changed any of them, all three stay as they saw them. If someone else changes that cost, the form shows theirs whole, and the next Save is stopped. "Keep mine" keeps all three, and "Use theirs" takes all three.
- A month that a head hasn't touched takes other heads' changes, and if it's blank, the usual cost's currency and unit. A new usual cost doesn't stop a save of the months.
- Rates shows each currency's and route's two nearest figures, and opens a list of them all. A premium or a month's cost is as old as its last change, so saving the form doesn't make the other months look fresh.
- Removing a route removes its months' costs, and the head is told so first.
- Once a month is over, its figures count as cleared everywhere, even on an ended post's sheet. If such a post is unconverted, its sheet says that the month is over, and not that the head can add the figure.
- The board's top line has the spot rates. Under each month's heading is that month's rate for each currency that has a spot, or else that it's missing.
- Arithmetic that uses a month's own figure names the month, and shows how spot and the premium make the rate.
- A change to a rate, a unit's size or a freight cost applies at once to every post. A rate doesn't lapse, but its age is shown.
- A restated price has two decimals, or four for a unit under 50 kg, such as a bushel. A half rounds away from zero.
- If a post lacks several figures, it names one at a time.
- A row's mark says what the pair's sheet says is missing, for the suspect pair whose other post is listed first. It isn't a flag, so a row can have both, and it stays on an out-of-date board.
- A desk head's Rates screen lists the figures that are missing for pairs that are suspect for anyone who isn't disabled. Each pair counts once, under the figure that its sheet names. The most pairs come first, and ties go by their wording. A missing route that's priced the other way is left out.
- In both of the head's lists, each month that has no rate is counted separately. A missing spot or route is counted once, over all the months.
- A page is out of date from when it finds that it can't be brought up to date until it has been, which it sees to by itself. That includes while a save has waited over 4 seconds, since that holds up the board. The device's clock plays no part.
- An out-of-date board keeps its prices, greyed and counted as "listed", under a notice that can't be dismissed. Sheets, previews and My posts have that notice too. A pair's sheet leaves out its arithmetic, and My posts says "Listed" in place of "Live".
- When a picked month loses its last post, the board shows every month until its reader picks again.
- A month shows its six widest pairs and counts the rest. Every post that meets another is flagged in its row. Margins in a currency that has no rate come after all the others, in order of currency code, and widest first within a currency.
- Repricing withdraws a post and adds a new one. A post that has just expired can still be repriced or withdrawn, once, and then shows as withdrawn.
- Just under its price, a colleague's offer has "Bid at this price", and their bid "Offer at this price". It opens a ticket for the other side, with the post's month and volume, the reader's own terms, no note and 4 hours to run.
- That ticket's price is the one that the reader reads the post at. If rounding has left that just short of meeting the post, it's the nearest price of four decimals that does meet it.
- If the desk has no haul from the offer's place to the bid's, the button stays, and a line under it says that the two won't be flagged, and why.
- From there it's an ordinary ticket. Its fields stay as they are if a rate changes or the colleague's post ends. Posting it takes nothing off that post, and replaces none of the trader's own.
- There's no such button on the reader's own post, on one that's unconverted for them, or while the page is out of date. Nor is there if the price that they read, or the one that would meet it, is 0 or less or above 1,000,000,000. It comes and goes with no click.
- The browser's Back or Forward closes an open ticket, as Cancel does. A button that starts a ticket always gives a fresh one, on top. A sheet that arrives while a ticket is open waits until that's closed.
- A ticket that isn't valid isn't compared, and its preview says what's wrong. A valid one is compared even if posting it would be refused.
- There's no limit on ended posts.
- Of two equal prices, the older is listed first.
- A trader's own bid and offer can be flagged against each other. Volume has no bearing on a flag.
- A unit or a place can't be renamed, and can only be removed if no post, past or present, no route and no month's cost names it. So a desk head may learn that an ended post named it. Anyone who was reading in it is asked to choose again, and until then a ticket's preview is in the ticket's own terms.
- While someone is disabled, everyone sees "Left the desk" beside their name on rows, flag cards, sheets and previews. It can take 2 seconds to come or go. Their posts stay live and flagged until they expire, and nobody can withdraw them.
- Disabling or demoting a head deletes every invitation that they were the last to send and that hasn't been accepted, which frees its address and its name. Restoring them brings none back, and people who have joined stay. Changing an invitee's role, or asking for a lost link, doesn't change who sent the invitation.
- People can change the name on their posts. Nobody can take or be given a colleague's, or "You". A second head that ADMIN_EMAIL adds is "Desk head 2".
- Every screen, sheet and form fits a phone that's 320 pixels wide or more, with any names that the desk accepts. A name wraps or is shortened, and a price only wraps. The months' tabs are a strip that scrolls sideways.
- Two names of people, units or places are the same if they differ only in case or spacing, and a name can't have an invisible character. An accent makes a different name, and so does a letter of another alphabet that looks alike.
