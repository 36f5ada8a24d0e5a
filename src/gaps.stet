// Tells a desk head which missing figures keep a colleague from reading a live post, or a
// suspect bid and offer from being compared.
import time { YearMonth }
import server/backend { Now, User }
import ../share/terms { Route, Terms }
import ../share/ticket { Ticket }
import ./access
import ./matching { check_comparable }
import ./month_factors { Missing, MonthFactors }
import ./rates
import ./reading
import ./restating { exact_price, restate }
import ./state { database }
import ./suspects { seem_to_meet }

pub data Gap { key label: Text, post_count: Int }
pub data PairGap { key label: Text, pair_count: Int }

export query list(user: User, now: Now) -> List<Gap> {
  access.check_is_head(user)
  tickets = live_tickets(user, now)
  find_gaps(factors_by_month(tickets, now), tickets, terms_in_use())
}

export query uncompared(user: User, now: Now) -> List<PairGap> {
  access.check_is_head(user)
  tickets = live_tickets(user, now)
  find_pair_gaps(factors_by_month(tickets, now), tickets, terms_in_use())
}

fn live_tickets(user: User, now: Moment) -> List<Ticket> {
  access.live_posts(database.state(), user, now).map(signed => signed.post.ticket)
}

fn factors_by_month(tickets: [Ticket], now: Moment) -> Map<YearMonth, MonthFactors> {
  months = Set.of(tickets.map(said => said.month)).keys()
  Map.of(months, month => (month, rates.factors_for(database.state(), month, now)))
}

fn terms_in_use() -> List<Terms> {
  on_desk = database.members().list().items.filter(member => not member.disabled)
  Set.of(on_desk.filter_map(member => reading.terms_of(database.state(), member.id))).keys()
}

// The figure that holds up the most posts comes first.
fn find_gaps(
  by_month: Map<YearMonth, MonthFactors>,
  tickets: [Ticket],
  all_terms: [Terms],
) -> List<Gap> {
  var held_up = Map<Missing, Set<Size>>()
  for position, said in tickets {
    factors = by_month[said.month]
    for terms in all_terms {
      _ = restate(factors, said.side, said.price, said.place, terms) catch missing {
        _ = held_up.get_or_insert(missing, Set()).add(position)
      }
    }
  }

  held_up
    .map((missing, positions) => Gap { label: missing.label(), post_count: positions.size })
    .sorted_by(gap => -gap.post_count)
}

// A pair counts once, under the figure that its sheet names, however many readers it's suspect for.
fn find_pair_gaps(
  by_month: Map<YearMonth, MonthFactors>,
  tickets: [Ticket],
  all_terms: [Terms],
) -> List<PairGap> {
  boards =
    all_terms.map(terms => tickets.map(said => exact_price(by_month[said.month], terms, said)))
  var counts = Map<Missing, Int>()
  for bid_at, bid in tickets {
    if bid.side != :bid { continue }
    factors = by_month[bid.month]
    for offer_at, offer in tickets {
      if offer.side != :offer or offer.month != bid.month { continue }
      check_comparable(factors, bid, offer) catch missing {
        if is_haul_back(factors, missing) { continue }
        if boards.any(prices => seem_to_meet(prices[bid_at], prices[offer_at])) {
          counts.get_or_insert(missing, 0) += 1
        }
      }
    }
  }

  counts
    .map((missing, pair_count) => PairGap { label: missing.label(), pair_count })
    .sorted_by(gap => (-gap.pair_count, gap.label[..]))
}

// Nobody hauls beans back from the port, so a route that's priced the other way isn't asked for.
fn is_haul_back(factors: MonthFactors, missing: Missing) -> Bool {
  missing is :freight(route)
    and factors.freight.has(Route { origin: route.destination, destination: route.origin })
}
