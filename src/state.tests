// These tests break each rule in `State.rules` on purpose. The mutations never do, so nothing else
// would notice if a rule were weakened or removed.

import ./monthly { Dated }
import ./testing/samples { inland_offer, may, to_port }

const head = Role.head.rank()

fn freight_per(unit: Str) -> Freight {
  Freight { cost: Quote { amount: 400, currency: :brl, unit }, set_at: Moment.epoch() }
}

fn with_may_cost_per(unit: Str) -> Freight {
  var freight = freight_per("ton")
  freight.months.saved[may] = Dated { figure: freight_per(unit).cost, set_at: Moment.epoch() }
  freight
}

fn with_may_premium(figure: Millionths) -> Forwards {
  var forwards = Forwards {}
  forwards.premiums.saved[may] = Dated { figure, set_at: Moment.epoch() }
  forwards
}

fn post_at(place: Str) -> Post {
  var sample = Post { ticket: inland_offer(105), posted_at: Moment.epoch() }
  sample.ticket.place = place
  sample.ticket.expires_at = Moment.epoch() + 1h
  sample
}

fn sample_state() -> State {
  var db = State {}
  db.names.put("cy", "Cy Reis")
  db.exchange_rates.put("EUR", ExchangeRate { per_dollar: 1, set_at: Moment.epoch() })
  db.forwards.put("EUR", with_may_premium(-0.5))
  db.units.put("ton", 1000)
  db.units.put("sack", 60)
  for name in ["Sorriso", "Santos", "Rio Verde"] { db.places.put(name, Place {}) }
  db.units.put("bag", 50)
  db.freight.put(to_port.ends(), with_may_cost_per("bag"))
  db.posts.put("live", Private("ann", post_at("Rio Verde")))
  db.posts.put("gone", Private("ann", Post { ..post_at("Rio Verde"), is_withdrawn: true }))
  db
}

fn is_allowed(user_id: Str, role: Int = 0, make_edit: fn(edit State)) -> Bool {
  before = sample_state()
  var after = copy before, tx = saved_state.fake_tx(user_id, Moment.epoch(), role)
  make_edit(edit after)
  saved_state.run_rules(before, after, edit tx)
  tx.broken_rule is none
}

test "only a desk head can set someone else's name" {
  expect is_allowed("ann", db => db.names.put("ann", "Ann"))
  expect not is_allowed("bo", db => db.names.put("ann", "Ann"))
  expect is_allowed("bo", head, db => db.names.put("ann", "Ann"))
}

test "a new name can be told from the others" {
  expect is_allowed("cy", db => db.names.put("cy", "CY REIS"))
  name: UserName = each("Cy Reis", "cy  reis", "\u{202e}sieR yC")
  expect not is_allowed("ann", head, db => db.names.put("ann", name))
  expect not is_allowed("ann", head, db => db.units.put("Ton", 907))
  expect not is_allowed("ann", head, db => db.places.put("Rio  Verde", Place {}))
}

// These tests have no accounts, so Bo isn't a desk head's.
test "an invitation's sender is still a desk head" {
  pending = PendingInvitation { sender_id: "bo" }
  expect not is_allowed("bo", head, db => db.invitations.put("zed", pending))
}

test "nobody changes someone else's terms" {
  chosen = Preferences { terms: Terms { currency: :brl, unit: "sack", place: "Sorriso" } }
  expect is_allowed("ann", db => db.preferences.put("ann", chosen))
  expect not is_allowed("bo", head, db => db.preferences.put("ann", chosen))
}

test "only a desk head keeps the rates" {
  role = each(0, head)
  rate = ExchangeRate { per_dollar: 5, set_at: Moment.epoch() }
  expect is_allowed("bo", role, db => db.exchange_rates.put("BRL", rate)) == (role == head)
  expect is_allowed("bo", role, db => db.forwards.put("BRL", with_may_premium(1))) == (role == head)
  expect is_allowed("bo", role, db => db.units.put("sack", 50)) == (role == head)
  expect is_allowed("bo", role, db => db.places.put("Sinop", Place {})) == (role == head)
  expect is_allowed("bo", role, db => db.freight.remove(to_port.ends())) == (role == head)
  expect is_allowed("bo", role, db => db.freight.put(to_port.ends(), with_may_cost_per("sack")))
    == (role == head)
}

test "every month's rate is above 0 and at most 1,000,000" {
  premiums: [(Millionths, Bool)] = [
    (-1, false), (-0.999999, true), (999_999, true), (999_999.000001, false),
  ]
  for (premium, is_in_range) in premiums {
    forwards = with_may_premium(premium)
    expect is_allowed("bo", head, db => db.forwards.put("EUR", forwards)) == is_in_range
  }

  spot = ExchangeRate { per_dollar: 0.5, set_at: Moment.epoch() }
  expect not is_allowed("bo", head, db => db.exchange_rates.put("EUR", spot))
}

test "a route names a unit and places that the desk has" {
  expect is_allowed("bo", head, db => db.freight.put(to_port.ends(), freight_per("sack")))
  expect not is_allowed("bo", head, db => db.freight.put(to_port.ends(), freight_per("pint")))
  expect not is_allowed("bo", head, db => db.freight.put(to_port.ends(), with_may_cost_per("pint")))
  route: (Text, Text) = each(("Oz", "Santos"), ("Sorriso", "Oz"))
  expect not is_allowed("bo", head, db => db.freight.put(route, freight_per("ton")))
}

test "a unit or a place that's in use stays" {
  expect not is_allowed("bo", head, db => db.units.remove(each("ton", "sack", "bag")))
  expect not is_allowed("bo", head, db => db.places.remove(each("Sorriso", "Santos", "Rio Verde")))
}

fn may_save(user_id: Str, id: Str, author_id: Str, saved: Post) -> Bool {
  is_allowed(user_id, head, db => db.posts.put(id, Private(author_id, saved)))
}

test "only its author can make or withdraw a post" {
  expect may_save("ann", "new", "ann", post_at("Santos"))
  expect not may_save("bo", "new", "ann", post_at("Santos"))

  withdrawn = Post { ..post_at("Rio Verde"), is_withdrawn: true }
  expect may_save("ann", "live", "ann", withdrawn)
  expect not may_save("bo", "live", each("ann", "bo"), withdrawn)
}

test "all that can happen to a post is its withdrawal" {
  expect not may_save("ann", "live", "ann", post_at("Santos"))
  expect not may_save("ann", "gone", "ann", post_at("Rio Verde"))
  expect not is_allowed("ann", db => db.posts.remove(each("live", "gone")))
}

test "a new post is live, and names a unit and a place that the desk has" {
  var expired = post_at("Santos"), in_pints = post_at("Santos")
  expired.ticket.expires_at = Moment.epoch()
  in_pints.ticket.price.unit = "pint"
  for unsound in [expired, in_pints, post_at("Oz")] {
    expect not may_save("ann", "new", "ann", unsound)
  }
}

fn may_add(count: Int, month: Int) -> Bool {
  var added = post_at("Santos")
  added.ticket.month.month = month
  is_allowed("ann", db => {
    for number in 0..count { db.posts.put("new {number}", Private("ann", added)) }
  })
}

// Ann has one live post for May, and one that's withdrawn.
test "nobody floods a month" {
  expect may_add(49, 5) and not may_add(50, 5)
  expect may_add(50, 6) and not may_add(51, 6)
}
