// These tests break each rule in `State.rules` on purpose. The mutations never do, so nothing else
// would notice if a rule were weakened or removed.

const head = Role.head.rank()

fn is_allowed(user_id: Str, role: Int = 0, make_edit: fn(edit State)) -> Bool {
  before = State {}
  var after = copy before, tx = saved_state.fake_tx(user_id, Moment.epoch(), role)
  make_edit(edit after)
  saved_state.run_rules(before, after, edit tx)
  tx.broken_rule is none
}

test "only a desk head can set someone else's name" {
  expect is_allowed("ann", db => db.names.put("ann", "Ann"))
  expect not is_allowed("bo", db => db.names.put("ann", "Ann"))
  expect is_allowed("bo", head, db => db.names.put("ann", "Ann"))
}

test "only a desk head keeps the rates" {
  role = each(0, head)
  rate = ExchangeRate { per_dollar: 5, set_at: Moment.epoch() }
  expect is_allowed("bo", role, db => db.exchange_rates.put("BRL", rate)) == (role == head)
  expect is_allowed("bo", role, db => db.units.put("sack", 50)) == (role == head)
  expect is_allowed("bo", role, db => db.places.put("Sinop", Place {})) == (role == head)
}
