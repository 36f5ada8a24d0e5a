// What the server saves, and the rules that it follows. Rows are held in memory, and each change is
// synced to a log on disk before the reply is sent.
import time { YearMonth }
import server/members
import server/private_rows { Private }
import server/saved_state
import server/store
import ../share/money { Fallback, Millionths, PerDollar, Quote, with_premium }
import ../share/terms { Kilograms, Terms }
import ./monthly { Monthly }
import ./naming { is_distinct }
import ./post { Post, max_live_per_month }
import ./roles { Role }

// A form shows the message that follows each `where`.
pub type UserName = Text
  where not it.is_blank() and it.char_count() <= 100, "Enter a name of up to 100 characters."

pub data Preferences { terms: Terms }

// An invitation that hasn't been accepted, and the desk head who last sent it.
pub data PendingInvitation { sender_id: Text }

// A currency's spot rate.
pub data ExchangeRate { per_dollar: PerDollar, set_at: Moment }

// How a currency's months differ from its spot. It's kept apart, since it outlasts a cleared spot.
pub data Forwards { premiums: Monthly<Millionths> = Monthly {}, fallback: Fallback = :use_spot }

// There's nothing to a place but its name, which is its key.
pub data Place {}

// `cost` is the usual one, for the months that have none of their own.
pub data Freight { cost: Quote, set_at: Moment, months: Monthly<Quote> = Monthly {} }
pub data FreightIndexes { unit: store.Index<Text>, place: store.Index<Text> }

pub FreightIndexes is store.Indexes<(Text, Text), Freight> {
  fn add_keys(edit self, ends: (Text, Text), freight: Freight) {
    @unit.add(freight.cost.unit)
    for _, own in freight.months.saved { @unit.add(own.figure.unit) }
    @place.add(ends.0)
    @place.add(ends.1)
  }
}

pub data PostIndexes {
  author: store.Index<Text>,
  live_until: store.Index<Moment>,  // This leaves out those that are withdrawn.
  unit: store.Index<Text>,
  place: store.Index<Text>,
}

pub PostIndexes is store.Indexes<Text, Private<Post>> {
  fn add_keys(edit self, _id: Text, stored: Private<Post>) {
    @author.add(stored.owner)
    saved = stored.read_for_index(@live_until)
    if not saved.is_withdrawn { @live_until.add(saved.ticket.expires_at) }
    @unit.add(saved.ticket.price.unit)
    @place.add(saved.ticket.place)
  }
}

pub type State {
  // By user id. Show these to others, and not email addresses.
  pub names: store.Table<Text, UserName> = store.Table(),
  pub preferences: store.Table<Text, Preferences> = store.Table(),      // by user id
  pub exchange_rates: store.Table<Text, ExchangeRate> = store.Table(),  // by currency code
  pub forwards: store.Table<Text, Forwards> = store.Table(),            // by currency code
  pub units: store.Table<Text, Kilograms> = store.Table(),              // by name
  pub places: store.Table<Text, Place> = store.Table(),                 // by name

  // By the invitee's user id. Those from before senders were recorded have no row.
  pub invitations: store.Table<Text, PendingInvitation> = store.Table(),

  // By origin and destination.
  pub freight: store.Table<(Text, Text), Freight, store.InMemory, FreightIndexes> = store.Table(),

  // By id. Each is owned by its author.
  pub posts: store.Table<Text, Private<Post>, store.InMemory, PostIndexes> = store.Table(),
}

pub State is store.Tables

pub const database = saved_state.Database<State>.new()

// Users sign in with an email address that they've shown is theirs. Their session is in a cookie.
pub const store_options: saved_state.Options = saved_state.Options {
  members: members.Options {
    token_transport: :cookie,
    names: :confirmed_emails,
    // So that a desk head who leaves can be removed by another.
    top_role: Role.head.rank(),
  },
}

pub State is saved_state.Stored {
  keeps_members = true
  keeps_jobs = true
  staff_role = Role.head.rank()  // The lowest rank for an export that takes `Staff`.

  // This runs after every change, whichever mutation or job made it. If a rule is broken, nothing
  // is saved. Those that say `keeps_rule` are also proved never to be broken.
  fn rules(before: State, after: State, edit tx: saved_state.Tx) {
    // A new table won't compile until it's listed here, which is the time to give it a rule.
    State {
      names: _,
      preferences: _,
      invitations: _,
      exchange_rates: _,
      forwards: _,
      units: _,
      places: _,
      freight: _,
      posts: _,
    } = after

    is_head = tx.role >= Role.head.rank()

    // ## People and names

    tx.guard_rule(
      "only a desk head can set someone else's name",
      is_head or only_own_name_changes(before, after, tx.user_id),
    )

    tx.guard_rule("a new name can be told from the others", new_names_are_distinct(before, after))

    tx.guard_rule("an invitation's sender is still a desk head", senders_are_heads(after, tx))

    kept_terms = tx.keeps_rule(
      "nobody changes someone else's terms",
      only_own_terms_change(before, after, tx.user_id),
    )
    proved require kept_terms

    // ## Rates

    kept_rates = tx.keeps_rule(
      "only a desk head keeps the rates",
      is_head or rates_are_unchanged(before, after),
    )
    proved require kept_rates

    kept_range = tx.keeps_rule(
      "every month's rate is above 0 and at most 1,000,000",
      month_rates_are_in_range(before, after),
    )
    proved require kept_range

    tx.guard_rule(
      "a route names a unit and places that the desk has",
      routes_are_known(before, after),
    )

    tx.guard_rule("a unit or a place that's in use stays", used_names_stay(before, after))

    // ## Posts

    kept_authors = tx.keeps_rule(
      "only its author can make or withdraw a post",
      only_own_posts_change(before, after, tx.user_id),
    )
    proved require kept_authors

    kept_posts = tx.keeps_rule(
      "all that can happen to a post is its withdrawal",
      posts_are_only_withdrawn(before, after),
    )
    proved require kept_posts

    kept_new_posts = tx.keeps_rule(
      "a new post is live, and names a unit and a place that the desk has",
      new_posts_are_sound(before, after, tx.now),
    )
    proved require kept_new_posts

    tx.guard_rule("nobody floods a month", new_posts_have_room(before, after, tx.now))
  }
}

// Returns the earliest month whose premium puts this currency's rate out of range.
pub fn State.first_bad_month(self, code: Str) -> YearMonth? {
  claim if result is some(first) { @is_bad_month(code, first) }
  claim every month: YearMonth {
    if @is_bad_month(code, month) { result is some(first) and first <= month }
  }

  spot = try @exchange_rates.get(code)?.per_dollar
  premiums = try @forwards.get(code)?.premiums.saved
  premiums.keys().filter(month => with_premium(spot, premiums[month].figure) is none).min()
}

// ## What each rule tests, in the same order

fn only_own_name_changes(before: State, after: State, user_id: Str) -> Bool {
  after.names.all_changes(before.names, (id, _, _) => id == user_id)
}

fn new_names_are_distinct(before: State, after: State) -> Bool {
  State { names, units, places, .. } = after
  names.all_new_values(before.names, name => name, name => is_distinct(name, names.all().values()))
    and units.all_changes(before.units, (name, old_row, _) => {
      old_row is not none or is_distinct(name, units.all().keys())
    })
    and places.all_changes(before.places, (name, old_row, _) => {
      old_row is not none or is_distinct(name, places.all().keys())
    })
}

// This reads every row, since a change to an account can break it without touching one.
fn senders_are_heads(after: State, tx: saved_state.Tx) -> Bool {
  after.invitations.all().values().all(pending => {
    tx.members.get(pending.sender_id) is some(sender)
      and not sender.disabled
      and sender.role >= Role.head.rank()
  })
}

fn only_own_terms_change(before: State, after: State, user_id: Str) -> Bool {
  after.preferences.all_changes(before.preferences, (id, _, _) => id == user_id)
}

fn rates_are_unchanged(before: State, after: State) -> Bool {
  after.exchange_rates.all_changes(before.exchange_rates, (_, _, _) => false)
    and after.forwards.all_changes(before.forwards, (_, _, _) => false)
    and after.units.all_changes(before.units, (_, _, _) => false)
    and after.places.all_changes(before.places, (_, _, _) => false)
    and after.freight.all_changes(before.freight, (_, _, _) => false)
}

fn month_rates_are_in_range(before: State, after: State) -> Bool {
  State { exchange_rates, forwards, .. } = after
  exchange_rates.all_changes(
    before.exchange_rates,
    (code, _, _) => after.first_bad_month(code) is none,
  ) and forwards.all_changes(before.forwards, (code, _, _) => after.first_bad_month(code) is none)
}

fn routes_are_known(before: State, after: State) -> Bool {
  after.freight.all_changes(before.freight, (ends, _, new_row) => {
    row = new_row else return true
    after.places.has(ends.0)
      and after.places.has(ends.1)
      and after.units.has(row.cost.unit)
      and row.months.saved.all((_, own) => after.units.has(own.figure.unit))
  })
}

fn used_names_stay(before: State, after: State) -> Bool {
  State { units, places, freight, posts, .. } = after
  units_stay = units.all_changes(before.units, (name, _, _) => {
    units.has(name)
      or freight.count_by(it => it.unit, name) + posts.count_by(it => it.unit, name) == 0
  })

  places_stay = places.all_changes(before.places, (name, _, _) => {
    places.has(name)
      or freight.count_by(it => it.place, name) + posts.count_by(it => it.place, name) == 0
  })

  units_stay and places_stay
}

fn only_own_posts_change(before: State, after: State, user_id: Str) -> Bool {
  after.posts.all_old_rows(before.posts, row => row.owner == user_id)
    and after.posts.all_new_values(before.posts, row => row.owner, owner => owner == user_id)
}

fn posts_are_only_withdrawn(before: State, after: State) -> Bool {
  after.posts.all_changes(before.posts, (_, old_row, new_row) => {
    previous = old_row else return true
    current = new_row else return false
    author = private_rows.read_as(previous.owner)
    previous.read(author) is some(was)
      and current.read(author) == Post { ..was, is_withdrawn: true }
  })
}

fn new_posts_are_sound(before: State, after: State, now: Moment) -> Bool {
  after.posts.all_changes(before.posts, (_, old_row, new_row) => {
    (none, some(row)) = (old_row, new_row) else return true
    row.read(private_rows.read_as(row.owner)) is some(added)
      and added.is_live(now)
      and after.places.has(added.ticket.place)
      and after.units.has(added.ticket.price.unit)
  })
}

fn new_posts_have_room(before: State, after: State, now: Moment) -> Bool {
  after.posts.all_changes(before.posts, (_, old_row, new_row) => {
    (none, some(row)) = (old_row, new_row) else return true

    // Someone else's post reads as none, and so isn't counted.
    author = private_rows.read_as(row.owner)
    live = after.posts.all_by(it => it.live_until).after(now).values()
    live.count(other => other.read(author)?.ticket.month == row.read(author)?.ticket.month)
      <= max_live_per_month
  })
}

// ## For claims

spec fn State.is_bad_month(self, code: Str, month: YearMonth) -> Bool {
  @exchange_rates.row(code) is some(spot)
    and @forwards.row(code)?.premiums.saved.get(month) is some(premium)
    and not (0 < spot.per_dollar.units + premium.figure.units <= 1_000_000 * 1_000_000)
}
