// What each delivery month adds to a currency's spot rate.
import calls { Edit }
import fields
import time { YearMonth }
import server/backend { Now, Staff, Tx, User }
import ../share/money { Currency, Fallback, Millionths, PerDollar, with_premium }
import ./monthly { open_months }
import ./rates { check_has_rates, check_month_rates, forwards_of }
import ./state { Forwards, State }

// `rate` is none if the currency has no spot.
pub data ListedPremium {
  key month: YearMonth,
  premium: Millionths,
  rate: PerDollar?,
  set_at: Moment,
}

pub data ListedForwards {
  key currency: Currency,
  spot: PerDollar?,
  fallback: Fallback,
  months: List<ListedPremium>,
}

pub ListedPremium is fields.Fields
pub ListedForwards is fields.Fields

// Lists every currency but the dollar, with the months that have a premium.
export query list(_user: User, db: State, now: Now) -> List<ListedForwards> {
  Currency.all.filter(currency => currency != :usd).map(currency => {
    (spot, saved) = (db.exchange_rates.get(currency.code)?.per_dollar, forwards_of(db, currency))
    months = open_months(now).filter_map(month => {
      premium = try saved.premiums.get(month, now)
      rate = if spot is some(base) { with_premium(base, premium.figure) } else { none }
      some(ListedPremium { month, premium: premium.figure, rate, set_at: premium.set_at })
    })

    ListedForwards { currency, spot, fallback: saved.fallback, months }
  })
}

pub data PremiumEntry { key month: YearMonth, premium: Millionths? }

// What a currency's form edits. It has every month that can be posted for.
pub data PremiumForm { fallback: Fallback, months: List<PremiumEntry> }

fn PremiumForm.new(saved: Forwards, now: Moment) -> PremiumForm {
  months = open_months(now)
    .map(month => PremiumEntry { month, premium: saved.premiums.get(month, now)?.figure })

  PremiumForm { fallback: saved.fallback, months }
}

fn PremiumForm.filled(self) -> Map<YearMonth, Millionths> {
  claim every month: YearMonth { @gives(month, result.get(month)) }

  var filled = Map<YearMonth, Millionths>()
  for entry in @months {
    if entry.premium is some(premium) { filled[entry.month] = premium }
  }

  filled
}

export query form_for(_user: User, db: State, now: Now, currency: Currency) -> PremiumForm {
  PremiumForm(forwards_of(db, currency), now)
}

export mutation set(
  _head: Staff,
  edit db: State,
  edit tx: Tx,
  currency: Currency,
  change: Edit<PremiumForm>,
) -> PremiumForm {
  // What's saved is what was typed, on a form that had every figure as it now stands.
  claim if succeeds {
    change.over(PremiumForm(forwards_of(old db, currency), tx.now)) returns sent
      and db.forwards.row(currency.code) is some(kept)
      and kept.fallback == sent.fallback
      and every month: YearMonth { sent.gives(month, kept.premiums.saved.get(month)?.figure) }
  }

  claim if succeeds { db.forwards.differs_only_at(old db.forwards, currency.code) }

  check_has_rates(currency)
  saved = forwards_of(db, currency)
  typed = change.over(PremiumForm(saved, tx.now))
  forwards = Forwards {
    premiums: saved.premiums.replaced_by(typed.filled(), tx.now),
    fallback: typed.fallback,
  }

  db.forwards.put(currency.code, forwards)
  check_month_rates(db, currency)
  PremiumForm(forwards, tx.now)
}

// ## For claims

// Whether the form has this premium for the month. None is for a month that it leaves blank.
spec fn PremiumForm.gives(self, month: YearMonth, premium: Millionths?) -> Bool {
  if premium is none {
    return every entry in @months { entry.month != month or entry.premium is none }
  }

  any entry in @months { entry.month == month and entry.premium == premium }
}
