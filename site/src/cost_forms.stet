// The forms that change a route's usual cost, and its cost for each month.
//
// Their drafts hold each cost as a list of one, so that it's never mixed with another head's (see
// share/typed_cost.stet). That list is the form's part, and its item is what the fields edit.
import editing { Draft }
import ../../share/typed_cost { TypedCost, Whole, unwrapped }
import ../../share/money { Basis, Quote }
import ../../share/terms { Route }
import ../../share/ticket { month_label }
import ../../src/catalog { Catalog }
import ../../src/freight { CostForm, PricedRoute }
import ./dialogs { DialogForm, FormDialog, MonthsFormDialog }
import ./forms { CurrencyOptions, QuoteFields, UnitOptions }

pub view UsualCostEditor(priced: PricedRoute, desk: Catalog, on.close) {
  var draft = Draft<Whole<Quote>>.of([priced.cost])

  <FormDialog
    title={priced.route.label()}
    on.close={on.close()}
    edits={edit @draft}
    key={priced.route}
    on.submit={
      await Server.freight.set_cost(priced.route, form)
      on.close()
    }
  >
    <div role="group" aria-label="Usual cost" form-part={edit @draft}>
      // allow(old-index): the list has one item, which can't move.
      <QuoteFields label="Freight cost" quote={edit @draft[0]} desk={desk} autofocus/>
      <TheirCost
        name="the usual cost"
        saved={priced.cost}
        typed={@draft.value().map(it => unwrapped(it))}
      />
    </div>
    <p class="muted">"This is the usual cost, for any month that has none of its own."</p>
  </FormDialog>
}

// ## Each month's cost

pub fn months_title(route: Route) -> Text { "{route.label()} by month" }

pub view MonthCostEditor(priced: PricedRoute, desk: Catalog, on.close) {
  live found = Server.freight.form_for(priced.route)

  <MonthsFormDialog
    title={months_title(priced.route)}
    saved={@found else none}
    on.close={on.close()}
  >
    view editor(saved) {
      <CostFields priced={priced} saved={saved} desk={desk} on.close={on.close()}/>
    }
  </MonthsFormDialog>
}

view CostFields(priced: PricedRoute, saved: CostForm, desk: Catalog, on.close) {
  var draft = Draft.of(saved)

  <DialogForm
    on.cancel={on.close()}
    edits={edit @draft}
    key={priced.route}
    on.submit={
      await Server.freight.set_months(priced.route, form)
      on.close()
    }
  >
    <p class="muted">"A month that's blank has the usual cost, {priced.cost.label()}."</p>
    <div class="month-list month-fields">
      for at, entry in @draft.months {
        month = month_label(entry.month.value() else continue)
        <div class="cost-entry">
          // allow(old-index): the list has one item, which can't move.
          <MonthFields
            month={month}
            cost={edit @draft.months[at].cost[0]}
            usual={priced.cost.basis()}
            desk={desk}
            form-part={edit @draft.months[at].cost}
          />
        </div>
      }
    </div>

    // These go under the list, since the month itself may be scrolled out of sight.
    for current in saved.months {
      entry = @draft.months.first_where(it => it.month.value() == current.month) else continue
      <TheirCost
        name={month_label(current.month)}
        saved={current.quote()}
        typed={entry.value()?.quote()}
      />
    }
  </DialogForm>
}

// This isn't QuoteFields, since its amount may be blank, and a blank month's currency and unit
// follow the usual cost's until it's touched.
view MonthFields(month: Str, edit cost: Draft<TypedCost?>, usual: Basis, desk: Catalog, ...div) {
  live basis = match @cost.currency.value() {
    some(currency) => Basis { currency, unit: @cost.unit.text() }
    none => usual
  }

  fn choose(take chosen: Basis) {
    @cost.currency.set(chosen.currency)
    @cost.unit.set(chosen.unit)
  }

  <div class="cost-fields" role="group" aria-label="Cost for {month}" ...>
    <label>
      {month} <input value={edit @cost.amount} inputmode="decimal" on.input={choose(@basis)}/>
    </label>
    <select
      aria-label="Currency for {month}"
      value={@basis.currency}
      on.change={choose(Basis { ..@basis, currency: value })}
    >
      <CurrencyOptions/>
    </select>
    <select
      aria-label="Unit for {month}"
      value={@basis.unit}
      on.change={choose(Basis { ..@basis, unit: value })}
    >
      <UnitOptions desk={desk}/>
    </select>
  </div>
}

// Shows another head's change to a cost, for as long as its fields say something else.
view TheirCost(name: Str, saved: Quote?, typed: Quote?) {
  var original = saved
  var has_changed = false

  task notice_change {
    restart on saved

    if saved != @original { @has_changed = true }
  }

  if @has_changed and saved != typed {
    <p class="their-cost" role="status">
      match saved {
        some(cost) => {
          "Someone else has saved {name} as " <b>{cost.label()}</b> "."
        }
        none => "Someone else has cleared {name}."
      }
    </p>
  }
}
