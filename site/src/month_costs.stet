// A route's cost for each month, as a list and as the form that sets them all.
import editing { Draft }
import extra/data_table
import ../../share/money { Basis }
import ../../share/terms { Route }
import ../../share/ticket { month_label }
import ../../src/catalog { Catalog }
import ../../src/freight { CostEntry, CostForm, MonthCost, PricedRoute }
import ./dialogs { DialogForm, MonthListDialog, MonthsFormDialog }
import ./forms { CurrencyOptions, UnitOptions }
import ./freight_forms { TheirCost }
import ./month_figures { MonthSummary }
import ./server_clock { TimeFromNow }

fn title_for(route: Route) -> Text { "{route.label()} by month" }

pub view CostSummary(priced: PricedRoute, on.open) {
  <MonthSummary
    title={title_for(priced.route)}
    figures={priced.months.map(own => (own.month, own.cost.label()))}
    on.open={on.open()}
  />
}

pub view CostList(route: Route, listed: [PricedRoute], on.close) {
  <MonthListDialog title={title_for(route)} on.close={on.close()}>
    if listed.first_where(priced => priced.route == route) is some(priced) {
      <p class="muted">"Any other month has the usual cost, {priced.cost.label()}."</p>
      <CostTable listed={priced.months}/>
    } else {
      <p class="empty">"That route has been removed."</p>
    }
  </MonthListDialog>
}

view CostTable(listed: List<MonthCost>) {
  live columns = [
    data_table.column("month", "Month", has_data: false),
    data_table.column("cost", "Cost", numeric: true, has_data: false),
    data_table.column("set_at", "Updated", has_data: false),
  ]
  live table = data_table.table(listed, own => "{own.month}", @columns)

  <data_table.Table
    table={@table}
    class="month-list"
    label="Costs by month"
    empty="No month has a cost of its own."
    cards={false}
  >
    view cell(own, field) {
      match field {
        "month" => "{month_label(own.month)}"
        "cost" => <b class="cost">{own.cost.label()}</b>
        else => <TimeFromNow at={own.set_at} is_past={true}/>
      }
    }
  </data_table.Table>
}

pub view MonthCostEditor(priced: PricedRoute, desk: Catalog, on.close) {
  live found = Server.freight.form_for(priced.route)

  <MonthsFormDialog title={title_for(priced.route)} saved={@found else none} on.close={on.close()}>
    view editor(saved) {
      <CostFields priced={priced} saved={saved} desk={desk} on.close={on.close()}/>
    }
  </MonthsFormDialog>
}

view CostFields(priced: PricedRoute, saved: CostForm, desk: Catalog, on.close) {
  var draft = Draft.of(saved)

  <DialogForm
    on.cancel={on.close()}
    edits={edit @draft}
    key={priced.route}
    on.submit={
      await Server.freight.set_months(priced.route, form)
      on.close()
    }
  >
    <p class="muted">"A month that's blank has the usual cost, {priced.cost.label()}."</p>
    <div class="month-list month-fields">
      for at, entry in @draft.months {
        month = entry.month.value() else continue
        <MonthFields
          entry={edit @draft.months[at]}
          month={month_label(month)}
          usual={priced.cost.basis()}
          desk={desk}
        />
      }
    </div>

    // These go under the list, since the month itself may be scrolled out of sight.
    for current in saved.months {
      entry = @draft.months.first_where(it => it.month.value() == current.month) else continue
      <TheirCost
        name={month_label(current.month)}
        saved={current.cost[0]?.quote()}
        typed={entry.cost[0].value()?.quote()}
      />
    }
  </DialogForm>
}

view MonthFields(edit entry: Draft<CostEntry>, month: Str, usual: Basis, desk: Catalog) {
  // A blank month follows the usual cost's currency and unit until it's touched.
  live basis = match @entry.cost[0].currency.value() {
    some(currency) => Basis { currency, unit: @entry.cost[0].unit.text() }
    none => usual
  }

  fn choose(take chosen: Basis) {
    @entry.cost[0].currency.set(chosen.currency)
    @entry.cost[0].unit.set(chosen.unit)
  }

  <div class="cost-entry">
    <div
      class="cost-fields"
      role="group"
      aria-label="Cost for {month}"
      form-part={edit @entry.cost}
    >
      <label>
        {month} <input
          value={edit @entry.cost[0].amount}
          inputmode="decimal"
          on.input={choose(@basis)}
        />
      </label>
      <select
        aria-label="Currency for {month}"
        value={@basis.currency}
        on.change={choose(Basis { ..@basis, currency: value })}
      >
        <CurrencyOptions/>
      </select>
      <select
        aria-label="Unit for {month}"
        value={@basis.unit}
        on.change={choose(Basis { ..@basis, unit: value })}
      >
        <UnitOptions desk={desk}/>
      </select>
    </div>
  </div>
}
