// A route's cost for each month, as a list and as the form that sets them all.
import editing { Draft }
import extra/data_table
import widgets/dialog
import widgets/relative_time { RelativeTime }
import ../../share/terms { Route }
import ../../share/ticket { month_label }
import ../../src/catalog { Catalog }
import ../../src/freight { CostForm, MonthCost, PricedRoute }
import ./forms { CurrencyOptions, FormButtons, UnitOptions }
import ./month_figures { MonthListDialog, MonthSummary }

fn title_for(route: Route) -> Text { "{route.label()} by month" }

pub view CostSummary(priced: PricedRoute, on.open) {
  <MonthSummary
    title={title_for(priced.route)}
    figures={priced.months.map(own => (own.month, own.cost.label()))}
    on.open={on.open()}
  />
}

pub view CostList(route: Route, listed: [PricedRoute], on.close) {
  <MonthListDialog title={title_for(route)} on.close={on.close()}>
    if listed.first_where(priced => priced.route == route) is some(priced) {
      <p class="muted">"Any other month has the usual cost, {priced.cost.label()}."</p>
      <CostTable listed={priced.months}/>
    } else {
      <p class="empty">"That route has been removed."</p>
    }
  </MonthListDialog>
}

view CostTable(listed: List<MonthCost>) {
  live columns = [
    data_table.column("month", "Month", has_data: false),
    data_table.column("cost", "Cost", numeric: true, has_data: false),
    data_table.column("set_at", "Updated", has_data: false),
  ]
  live table = data_table.table(listed, own => "{own.month}", @columns)

  <data_table.Table
    table={@table}
    class="month-list"
    label="Costs by month"
    empty="No month has a cost of its own."
    cards={false}
  >
    view cell(own, field) {
      match field {
        "month" => "{month_label(own.month)}"
        "cost" => <b>{own.cost.label()}</b>
        else => <RelativeTime at={own.set_at} is_past={true}/>
      }
    }
  </data_table.Table>
}

pub view MonthCostEditor(priced: PricedRoute, desk: Catalog, on.close) {
  live found = Server.freight.form_for(priced.route)
  live title = title_for(priced.route)

  <dialog.Dialog class="months" aria-label={@title} on.close={on.close()}>
    <h2>{@title}</h2>
    if @found is some(some(saved)) {
      <CostFields priced={priced} saved={saved} desk={desk} on.close={on.close()}/>
    }
  </dialog.Dialog>
}

view CostFields(priced: PricedRoute, saved: CostForm, desk: Catalog, on.close) {
  var draft = Draft.of(saved)

  <form
    edits={edit @draft}
    key={priced.route}
    on.submit={
      await Server.freight.set_months(priced.route, form)
      on.close()
    }
  >
    <p class="muted">"A month that's blank has the usual cost, {priced.cost.label()}."</p>
    <div class="month-list month-fields">
      for at, entry in @draft.months {
        month = month_label(entry.month.value() else continue)
        <div class="cost-entry">
          <label>{month} <input value={edit @draft.months[at].amount} inputmode="decimal"/></label>
          <select aria-label="Currency for {month}" value={edit @draft.months[at].currency}>
            <CurrencyOptions/>
          </select>
          <select aria-label="Unit for {month}" value={edit @draft.months[at].unit}>
            <UnitOptions desk={desk}/>
          </select>
        </div>
      }
    </div>
    <FormButtons on.cancel={on.close()}/>
  </form>
}
