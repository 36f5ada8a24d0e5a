// The table of routes and their freight costs, and the list of one route's months.
import calls
import icons { Icon }
import extra/data_table
import ../../share/terms { Route }
import ../../share/ticket { month_label }
import ../../src/catalog { Catalog }
import ../../src/freight { MonthCost, PricedRoute }
import ./cost_forms { MonthCostEditor, UsualCostEditor, months_title }
import ./dialogs { MonthListDialog }
import ./forms { RemoveButton }
import ./month_summary { MonthSummary }
import ./new_route_form { NewRoute }
import ./server_clock { TimeFromNow }

pub view FreightCosts(listed: List<PricedRoute>, desk: Catalog, may_edit: Bool) {
  var is_adding = false
  var opened: Route? = none
  live columns = [
    data_table.column("route.origin", "From", cell_class: "place"),
    data_table.column("route.destination", "To", cell_class: "place"),
    data_table.column("cost", "Usual cost", numeric: true, has_data: false),
    data_table.column("set_at", "Updated"),
    data_table.column("by_month", "By month", has_data: false),
    data_table.actions_column("Changes", width: 210),
  ]
  live table = data_table.table(listed, priced => priced.route.label(), @columns)

  <section id="freight">
    <header>
      <hgroup>
        <h2>"Freight"</h2>
        <p>"A route runs the way that beans are hauled, as from a warehouse to a port."</p>
      </hgroup>
      if may_edit and desk.places.size >= 2 and not desk.units.is_empty() {
        <button class="small" on.click={@is_adding = true}>
          <Icon name={icons.plus}/>"Add a route"
        </button>
      }
    </header>
    <data_table.Table
      table={@table}
      label="Freight"
      empty="There are no routes yet. Each takes two delivery points and a unit."
    >
      view cell(priced, field) {
        match field {
          "cost" => <strong class="cost">{priced.cost.label()}</strong>
          "set_at" => <TimeFromNow at={priced.set_at} is_past={true}/>
          "by_month" => <MonthSummary
            title={months_title(priced.route)}
            figures={priced.months.map(own => (own.month, own.cost.label()))}
            on.open={@opened = priced.route}
          />
          "actions" => if may_edit { <RouteButtons priced={priced} desk={desk}/> }
          else => "{@table.cell_text(priced, field)}"
        }
      }
    </data_table.Table>
    if @table.page_count > 1 { <data_table.Footer table={@table}/> }
    if @is_adding { <NewRoute desk={desk} on.close={@is_adding = false}/> }
    if @opened is some(route) {
      <CostList route={route} listed={listed} on.close={@opened = none}/>
    }
  </section>
}

view CostList(route: Route, listed: [PricedRoute], on.close) {
  <MonthListDialog title={months_title(route)} on.close={on.close()}>
    if listed.first_where(priced => priced.route == route) is some(priced) {
      <p class="muted">"Any other month has the usual cost, {priced.cost.label()}."</p>
      <CostTable listed={priced.months}/>
    } else {
      <p class="empty">"That route has been removed."</p>
    }
  </MonthListDialog>
}

view CostTable(listed: List<MonthCost>) {
  live columns = [
    data_table.column("month", "Month", has_data: false),
    data_table.column("cost", "Cost", numeric: true, has_data: false),
    data_table.column("set_at", "Updated", has_data: false),
  ]
  live table = data_table.table(listed, own => "{own.month}", @columns)

  <data_table.Table
    table={@table}
    class="month-list"
    label="Costs by month"
    empty="No month has a cost of its own."
    cards={false}
  >
    view cell(own, field) {
      match field {
        "month" => "{month_label(own.month)}"
        "cost" => <b class="cost">{own.cost.label()}</b>
        else => <TimeFromNow at={own.set_at} is_past={true}/>
      }
    }
  </data_table.Table>
}

view RouteButtons(priced: PricedRoute, desk: Catalog) {
  live decision = calls.deciding_on(priced)
  var is_editing = false
  var is_editing_months = false

  <div class="row">
    <button class="small" aria-label="Set {priced.route.label()}" on.click={@is_editing = true}>
      "Set"
    </button>
    <button
      class="small"
      aria-label="Set months for {priced.route.label()}"
      on.click={@is_editing_months = true}
    >
      "Set months"
    </button>
    <RemoveButton
      name={priced.route.label()}
      detail={removal_warning(priced.months.size)}
      on.confirm={await Server.freight.remove(@decision.seen)}
    />
  </div>
  if @is_editing {
    <UsualCostEditor priced={priced} desk={desk} on.close={@is_editing = false}/>
  }
  if @is_editing_months {
    <MonthCostEditor priced={priced} desk={desk} on.close={@is_editing_months = false}/>
  }
}

fn removal_warning(month_count: Size) -> Text {
  match month_count {
    0 => ""
    1 => "This also removes its cost for 1 month."
    else => "This also removes its costs for {month_count} months."
  }
}
