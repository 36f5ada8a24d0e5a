// The table of each currency's premiums.
import extra/data_table
import ../../share/money { Currency, plain, signed }
import ../../share/ticket { month_label }
import ../../src/premiums { ListedForwards }
import ./dialogs { MonthListDialog }
import ./month_summary { MonthSummary }
import ./premium_form { PremiumEditor }
import ./server_clock { TimeFromNow }

pub view Premiums(listed: List<ListedForwards>, may_edit: Bool) {
  var opened: Currency? = none
  live columns = [
    data_table.column("currency", "Currency", has_data: false),
    data_table.column("months", "Premiums", has_data: false),
    data_table.column("fallback", "Other months", has_data: false),
    data_table.actions_column("Changes", width: 120),
  ]
  live table = data_table.table(listed, forwards => forwards.currency.code, @columns)

  <section id="premiums">
    <header>
      <hgroup>
        <h2>"Premiums"</h2>
        <p>"A delivery month's exchange rate is spot plus its premium."</p>
      </hgroup>
    </header>
    <data_table.Table table={@table} label="Premiums">
      view cell(forwards, field) {
        match field {
          "currency" => "{forwards.currency.title}"
          "months" => <MonthSummary
            title="{forwards.currency.code} premiums"
            figures={forwards.months.map(it => (it.month, signed(it.premium)))}
            on.open={@opened = forwards.currency}
          />
          "fallback" => <span class="fallback">{forwards.fallback.title}</span>
          else => if may_edit { <SetButton forwards={forwards}/> }
        }
      }
    </data_table.Table>
    if listed.first_where(forwards => forwards.currency == @opened) is some(forwards) {
      <MonthListDialog title="{forwards.currency.code} premiums" on.close={@opened = none}>
        <MonthTable forwards={forwards}/>
      </MonthListDialog>
    }
  </section>
}

view MonthTable(forwards: ListedForwards) {
  live columns = [
    data_table.column("month", "Month", has_data: false),
    data_table.column("premium", "Premium", numeric: true, has_data: false),
    data_table.column("rate", "Rate", numeric: true, has_data: false),
    data_table.column("set_at", "Updated", has_data: false),
  ]
  live table = data_table.table(forwards.months, listed => "{listed.month}", @columns)

  <p class="muted">
    match forwards.spot {
      some(spot) => "Spot is {plain(spot)} {forwards.currency.code} per USD."
      none => "No month has a rate until there's a spot."
    }
  </p>
  <data_table.Table
    table={@table}
    class="month-list"
    label="Premiums by month"
    empty="No month has a premium."
    cards={false}
  >
    view cell(listed, field) {
      match field {
        "month" => "{month_label(listed.month)}"
        "premium" => "{signed(listed.premium)}"
        "rate" => if listed.rate is some(rate) { <b>{plain(rate)}</b> } else { "No rate" }
        else => <TimeFromNow at={listed.set_at} is_past={true}/>
      }
    }
  </data_table.Table>
}

view SetButton(forwards: ListedForwards) {
  var is_editing = false

  <button
    class="small"
    aria-label="Set months for {forwards.currency.code}"
    on.click={@is_editing = true}
  >
    "Set months"
  </button>
  if @is_editing {
    <PremiumEditor forwards={forwards} on.close={@is_editing = false}/>
  }
}
