// The forms that price a new route and change an old one's usual cost.
import editing { Draft }
import ../../share/money { Quote }
import ../../src/catalog { Catalog }
import ../../src/freight { PricedRoute, Whole }
import ./dialogs { FormDialog }
import ./forms { CurrencyOptions, Field, PlaceOptions, UnitOptions }

pub view NewRoute(desk: Catalog, on.close) {
  <FormDialog
    title="New route"
    on.close={on.close()}
    on.submit={
      await Server.freight.add(form)
      on.close()
    }
  >
    <div class="fields">
      <div>
        <label>
          "Origin"
          <select name="origin" required>
            <option value=""></option><PlaceOptions desk={desk}/>
          </select>
        </label>
      </div>
      <div>
        <label>
          "Destination"
          <select name="destination" required>
            <option value=""></option><PlaceOptions desk={desk}/>
          </select>
        </label>
      </div>
    </div>
    <div class="fields">
      <Field label="Freight cost" name="amount" inputmode="decimal" required/>
      <label>"Currency" <select name="currency" value="brl"><CurrencyOptions/></select></label>
      <div>
        <label>
          "Per"
          <select name="unit" required>
            <option value=""></option><UnitOptions desk={desk}/>
          </select>
        </label>
      </div>
    </div>
  </FormDialog>
}

pub view FreightEditor(priced: PricedRoute, desk: Catalog, on.close) {
  var draft = Draft<Whole<Quote>>.of([priced.cost])

  <FormDialog
    title={priced.route.label()}
    on.close={on.close()}
    edits={edit @draft}
    key={priced.route}
    on.submit={
      await Server.freight.set_cost(priced.route, form)
      on.close()
    }
  >
    <div role="group" aria-label="Usual cost" form-part={edit @draft}>
      <div class="fields">
        <Field
          label="Freight cost"
          value={edit @draft[0].amount}
          inputmode="decimal"
          required
          autofocus
        />
        <label>
          "Currency" <select value={edit @draft[0].currency}><CurrencyOptions/></select>
        </label>
        <label>
          "Per" <select value={edit @draft[0].unit}><UnitOptions desk={desk}/></select>
        </label>
      </div>
      <TheirCost name="the usual cost" saved={priced.cost} typed={@draft[0].value()}/>
    </div>
    <p class="muted">"This is the usual cost, for any month that has none of its own."</p>
  </FormDialog>
}

// Shows another head's change to a cost, for as long as its fields say something else.
pub view TheirCost(name: Str, saved: Quote?, typed: Quote?) {
  var original = saved
  var has_changed = false

  task notice_change {
    restart on saved

    if saved != @original { @has_changed = true }
  }

  if @has_changed and saved != typed {
    <p class="their-cost" role="status">
      match saved {
        some(cost) => {
          "Someone else has saved {name} as " <b>{cost.label()}</b> "."
        }
        none => "Someone else has cleared {name}."
      }
    </p>
  }
}
