// The forms that price a new route and change an old one's usual cost.
import editing { Draft }
import ../../share/money { Quote }
import ../../share/terms { Route }
import ../../src/catalog { Catalog }
import ../../src/freight { PricedRoute, Whole }
import ./dialogs { FormDialog }
import ./forms { PlaceOptions, QuoteFields }

pub view NewRoute(desk: Catalog, on.close) {
  var cost = Draft<Quote>.blank().preset((edit new) => new.currency.set(:brl))

  // The draft goes to the first parameter, and the route is read from the named fields.
  fn add(typed: Quote, route: Route) { await Server.freight.add(route, typed) }

  <FormDialog
    title="New route"
    on.close={on.close()}
    edits={edit @cost}
    key="new route"
    on.submit={
      await add(form)
      on.close()
    }
  >
    <div class="fields">
      <div>
        <label>
          "Origin"
          <select name="origin" required>
            <option value=""></option><PlaceOptions desk={desk}/>
          </select>
        </label>
      </div>
      <div>
        <label>
          "Destination"
          <select name="destination" required>
            <option value=""></option><PlaceOptions desk={desk}/>
          </select>
        </label>
      </div>
    </div>
    <QuoteFields label="Freight cost" quote={edit @cost} desk={desk} asks_for_unit={true}/>
  </FormDialog>
}

pub view FreightEditor(priced: PricedRoute, desk: Catalog, on.close) {
  var draft = Draft<Whole<Quote>>.of([priced.cost])

  <FormDialog
    title={priced.route.label()}
    on.close={on.close()}
    edits={edit @draft}
    key={priced.route}
    on.submit={
      await Server.freight.set_cost(priced.route, form)
      on.close()
    }
  >
    <div role="group" aria-label="Usual cost" form-part={edit @draft}>
      // allow(old-index): the list has one item, which can't move.
      <QuoteFields label="Freight cost" quote={edit @draft[0]} desk={desk} autofocus/>
      <TheirCost name="the usual cost" saved={priced.cost} typed={@draft[0].value()}/>
    </div>
    <p class="muted">"This is the usual cost, for any month that has none of its own."</p>
  </FormDialog>
}

// Shows another head's change to a cost, for as long as its fields say something else.
pub view TheirCost(name: Str, saved: Quote?, typed: Quote?) {
  var original = saved
  var has_changed = false

  task notice_change {
    restart on saved

    if saved != @original { @has_changed = true }
  }

  if @has_changed and saved != typed {
    <p class="their-cost" role="status">
      match saved {
        some(cost) => {
          "Someone else has saved {name} as " <b>{cost.label()}</b> "."
        }
        none => "Someone else has cleared {name}."
      }
    </p>
  }
}
