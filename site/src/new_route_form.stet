// The form that prices a new route.
import editing { Draft }
import ../../share/money { Quote }
import ../../share/terms { Route }
import ../../src/catalog { Catalog }
import ../../src/freight
import ./dialogs { FormDialog }
import ./forms { PlaceOptions, QuoteFields }

pub view NewRoute(desk: Catalog, on.close) {
  var cost = Draft<Quote>.blank().preset((edit new) => new.currency.set(:brl))

  // The draft goes to the first parameter, and the route is read from the named fields.
  fn add(typed: Quote, route: Route) { await Server.freight.add(route, typed) }

  <FormDialog
    title="New route"
    on.close={on.close()}
    edits={edit @cost}
    key="new route"
    on.submit={
      await add(form)
      on.close()
    }
  >
    <div class="fields">
      <div>
        <label>
          "Origin"
          <select name="origin" required>
            <option value=""></option><PlaceOptions desk={desk}/>
          </select>
        </label>
      </div>
      <div>
        <label>
          "Destination"
          <select name="destination" required>
            <option value=""></option><PlaceOptions desk={desk}/>
          </select>
        </label>
      </div>
    </div>
    <QuoteFields label="Freight cost" quote={edit @cost} desk={desk} asks_for_unit={true}/>
  </FormDialog>
}
