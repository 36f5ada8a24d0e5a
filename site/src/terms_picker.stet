// Choosing the terms to read the board in.
import ../../share/terms { Terms }
import ../../src/catalog { Catalog }
import ../../src/reading
import ./forms { CurrencyOptions, PlaceOptions, UnitOptions }

// Each choice is saved as it's made.
pub view TermsPicker(saved: Terms, desk: Catalog) {
  // A second choice has to build on the first, even if that's still on its way to the server.
  live latest = Server.reading.choose.pending.last()?.args.terms else saved

  <div class="terms-picker" role="group" aria-label="Your terms">
    <span class="wide-only">"Prices in"</span>
    <select
      aria-label="Your currency"
      value={@latest.currency}
      on.change={Server.reading.choose(Terms { ..@latest, currency: value })}
    >
      <CurrencyOptions/>
    </select>
    <span class="term">
      "per"
      <select
        aria-label="Your unit"
        value={@latest.unit}
        on.change={Server.reading.choose(Terms { ..@latest, unit: value })}
      >
        <UnitOptions desk={desk}/>
      </select>
    </span>
    <span class="term">
      "at"
      <select
        aria-label="Your delivery point"
        value={@latest.place}
        on.change={Server.reading.choose(Terms { ..@latest, place: value })}
      >
        <PlaceOptions desk={desk}/>
      </select>
    </span>
  </div>
}

// Takes the board's place until its reader has terms.
pub view Welcome(desk: Catalog, is_head: Bool) {
  <div class="card stack welcome">
    if not desk.units.is_empty() and not desk.places.is_empty() {
      <FirstTerms desk={desk}/>
    } else if is_head {
      <h1>"Set up the desk"</h1>
      <p>
        "Add the units and delivery points that you trade in, and then the exchange rates and freight between them. After that, invite your traders."
      </p>
      <a class="button primary" href="/rates">"Start with the rates"</a>
    } else {
      <h1>"The desk isn't open yet"</h1>
      <p>"The board will appear here once the desk head has added a unit and a delivery point."</p>
    }
  </div>
}

view FirstTerms(desk: Catalog) {
  <h1>"How do you think of a price?"</h1>
  <p class="muted">
    "Every bid and offer will be restated in these terms. You can change them at any time."
  </p>
  <form on.submit={await Server.reading.choose(form)}>
    <div class="fields">
      <label>"Currency" <select name="currency"><CurrencyOptions/></select></label>
      <label>"Unit" <select name="unit"><UnitOptions desk={desk}/></select></label>
      <label>"Delivery point" <select name="place"><PlaceOptions desk={desk}/></select></label>
    </div>
    <button class="primary">"Open the board"</button>
  </form>
}
