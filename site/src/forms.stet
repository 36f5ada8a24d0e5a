// The pieces that several forms are made of.
import editing { Draft }
import icons { Icon }
import widgets/dialog
import ../../share/money { Currency, Quote }
import ../../src/catalog { Catalog }

// An input and its label. If what's typed is refused, Stet puts the reason after the label, inside
// the div.
pub view Field(label: Str, ...input) {<div><label>{label} <input .../></label></div>}

// The amount, currency and unit of a price or a freight cost. `label` and any other attributes are
// the amount's. `asks_for_unit` is for a form that starts with none chosen.
pub view QuoteFields(
  label: Str,
  edit quote: Draft<Quote>,
  desk: Catalog,
  asks_for_unit: Bool = false,
  ...Field,
) {
  <div class="fields">
    <Field label={label} value={edit @quote.amount} inputmode="decimal" required .../>
    <label>"Currency" <select value={edit @quote.currency}><CurrencyOptions/></select></label>
    <div>
      <label>
        "Per"
        <select value={edit @quote.unit} required={asks_for_unit}>
          if asks_for_unit { <option value=""></option> }
          <UnitOptions desk={desk}/>
        </select>
      </label>
    </div>
  </div>
}

pub view FormButtons(accept: Str = "Save", on.cancel) {
  <footer>
    <button type="button" on.click={on.cancel()}>"Cancel"</button>
    <button class="primary">{accept}</button>
  </footer>
}

pub view RemoveButton(name: Str, detail: Str = "", on.confirm) {
  <button
    class="small ghost icon"
    aria-label="Remove {name}"
    on.click={
      if await dialog.confirm(
        "Remove {name}?",
        detail: detail,
        accept: "Remove",
        is_destructive: true,
      ) {
        await on.confirm()
      }
    }
  >
    <Icon name={icons.trash_2}/>
  </button>
}

pub view CurrencyOptions() {
  for currency in Currency.all { <option value={currency}>{currency.code}</option> }
}

pub view UnitOptions(desk: Catalog) {
  for unit in desk.units { <option value={unit.name}>{unit.name}</option> }
}

pub view PlaceOptions(desk: Catalog) {
  for place in desk.places { <option value={place}>{place}</option> }
}
