// A ticket's month, place and volume.
import editing { Draft }
import time { YearMonth }
import ../../share/ticket { Ticket, max_months_ahead, month_label }
import ../../src/catalog { Catalog }
import ./forms { Field, PlaceOptions }

pub view DeliveryFields(edit draft: Draft<Ticket>, desk: Catalog, first_month: YearMonth) {
  <div class="fields">
    <div>
      <label>
        "Month"
        <select value={edit @draft.month} required>
          <option value=""></option>
          for ahead in 0..=max_months_ahead {
            month = first_month.plus_months(ahead) else continue
            <option value="{month}">{month_label(month)}</option>
          }
        </select>
      </label>
    </div>
    <div>
      <label>"Place" <select value={edit @draft.place}><PlaceOptions desk={desk}/></select></label>
    </div>
    <Field label="Metric tons" value={edit @draft.tons} inputmode="numeric" placeholder="Optional"/>
  </div>
}
