// The list of delivery points, and the form that adds one.
import ../../src/catalog
import ./forms { RemoveButton }

pub view Places(listed: [Text], may_edit: Bool) {
  <section id="places">
    <header><h2>"Delivery points"</h2></header>
    if listed.is_empty() { <p class="empty">"There are no ports or warehouses yet."</p> }
    <ul class="list">
      for place in listed {
        <li>
          <div>{place}</div>
          if may_edit {
            <RemoveButton name={place} on.confirm={await Server.catalog.remove_place(place)}/>
          }
        </li>
      }
    </ul>
    if may_edit {
      <form
        class="row"
        on.submit={
          await Server.catalog.add_place(form)
          form.reset()
        }
      >
        <div>
          <input
            name="name"
            aria-label="New delivery point"
            placeholder="A port or a warehouse"
            required
          />
        </div>
        <button aria-label="Add the delivery point">"Add"</button>
      </form>
    }
  </section>
}
