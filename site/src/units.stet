// The list of units, and the forms that add and resize one.
import editing { Draft }
import icons { Icon }
import ../../share/money
import ../../src/catalog { Unit }
import ./dialogs { FormDialog }
import ./forms { Field, RemoveButton }

pub view Units(listed: [Unit], may_edit: Bool) {
  var is_adding = false

  <section id="units">
    <header>
      <h2>"Units"</h2>
      if may_edit {
        <button class="small" on.click={@is_adding = true}>
          <Icon name={icons.plus}/>"Add a unit"
        </button>
      }
    </header>
    if listed.is_empty() {
      <div class="empty">
        <p>"There are no units yet."</p>
        if may_edit {
          <button on.click={await Server.catalog.add_usual_units()}>
            "Add sack, ton and bushel"
          </button>
        }
      </div>
    }
    <ul class="list">
      for unit in listed { <UnitRow unit={unit} may_edit={may_edit}/> }
    </ul>
    if @is_adding { <NewUnit on.close={@is_adding = false}/> }
  </section>
}

view UnitRow(unit: Unit, may_edit: Bool) {
  var is_editing = false

  <li>
    <div>{unit.name}</div>
    <strong class="number">"{money.plain(unit.kilograms)} kg"</strong>
    if may_edit {
      <button
        class="small"
        aria-label="Set the size of a {unit.name}"
        on.click={@is_editing = true}
      >
        "Set"
      </button>
      <RemoveButton name={unit.name} on.confirm={await Server.catalog.remove_unit(unit.name)}/>
    }
    if @is_editing { <UnitEditor unit={unit} on.close={@is_editing = false}/> }
  </li>
}

view NewUnit(on.close) {
  <FormDialog
    title="New unit"
    on.close={on.close()}
    on.submit={
      await Server.catalog.add_unit(form)
      on.close()
    }
  >
    <Field label="Name" name="name" required autofocus/>
    <Field label="Kilograms" name="kilograms" inputmode="decimal" required/>
  </FormDialog>
}

view UnitEditor(unit: Unit, on.close) {
  var draft = Draft.of(unit.kilograms)

  <FormDialog
    title="Size of a {unit.name}"
    on.close={on.close()}
    edits={edit @draft}
    key={unit.name}
    on.submit={
      await Server.catalog.resize_unit(unit.name, form)
      on.close()
    }
  >
    <Field label="Kilograms" value={edit @draft} inputmode="decimal" required autofocus/>
    <p class="muted">"This restates every post and freight cost that's per {unit.name}."</p>
  </FormDialog>
}
