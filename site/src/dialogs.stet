// The frame of the dialogs on Rates.
import widgets/dialog
import ./forms { FormButtons }

// A dialog that holds one form, with Cancel and Save. It takes that form's attributes.
pub view FormDialog(title: Str, children: view(), on.close, ...DialogForm) {
  <TitledDialog title={title} on.close={on.close()}>
    <DialogForm on.cancel={on.close()} ...>children()</DialogForm>
  </TitledDialog>
}

// A dialog for a form that has every month. It opens at once, and draws `editor` when the saved
// months have come, since a draft has to start from them.
pub view MonthsFormDialog<T: Copy + Owned>(title: Str, saved: T?, editor: view(T), on.close) {
  <TitledDialog class="months" title={title} on.close={on.close()}>
    if saved is some(months) { editor(months) }
  </TitledDialog>
}

// Draw this outside any table. A table inside another's cell would turn into cards on a phone.
pub view MonthListDialog(title: Str, children: view(), on.close) {
  <TitledDialog class="months" title={title} on.close={on.close()}>
    children()
    <footer><button on.click={on.close()}>"Close"</button></footer>
  </TitledDialog>
}

pub view DialogForm(children: view(), on.cancel, ...form) {
  <form ...>
    children()
    <FormButtons on.cancel={on.cancel()}/>
  </form>
}

view TitledDialog(title: Str, children: view(), on.close, ...dialog) {
  <dialog.Dialog aria-label={title} on.close={on.close()} ...>
    <h2>{title}</h2>
    children()
  </dialog.Dialog>
}
