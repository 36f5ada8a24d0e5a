// The form that sets all of a currency's premiums.
import editing { Draft }
import ../../share/money { Fallback, Millionths, PerDollar, plain, with_premium }
import ../../share/ticket { month_label }
import ../../src/premiums { ListedForwards, PremiumForm }
import ./dialogs { DialogForm, MonthsFormDialog }

pub view PremiumEditor(forwards: ListedForwards, on.close) {
  live found = Server.premiums.form_for(forwards.currency)

  <MonthsFormDialog title="{forwards.currency.code} premiums" saved={@found} on.close={on.close()}>
    view editor(saved) {
      <PremiumFields forwards={forwards} saved={saved} on.close={on.close()}/>
    }
  </MonthsFormDialog>
}

view PremiumFields(forwards: ListedForwards, saved: PremiumForm, on.close) {
  var draft = Draft.of(saved)

  <DialogForm
    on.cancel={on.close()}
    edits={edit @draft}
    key={forwards.currency}
    on.submit={
      await Server.premiums.set(forwards.currency, form)
      on.close()
    }
  >
    <label>
      "Months with no premium"
      <select value={edit @draft.fallback}>
        for fallback in Fallback.all { <option value={fallback}>{fallback.title}</option> }
      </select>
    </label>
    <p class="muted">"A premium is added to spot, and may be 0 or negative. A blank clears it."</p>
    <div class="month-list month-fields">
      for at, entry in @draft.months {
        month = entry.month.value() else continue
        <div class="premium-entry">
          // A phone's decimal keypad has no minus sign, so this doesn't ask for that.
          <label>{month_label(month)} <input value={edit @draft.months[at].premium}/></label>
          <RateOutcome
            spot={forwards.spot}
            premium={entry.premium}
            fallback={@draft.fallback.value()}
          />
        </div>
      }
    </div>
  </DialogForm>
}

// The rate that a month would have if the form were saved.
view RateOutcome(spot: PerDollar?, premium: Draft<Millionths?>, fallback: Fallback?) {
  <small class="outcome">
    match (spot, premium.value()) {
      (some(base), some(added)) => match with_premium(base, added) {
        some(rate) => <b>{plain(rate)}</b>
        none => <span class="danger">"Out of range"</span>
      }
      _ if not premium.text().is_blank() and premium.value() is none => ""
      (some(base), none) if fallback == :use_spot => "{plain(base)} (spot)"
      else => "No rate"
    }
  </small>
}
