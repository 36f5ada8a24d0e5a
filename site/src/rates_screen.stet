// The figures that conversions rest on. Only a desk head gets the buttons that change them.
import ../../src/account
import ../../src/rates
import ./exchange_rates { ExchangeRates }
import ./layout { Shell }

view RatesScreen() at "/" in Shell {
  live me = await Server.account.me()
  live listed_rates = await Server.rates.exchange_rates()

  <title>"Rates · Soybean Desk"</title>
  <hgroup>
    <h1>"Rates"</h1>
    <p>"The desk head keeps these. A change restates every post at once."</p>
  </hgroup>
  <ExchangeRates listed={@listed_rates} may_edit={@me.is_head}/>
}
