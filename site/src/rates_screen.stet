// The figures that conversions rest on. Only a desk head gets the buttons that change them.
import ../../src/account
import ../../src/catalog
import ../../src/freight
import ../../src/gaps
import ../../src/premiums
import ../../src/rates
import ./exchange_rates { ExchangeRates }
import ./freight_table { FreightCosts }
import ./layout { Shell }
import ./places { Places }
import ./premium_table { Premiums }
import ./units { Units }

view RatesScreen() at "/rates" in Shell {
  live me = await Server.account.me()
  live desk = await Server.catalog.list()
  live listed_rates = await Server.rates.exchange_rates()
  live forwards = await Server.premiums.list()
  live routes = await Server.freight.list()

  <title>"Rates · Soybean Desk"</title>
  <hgroup>
    <h1>"Rates"</h1>
    <p>"The desk head keeps these. A change restates every post at once."</p>
  </hgroup>
  if @me.is_head { <Gaps/> }
  <div class="columns">
    <ExchangeRates listed={@listed_rates} may_edit={@me.is_head}/>
    <Units listed={@desk.units} may_edit={@me.is_head}/>
    <Places listed={@desk.places} may_edit={@me.is_head}/>
  </div>
  <Premiums listed={@forwards} may_edit={@me.is_head}/>
  <FreightCosts listed={@routes} desk={@desk} may_edit={@me.is_head}/>
}

view Gaps() {
  live unconverted = Server.gaps.list()
  live uncompared = Server.gaps.uncompared()

  if @unconverted is some(listed) and not listed.is_empty() {
    <GapList heading="Some live posts are unconverted for someone on the desk">
      for gap in listed {
        <li>"{gap.label}, for {gap.post_count.with_noun("post", "posts")}"</li>
      }
    </GapList>
  }
  if @uncompared is some(listed) and not listed.is_empty() {
    <GapList heading="Some bids and offers can't be compared" class="uncompared">
      for gap in listed {
        <li>"{gap.label}, for {gap.pair_count.with_noun("pair", "pairs")}"</li>
      }
    </GapList>
  }
}

view GapList(heading: Str, children: view(), ...div) {
  <div class="alert warning gaps" ...>
    <div>
      <strong>{heading}</strong>
      <ul>children()</ul>
    </div>
  </div>
}
