// The price board.
import ../../src/account
import ../../src/catalog
import ../../src/reading
import ./layout { Shell }
import ./terms_picker { TermsPicker, Welcome }

view BoardScreen() at "/" in Shell {
  live me = await Server.account.me()
  live desk = await Server.catalog.list()
  live my_terms = await Server.reading.my_terms()

  <title>"Board · Soybean Desk"</title>
  match @my_terms {
    some(chosen) => <TermsPicker saved={chosen} desk={@desk}/>
    none => <Welcome desk={@desk} is_head={@me.is_head}/>
  }
}
