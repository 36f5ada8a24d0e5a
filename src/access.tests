import calls { Edit }
import server/access_test { Customer }
import server/scenarios { anonymous }
import server/two_worlds
import ../share/money { Currency, Quote }
import ../share/terms { Route, Terms }
import ../share/ticket { Note, Ticket }
import ./details
import ./freight { CostForm }
import ./main { play }
import ./people
import ./posts
import ./reading
import ./testing/desks { open_desk }
import ./testing/samples { from_port, inland, inland_offer, may, port_bid, reais_a_ton, to_port }
import ./testing/saves { cost_edit, set_costs, set_fallback, set_premiums, set_rate }
import ./testing/users { invited, invited_with_id, signed_in, trader }

// This fails if a trader can see or change what's another's, or use what's only for a desk head. It
// finds each export by itself. What the whole desk is meant to share is listed here.
test "each route keeps users apart" with scenarios {
  set_time_limit(5m)
  access_test.run(play_on_open_desk, set_up_users, [
    :shared("/_calls/account/join"),
    :shared("/_calls/reset/*"),
    :shared("/_calls/board/current"),
    :shared("/_calls/catalog/list"),
    :shared("/_calls/clock/now"),
    :shared("/_calls/departures/post_ids"),
    :shared("/_calls/details/*"),
    :shared("/_calls/freight/form_for"),
    :shared("/_calls/freight/list"),
    :shared("/_calls/premiums/form_for"),
    :shared("/_calls/premiums/list"),
    :shared("/_calls/rates/exchange_rates"),
  ])
}

// The test above lets a `:shared` route send anything. This one plays a scene twice, changing only
// a secret, and fails if any route then sends an outsider something different.
test "only a desk head can tell what a trader's email address is" with scenarios {
  set_time_limit(5m)
  two_worlds.run(play, worlds => {
    (admin, bo) = (open_desk(), trader("bo", inland))
    own_id = bo.send(Server.posts.add(port_bid(430)))
    _ = worlds.secretly_either(
      owner: admin,
      outsiders: [bo, anonymous()],
      () => admin.post_call(Server.people.invite("Ann", "ann@example.com", :trader)),
      () => admin.post_call(Server.people.invite("Ann", "amy@example.com", :trader)),
    )

    // two_worlds can't make up these arguments. Each call is sent with a guess at the address for a
    // place, in case the refusal gives it away, and then as it should be.
    for outsider in [bo, anonymous()] {
      for place in ["ann@example.com", "Sorriso"] {
        said = Ticket { ..inland_offer(104), place, note: "ann@example.com" }
        _ = outsider.post_call(Server.reading.choose(Terms { ..inland, place }))
        _ = outsider.post_call(Server.details.preview(said))
        _ = outsider.post_call(Server.freight.form_for(Route { ..to_port, origin: place }))
        _ = outsider.post_call(
          Server.freight.set_months(Route { ..to_port, origin: place }, blind_save(said.price))
        )
        _ = outsider.post_call(Server.posts.add(said))
        _ = outsider.post_call(Server.posts.replace(own_id, said))
        _ = outsider.post_call(
          Server.freight.add(Route { ..from_port, destination: place }, reais_a_ton(400))
        )
      }
    }
  })
}

test "nobody else can tell what a withdrawn post said" with scenarios {
  set_time_limit(5m)
  two_worlds.run(play, worlds => {
    (head, ann, bo) = (open_desk(), trader("ann", inland), trader("bo", inland))
    head.send(Server.reading.choose(inland))
    _ = worlds.secretly_either(
      owner: ann,
      outsiders: [head, bo, anonymous()],
      () => ann.post_call(Server.posts.withdraw(ann.send(Server.posts.add(port_bid(430))))),
      () => ann.post_call(Server.posts.withdraw(ann.send(Server.posts.add(port_bid(420))))),
    )

    _ = bo.send(Server.details.preview(inland_offer(104)))
    _ = bo.send(Server.freight.form_for(to_port))
    _ = bo.send(Server.posts.add(inland_offer(104)))
    for outsider in [head, bo, anonymous()] {
      for place in ["430", "Sorriso"] {
        route = Route { ..to_port, origin: place }
        _ = outsider.post_call(Server.freight.set_months(route, blind_save(reais_a_ton(430))))
      }
    }
  })
}

// A save of the months by someone who may not be able to read them.
fn blind_save(cost: Quote) -> Edit<CostForm> { cost_edit(CostForm { months: [] }, [(may, cost)]) }

fn play_on_open_desk(scene: fn()) {
  play(() => {
    _ = open_desk()
    scene()
  })
}

// This is called for each of two users, on one server. If the test can't make an export work, it
// prints a line to add here, and a release waits for that.
fn set_up_users(name: Str) -> Customer {
  (user, signed_out, admin) = (invited(name), invited("old-{name}"), signed_in("admin"))
  expect signed_out.post("/_calls/sign_out", "").status() == 204
  (leaver, leaver_id) = invited_with_id("left-{name}", :head)
  said = Ticket { ..port_bid(430), note: Note.of(name) else panic("a name is short") }
  _ = user.send(Server.posts.replace(user.send(Server.posts.add(said)), said))
  user.send(Server.reading.choose(inland))
  for currency in Currency.all {
    if currency is :usd { continue }
    set_rate(admin, currency, 5)
    set_premiums(admin, currency, [(may, 0.25)])
    set_fallback(admin, currency, :no_rate)
  }

  set_costs(admin, [(may, reais_a_ton(450))])

  Customer {
    people: [user],
    staff: [copy admin],
    staff_only: [
      "/_calls/people/*",
      "/_calls/gaps/*", "/_calls/catalog/add_unit", "/_calls/catalog/add_usual_units",
      "/_calls/catalog/resize_unit", "/_calls/catalog/remove_unit", "/_calls/catalog/add_place",
      "/_calls/catalog/remove_place", "/_calls/freight/add",
      "/_calls/freight/set_cost",
      "/_calls/freight/set_months",
      "/_calls/freight/remove",
      "/_calls/premiums/set",
      "/_calls/rates/set_exchange_rate",
    ],
    refused: [(signed_out, "/_calls/account/me")],
    leavers: [(leaver, admin.new_call(Server.people.set_disabled(leaver_id, true)))],
  }
}
