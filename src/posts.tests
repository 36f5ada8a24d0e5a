import time { YearMonth }
import server/scenarios { anonymous, wait }
import ../share/money { Quote }
import ./account { joined }
import ./main { play }
import ./sample_desk { open_desk, port_bid }

with scenarios

test "only its author can withdraw a post, and only once" {
  play(() => {
    (head, ann, bo) = (open_desk(), joined("ann"), joined("bo"))
    withdrawing = Server.posts.withdraw(ann.send(Server.posts.add(port_bid(430))))
    for other in [head, bo] {
      expect other.send(withdrawing) fails e and e.message == "Only its author can withdraw a post."
    }

    expect anonymous().send(withdrawing) fails e and e.kind is :signed_out
    ann.send(withdrawing)
    expect ann.send(withdrawing) fails e and e.message.contains("already been withdrawn")
  })
}

test "a ticket that makes no sense is refused with the reason" {
  play(() => {
    (head, good) = (open_desk(), port_bid(430))
    mistakes: List<(Ticket, Text)> = [
      (port_bid(0), "Enter a price above 0."),
      (Ticket { ..good, place: "Oz" }, "that delivery point"),
      (Ticket { ..good, price: Quote { ..good.price, unit: "pint" } }, "that unit"),
      (Ticket { ..good, expires_at: Clock.now() }, "That time has already passed."),
      (Ticket { ..good, expires_at: Clock.now() + 721h }, "at most 30 days"),
      (Ticket { ..good, month: YearMonth { year: 2027, month: 1 } }, "January 2027 is over."),
      (Ticket { ..good, month: YearMonth { year: 9999, month: 12 } }, "the next 24 months"),
    ]

    for (mistaken, reason) in mistakes {
      expect head.send(Server.posts.add(mistaken)) fails e and e.message.contains(reason)
    }
  })
}

// A scene starts at 09:00 UTC on March 1, when February has three hours left in the last time zone.
test "a month can be traded until it has ended everywhere" {
  play(() => {
    head = open_desk()
    february = Ticket { ..port_bid(430), month: YearMonth { year: 2027, month: 2 } }
    _ = head.send(Server.posts.add(february))
    too_long = Server.posts.add(Ticket { ..february, expires_at: Clock.now() + 4h })
    expect head.send(too_long) fails e and e.message == "A post can't outlast its delivery month."
    wait(3h)
    expect head.send(too_long) fails e and e.message == "February 2027 is over."
  })
}

test "a unit or a place that a post names can't be removed, even once the post has ended" {
  play(() => {
    head = open_desk()
    price = Quote { amount: 11, currency: :usd, unit: "bushel" }
    id = head.send(Server.posts.add(Ticket { ..port_bid(1), place: "Rio Verde", price }))
    head.send(Server.posts.withdraw(id))
    expect head.send(Server.catalog.remove_unit("bushel")) fails e and e.message.contains("A post")
    expect head.send(Server.catalog.remove_place("Rio Verde")) fails e
      and e.message.contains("A post")
  })
}
