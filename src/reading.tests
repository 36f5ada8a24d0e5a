import test_tabs
import server/scenarios { wait }
import ./main { play }
import ./testing/desks { open_desk }
import ./testing/samples { at_port, inland }
import ./testing/users { invited, signed_in }

with scenarios

test "a trader waits for the desk to open, and then chooses terms of their own" with test_tabs {
  play(() => {
    ann = invited("ann")
    tab = ann.open_tab("/")
    expect tab.is_visible("The desk isn't open yet")
    expect signed_in("admin").open_tab("/").is_visible("Set up the desk")

    head = open_desk()
    wait(3s)
    tab.type("Currency", "BRL")
    tab.type("Unit", "sack")
    tab.type("Delivery point", "Sorriso")
    tab.click("Open the board")
    expect ann.send(Server.reading.my_terms()) == inland
    expect head.send(Server.reading.my_terms()) is none
  })
}

test "three quick choices on a slow line are all kept" with test_tabs {
  play(() => {
    head = open_desk()
    head.send(Server.reading.choose(inland))
    tab = head.open_tab("/")
    tab.set_network(:late_request(2s))
    tab.type("Your currency", "USD")
    tab.type("Your unit", "ton")
    tab.type("Your delivery point", "Santos")
    wait(15s)
    expect head.send(Server.reading.my_terms()) == at_port
  })
}

test "someone whose place is removed has to choose another" {
  play(() => {
    head = open_desk()
    choosing = Server.reading.choose(Terms { ..inland, place: "Rio Verde" })
    head.send(choosing)
    head.send(Server.catalog.remove_place("Rio Verde"))
    expect head.send(Server.reading.my_terms()) is none
    expect head.send(choosing) fails e and e.message.contains("that delivery point")
  })
}
