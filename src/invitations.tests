// What becomes of an invitation when the head who sent it is disabled or demoted.
import server/scenarios { TestClient, anonymous, checkpoint, kill, start, wait }
import ./account { mailed_code, signed_in }
import ./main { play }
import ./people { id_of, invited }
import ./reset
import ./roles { Role }

with scenarios

// Returns the code in their link.
fn invite(head: TestClient, name: Str, role: Role = :trader) -> Text {
  since = checkpoint()
  head.send(Server.people.invite(name, "{name}@example.com", role))
  mailed_code(name, since)
}

fn joins(code: Str) -> Bool {
  anonymous().send(Server.reset.set_password(code, "a-password")) catch e {
    expect e.code == "bad-link"
    return false
  }

  true
}

fn names(head: TestClient) -> List<Text> {
  head.send(Server.people.list()).map(person => person.name).sorted()
}

type Removal = disabling | demoting

fn set_removed(head: TestClient, id: Str, removal: Removal, is_removed: Bool) {
  head.send(match removal {
    :disabling => Server.people.set_disabled(id, is_removed)
    :demoting => Server.people.set_role(id, if is_removed { :trader } else { :head })
  })
}

test "disabling or demoting a head ends the invitations that they were the last to send" {
  play(() => {
    (hal, (cy, cy_id), removal) = (signed_in("admin"), invited("cy", :head), each(Removal.all))
    zeds_link = invite(cy, "zed", :head)
    _ = invite(cy, "yara")
    expect joins(invite(cy, "wil"))
    yaras_link = invite(hal, "yara")
    kill()
    start([])

    set_removed(hal, cy_id, removal, true)
    expect not joins(zeds_link)
    expect names(hal) == ["Desk head", "cy", "wil", "yara"]

    // A request within ten minutes of the last mail would be ignored anyway.
    wait(11m)
    since = checkpoint()
    anonymous().send(Server.reset.send_link("zed@example.com"))
    wait(30s)
    expect since.outgoing_calls("MAIL").is_empty()
    expect joins(yaras_link) and signed_in("wil").send(Server.account.me()).name == "wil"

    set_removed(hal, cy_id, removal, false)
    expect not joins(zeds_link)
    expect joins(invite(hal, "zed"))
  })
}
