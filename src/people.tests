import test_tabs { BrowserTab, css, open_tab }
import server/scenarios { anonymous, checkpoint, kill, start }
import ./main { play }
import ./people
import ./reset
import ./testing/users { id_of, invited, invited_with_id, mailed_code, signed_in }

test "a head invites another head, demotes them, and disables them" with scenarios, test_tabs {
  play(() => {
    (office, since) = (signed_in("admin").open_tab("/account"), checkpoint())
    office.click("People")
    office.type("Their name", "ann")
    office.type("Their email", "ann@example.com")
    office.type("Their role", "Desk head")
    office.click("Invite")
    anonymous().send(Server.reset.set_password(mailed_code("ann", since), "a-password"))

    ann = signed_in("ann")
    expect ann.send(Server.people.list()).size == 2
    office.click("Make ann@example.com a trader")
    expect ann.send(Server.people.list()) fails e and e.kind is :forbidden
    office.click("Disable ann@example.com")
    expect ann.send(Server.people.list()) fails e and e.kind is :signed_out
  })
}

test "deleting an invitation ends its link, and frees its name" with scenarios, test_tabs {
  play(() => {
    (hals, since) = (signed_in("admin").open_tab("/people"), checkpoint())
    invite_by_form(hals, "Zed", "zed@example.com")
    link = "/reset#{mailed_code("zed", since)}"
    expect hals.texts(css(".list li .badge")) == ["Invited"]
    hals.click("Delete zed@example.com")
    expect not hals.screen().contains("Zed")

    zeds = open_tab(link, browser: "Zed's")
    zeds.type("Password", "a-password")
    zeds.click("Set password")
    expect zeds.is_visible("This link has been used or has expired.")

    invite_by_form(hals, "Zed", "other@example.com")
    expect hals.texts(css(".list li:has(.badge) > div")) == ["Zed Trader · other@example.com"]
  })
}

fn invite_by_form(tab: BrowserTab, name: Str, email: Str) {
  tab.type("Their name", name)
  tab.type("Their email", email)
  tab.click("Invite")
}

test "a trader who opens People is refused, and shown the way back" with scenarios, test_tabs {
  play(() => {
    tab = invited("Bo").open_tab("/people")
    expect tab.is_visible("You don't have permission to do that.")
      and tab.is_visible("Go to the board")
  })
}

test "a trader can't invite, promote or disable anyone" with scenarios {
  play(() => {
    ((ann, ann_id), (_, bo_id)) = (invited_with_id("ann"), invited_with_id("bo"))
    inviting = Server.people.invite("cy", "cy@example.com", :trader)
    expect ann.send(inviting) fails e and e.kind is :forbidden
    expect ann.send(Server.people.set_role(ann_id, :head)) fails e and e.kind is :forbidden
    expect ann.send(Server.people.set_disabled(bo_id, true)) fails e and e.kind is :forbidden
  })
}

test "a head can disable another, even the first, but not themselves" with scenarios {
  play(() => {
    ((ann, ann_id), first) = (invited_with_id("ann", :head), signed_in("admin"))
    ann.send(Server.people.set_disabled(id_of(ann, "admin"), true))
    expect first.send(Server.people.list()) fails e and e.kind is :signed_out
    expect ann.send(Server.people.set_disabled(ann_id, true)) fails e and e.kind is :forbidden
  })
}

test "someone can be invited again under their own name, but nobody under a colleague's"
    with scenarios {
  play(() => {
    head = signed_in("admin")
    for _ in 0..2 {
      head.send(Server.people.invite("Ana", "ana@example.com", :trader))
    }

    expect head.send(Server.people.invite("Ana", "other@example.com", :trader)) fails e
      and e.message == "A colleague already goes by that name."
    expect head.send(Server.people.list()).map(person => person.name) == ["Desk head", "Ana"]
  })
}

test "each head that a new ADMIN_EMAIL adds has a name of their own" with scenarios {
  play(() => {
    for login in ["second", "third"] {
      kill()
      start(["ADMIN_EMAIL={login}@example.com"])
    }

    expect signed_in("third").send(Server.people.list()).map(person => person.name)
      == ["Desk head", "Desk head 2", "Desk head 3"]
  })
}
