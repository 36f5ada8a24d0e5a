import test_tabs { css, open_tab }
import server/scenarios { anonymous, checkpoint, wait }
import ./main { play }
import ./people
import ./reset
import ./testing/desks { desk_with_offer }
import ./testing/users { invited, sign_in_by_form, signed_in }

test "signing in takes the right password, which its owner can change" with scenarios, test_tabs {
  play(() => {
    (_, tab) = (invited("ann"), open_tab("/"))
    sign_in_by_form(tab, "ann", "a-wrong-one")
    expect tab.is_visible("Those details don't match an account.")
    sign_in_by_form(tab, "ann", "a-password")
    tab.visit("/account")
    tab.type("Current password", "a-password")
    tab.type("New password", "another-password")
    tab.click("Change password")
    expect tab.is_visible("Your password has been changed.")
  })
}

test "a stranger who tries to join is refused, and gets no mail and no account" with scenarios {
  play(() => {
    since = checkpoint()
    joining = Server.account.join("bo", "bo@example.com", "a-password", each(none, "a-code"))
    expect anonymous().send(joining) fails e and e.message == "You need an invitation to join."

    anonymous().send(Server.reset.send_link("bo@example.com"))
    wait(30s)
    expect since.outgoing_calls("MAIL").is_empty()
    expect anonymous().send(Server.account.sign_in("bo@example.com", "a-password")) fails _
    expect signed_in("admin").send(Server.people.list()).size == 1
  })
}

test "a visitor to a post gets only the sign-in form, with no way to join"
    with scenarios, test_tabs {
  play(() => {
    tab = open_tab("/posts/{desk_with_offer().offer_id}")
    expect not ["105", "430", "$", "Ana"].any(secret => tab.screen().contains(secret))
    expect tab.is_visible("Email") and tab.is_visible("Password")
    expect tab.texts(css("button, a")) == ["Sign in", "Forgot your password?"]
    expect tab.is_visible("New to the desk? Ask your desk head for an invitation.")
  })
}

test "someone can change their name, but not to a colleague's" with scenarios, test_tabs {
  play(() => {
    (head, _) = (signed_in("admin"), invited("ann"))
    tab = head.open_tab("/account")
    tab.type("Name on your posts", "ANN")
    tab.click("Change name")
    expect tab.is_visible("A colleague already goes by that name.")
    tab.type("Name on your posts", "Helena")
    tab.click("Change name")
    expect head.send(Server.account.me()).name == "Helena"
  })
}

// A browser draws the first four as "Ana Lima", and the board signs a reader's own posts "You".
test "nobody can take a name that passes for someone else's" with scenarios {
  play(() => {
    (head, bo) = (signed_in("admin"), invited("bo"))
    head.send(Server.people.invite("Ana Lima", "ana@example.com", :trader))
    name: UserName =
      each("Ana  Lima", "Ana\u{a0}Lima", "Ana Lima\u{200b}", "\u{202e}amiL anA", "You")
    expect bo.send(Server.account.rename(Edit<UserName>.of("bo", name))) fails e
      and e.kind is :invalid
  })
}
