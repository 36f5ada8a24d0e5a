import test_tabs { css, open_tab }
import server/scenarios { Reply, anonymous, checkpoint }
import ./main { play }
import ./people
import ./testing/desks { desk_with_offer }
import ./testing/users { invited, mailed_code, sign_in_by_form, signed_in }

fn post_join(name: Str, code: Text?) -> Reply {
  anonymous().post_call(Server.account.join(name, "{name}@example.com", "a-password", code))
}

test "signing in takes the right password, which its owner can change" with scenarios, test_tabs {
  play(() => {
    (_, tab) = (invited("ann"), open_tab("/"))
    sign_in_by_form(tab, "ann", "a-wrong-one")
    expect tab.is_visible("Those details don't match an account.")
    sign_in_by_form(tab, "ann", "a-password")
    tab.visit("/account")
    tab.type("Current password", "a-password")
    tab.type("New password", "another-password")
    tab.click("Change password")
    expect tab.is_visible("Your password has been changed.")
  })
}

test "nobody joins without the code that was mailed to their address" with scenarios {
  play(() => {
    since = checkpoint()
    _ = post_join("ann", none)
    code = if anyone_may_join { mailed_code("ann", since) } else { "" }
    refusal = if anyone_may_join { "That code is wrong" } else { "You need an invitation" }
    expect post_join("bo", code).contains(refusal)
    expect anonymous().send(Server.account.sign_in("bo@example.com", "a-password")) fails _
  })
}

test "a visitor to a post gets only the sign-in form, with no way to join"
    with scenarios, test_tabs {
  play(() => {
    tab = open_tab("/posts/{desk_with_offer().offer_id}")
    expect not ["105", "430", "$", "Ana"].any(secret => tab.screen().contains(secret))
    expect tab.is_visible("Email") and tab.is_visible("Password")
    expect tab.texts(css("button, a")) == ["Sign in", "Forgot your password?"]
    expect tab.is_visible("New to the desk? Ask your desk head for an invitation.")
  })
}

test "someone can change their name, but not to a colleague's" with scenarios, test_tabs {
  play(() => {
    (head, _) = (signed_in("admin"), invited("ann"))
    tab = head.open_tab("/account")
    tab.type("Name on your posts", "ANN")
    tab.click("Change name")
    expect tab.is_visible("A colleague already goes by that name.")
    tab.type("Name on your posts", "Helena")
    tab.click("Change name")
    expect head.send(Server.account.me()).name == "Helena"
  })
}

// A browser draws the first four as "Ana Lima", and the board signs a reader's own posts "You".
test "nobody can take a name that passes for someone else's" with scenarios {
  play(() => {
    (head, bo) = (signed_in("admin"), invited("bo"))
    head.send(Server.people.invite("Ana Lima", "ana@example.com", :trader))
    name: UserName =
      each("Ana  Lima", "Ana\u{a0}Lima", "Ana Lima\u{200b}", "\u{202e}amiL anA", "You")
    expect bo.send(Server.account.rename(Edit<UserName>.of("bo", name))) fails e
      and e.kind is :invalid
  })
}
