// The people in a scene. Each is a client, whose `send(Server.FILE.NAME(…))` makes the call that
// the page would, and returns its result or fails as it would there. `post_call` returns the whole
// reply.
import test_tabs { BrowserTab }
import server/scenarios {
  Checkpoint, TestClient, anonymous, as_user, becomes_true, checkpoint, last_as_reply,
}
import ../../share/terms { Terms }
import ../account
import ../people
import ../reading
import ../reset
import ../roles { Role }

// The settings in `play` add a desk head, who is `signed_in("admin")`.
pub fn signed_in(name: Str) -> TestClient {
  signing_in = Server.account.sign_in("{name}@example.com", "a-password")
  as_user(name).with_login(anonymous().post_call(signing_in))
}

// Returns someone who has accepted the first head's invitation.
pub fn invited(name: Str, role: Role = :trader) -> TestClient { invited_with_id(name, role).0 }

// The same, and their account's id.
pub fn invited_with_id(name: Str, role: Role = :trader) -> (TestClient, Text) {
  (admin, since, login) = (signed_in("admin"), checkpoint(), name.lower_ascii())
  admin.send(Server.people.invite(name, "{login}@example.com", role))
  anonymous().send(Server.reset.set_password(mailed_code(name, since), "a-password"))
  (signed_in(login), id_of(admin, login))
}

// Returns a trader who has chosen these terms.
pub fn trader(name: Str, terms: Terms) -> TestClient {
  client = invited(name)
  client.send(Server.reading.choose(terms))
  client
}

pub fn id_of(staff: TestClient, name: Str) -> Text {
  everyone = staff.send(Server.people.list())
  copy (everyone.first_where(it => it.email == "{name}@example.com") else panic("not listed")).id
}

// Returns the code at the end of the link in the newest mail to them.
pub fn mailed_code(name: Str, since: Checkpoint) -> Text {
  to_them: Text = "MAIL {name.lower_ascii()}@example.com"
  expect becomes_true(20s, () => not since.outgoing_calls(to_them).is_empty())
  line = copy last_as_reply(since.outgoing_calls(to_them)).body.lines()[0]
  Text(line.cut('#').1 else panic("the mail starts with a link"))
}

pub fn sign_in_by_form(tab: BrowserTab, name: Str, password: Str) {
  tab.type("Email", "{name}@example.com")
  tab.type("Password", password)
  tab.click("Sign in")
}
