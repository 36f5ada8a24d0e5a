// What becomes of an invitation when the head who sent it is disabled or demoted.
import tasks
import server/scenarios { TestClient, anonymous, checkpoint, kill, start, wait }
import ../account
import ../main { play, play_on_saved }
import ../people
import ../reset
import ../roles { Role }
import ../testing/users { id_of, invited, invited_with_id, mailed_code, signed_in }

with scenarios

// Returns the code in their link.
fn invite(head: TestClient, name: Str, role: Role = :trader) -> Text {
  since = checkpoint()
  head.send(Server.people.invite(name, "{name}@example.com", role))
  mailed_code(name, since)
}

fn joins(code: Str) -> Bool {
  anonymous().send(Server.reset.set_password(code, "a-password")) catch e {
    expect e.code == "bad-link"
    return false
  }

  true
}

fn names(head: TestClient) -> List<Text> {
  head.send(Server.people.list()).map(person => person.name).sorted()
}

type Removal = disabling | demoting

fn set_removed(head: TestClient, id: Str, removal: Removal, is_removed: Bool) {
  head.send(match removal {
    :disabling => Server.people.set_disabled(id, is_removed)
    :demoting => Server.people.set_role(id, if is_removed { :trader } else { :head })
  })
}

test "disabling or demoting a head ends the invitations that they were the last to send" {
  play(() => {
    (hal, (cy, cy_id), removal) =
      (signed_in("admin"), invited_with_id("cy", :head), each(Removal.all))
    zeds_link = invite(cy, "zed", :head)
    _ = invite(cy, "yara")
    expect joins(invite(cy, "wil"))
    yaras_link = invite(hal, "yara")
    kill()
    start([])

    set_removed(hal, cy_id, removal, true)
    expect not joins(zeds_link)
    expect names(hal) == ["Desk head", "cy", "wil", "yara"]

    // A request within ten minutes of the last mail would be ignored anyway.
    wait(11m)
    since = checkpoint()
    anonymous().send(Server.reset.send_link("zed@example.com"))
    wait(30s)
    expect since.outgoing_calls("MAIL").is_empty()
    expect joins(yaras_link) and signed_in("wil").send(Server.account.me()).name == "wil"

    set_removed(hal, cy_id, removal, false)
    expect not joins(zeds_link)
    expect joins(invite(hal, "zed"))
  })
}

test "a head who invites at the moment of being removed leaves no invitation" {
  play(() => {
    (hal, (cy, cy_id), removal) =
      (signed_in("admin"), invited_with_id("cy", :head), each(Removal.all))
    removal_turn = each(0..4)
    _ = tasks.map_index(4, turn => {
      if turn == removal_turn {
        set_removed(hal, cy_id, removal, true)
      } else {
        _ = cy.post_call(Server.people.invite("spare {turn}", "spare{turn}@example.com", :head))
      }
    })

    expect names(hal) == ["Desk head", "cy"]
  })
}

test "someone who accepts as their sender is removed has either joined or gone" {
  play(() => {
    (hal, (cy, cy_id), removal) =
      (signed_in("admin"), invited_with_id("cy", :head), each(Removal.all))
    (link, removal_turn) = (invite(cy, "zed", :head), each(0, 1))
    outcomes = tasks.map_index(2, turn => {
      if turn != removal_turn { return joins(link) }
      set_removed(hal, cy_id, removal, true)
      false
    })

    listed = hal.send(Server.people.list()).first_where(person => person.name == "zed")
    expect listed?.is_invited == if outcomes.has(true) { some(false) } else { none }
  })
}

// The release before senders were recorded saved these, after Cy had invited Zed and Yara.
const old_invitations = embed "../../test/old_invitations/"
const zeds_old_link = "1d14f298811f907c5f6dcef0fd164d9n"

test "an invitation from before senders were recorded stays, unless it's been sent again" {
  play_on_saved(old_invitations, () => {
    hal = signed_in("admin")
    yaras_link = invite(signed_in("cy"), "yara")
    set_removed(hal, id_of(hal, "cy"), each(Removal.all), true)
    expect names(hal) == ["Desk head", "cy", "zed"]
    expect joins(zeds_old_link) and not joins(yaras_link)
  })
}

// ## Any order of events, against a plain model

// Cy and Di start as heads, and the other two have no account.
type Who = cy | di | yara | zed

// The first head, who stays one, takes the last three kinds of step.
type Step =
  | invite(by: Who, who: Who, role: Role)
  | accept(Who)
  | set_role(Who, Role)
  | set_disabled(Who, Bool)
  | delete(Who)

// `sender` is none once they've joined.
data Account { role: Role, is_disabled: Bool = false, sender: Who? = none, link: Text? = none }

fn Account.is_working_head(self) -> Bool { @role is :head and not @is_disabled and @sender is none }

fn take_step(
  hal: TestClient,
  edit accounts: Map<Who, Account>,
  edit links: List<Text>,
  step: Step,
) {
  match step {
    :invite(by, who, role) => {
      is_free = accounts.get(who) is none
        or (accounts[who].sender is not none and not accounts[who].is_disabled)
      if accounts.get(by)?.is_working_head() != true or not is_free { return }
      link = invite(signed_in(by.name), who.name, role)
      links.push(link)
      accounts[who] = Account { role, sender: by, link }
    }
    :accept(who) => {
      expect joins(accounts.get(who)?.link else return)
      accounts[who] = Account { role: accounts[who].role }
    }
    :set_role(who, role) if accounts.has(who) => {
      hal.send(Server.people.set_role(id_of(hal, who.name), role))
      accounts[who].role = role
    }
    :set_disabled(who, is_disabled) if accounts.has(who) => {
      hal.send(Server.people.set_disabled(id_of(hal, who.name), is_disabled))
      accounts[who].is_disabled = is_disabled
      if is_disabled { accounts[who].link = none }
    }
    :delete(who) if accounts.get(who)?.sender is not none => {
      hal.send(Server.people.withdraw(id_of(hal, who.name)))
      _ = accounts.swap_remove(who)
    }
    else => {}
  }
}

test "an invitation lasts just as long as its last sender stays a head" (steps: List<Step>) {
  set_time_limit(5m)
  play(() => {
    var accounts = Map<Who, Account>(), links = List<Text>()
    hal = signed_in("admin")
    for head in [Who.cy, Who.di] {
      _ = invited(head.name, :head)
      accounts[head] = Account { role: :head }
    }

    opening: List<Step> = [:invite(:cy, :zed, :head), :invite(:di, :yara, :trader)]
    for step in opening + steps {
      take_step(hal, edit accounts, edit links, step)
      heads = Who.all.filter(who => accounts.get(who)?.is_working_head() == true)
      accounts.retain((_, account) => heads.has(account.sender else return true))

      listed = hal.send(Server.people.list()).filter(person => person.may_change)
      expect listed.map(it => (it.name, it.role, it.is_invited)).sorted_by(it => it.0)
        == accounts
          .map((who, it) => (Text(who.name), it.role, it.sender is not none))
          .sorted_by(it => it.0)
    }

    for link in links {
      expect joins(link) == accounts.any((_, account) => account.link == link)
    }
  })
}
