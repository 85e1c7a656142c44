// Scenes get their users from `joined`, `signed_in` and `join_by_form`, and from people.tests.
import calls { ExportCall }
import test_tabs { BrowserTab, css, open_tab }
import server/scenarios {
  Checkpoint, Reply, TestClient, anonymous, as_user, becomes_true, checkpoint, last_as_reply, wait,
}
import ./dealing { start_game }
import ./lobby { names }
import ./main { play }
import ./old_data { play_on_old_data }
import ./people { invited }
import ./turns { play_out }

// `Server.FILE.NAME(…)` makes the call that the page would. A client's `send` sends it and returns
// the result, or fails as it would on the page. `post_call` returns the whole reply.
pub fn joined(name: Str, full_name: Str? = none) -> TestClient {
  if not anyone_may_join { return invited(name).0 }
  since = checkpoint()
  _ = post_join(name, none, full_name)
  as_user(name).with_login(post_join(name, mailed_code(name, since), full_name))
}

fn post_join(name: Str, code: Text?, full_name: Str? = none) -> Reply {
  email = "{name}@example.com"
  anonymous().post_call(Server.account.join(full_name else name, email, "a-password", code))
}

// Returns the code in the newest mail to them, which starts with that or with a link that ends in
// it.
pub fn mailed_code(name: Str, since: Checkpoint) -> Text {
  to_them: Text = "MAIL {name.lower_ascii()}@example.com"
  expect becomes_true(20s, () => not since.outgoing_calls(to_them).is_empty())
  line = copy last_as_reply(since.outgoing_calls(to_them)).body.lines()[0]
  Text(line.cut('#').1 else line)
}

// The settings in `play` add an admin, who is `signed_in("admin")`.
pub fn signed_in(name: Str) -> TestClient {
  signing_in = Server.account.sign_in("{name}@example.com", "a-password")
  as_user(name).with_login(anonymous().post_call(signing_in))
}

pub fn join_by_form(tab: BrowserTab, name: Str) {
  if not anyone_may_join {
    _ = invited(name)
    return sign_in_by_form(tab, name, "a-password")
  }

  tab.click("Create an account")
  tab.type("Email", "{name}@example.com")
  tab.type("Name", name)
  tab.type("Password", "a-password")
  since = checkpoint()
  tab.click("Join")
  tab.type("Code", mailed_code(name, since))
  tab.click("Join")
}

pub fn sign_in_by_form(tab: BrowserTab, name: Str, password: Str) {
  tab.type("Email", "{name}@example.com")
  tab.type("Password", password)
  tab.click("Sign in")
}

test "signing in takes the right password, which its owner can change" with scenarios, test_tabs {
  play(() => {
    (_, tab) = (joined("ann"), open_tab("/"))
    sign_in_by_form(tab, "ann", "a-wrong-one")
    expect tab.is_visible("Those details don't match an account.")
    sign_in_by_form(tab, "ann", "a-password")
    tab.visit("/account")
    tab.type("Current password", "a-password")
    tab.type("New password", "another-password")
    tab.click("Change password")
    expect tab.is_visible("Your password has been changed.")
  })
}

test "nobody joins without the code that was mailed to their address" with scenarios {
  play(() => {
    since = checkpoint()
    _ = post_join("ann", none)
    code = if anyone_may_join { mailed_code("ann", since) } else { "" }
    refusal = if anyone_may_join { "That code is wrong" } else { "You need an invitation" }
    expect post_join("bo", code).contains(refusal)
    expect anonymous().send(Server.account.sign_in("bo@example.com", "a-password")) fails _
  })
}

const confusing = "That name would be confusing in a game. Add a surname or an initial."

test "nobody creates an account as You, or is invited as that" with scenarios, test_tabs {
  name = each("You", "you", " YOU ")
  play(() => {
    (visitor, office) = (open_tab("/", browser: "phone"), signed_in("admin").open_tab("/people"))
    since = checkpoint()
    visitor.click("Create an account")
    visitor.type("Email", "ann@example.com")
    visitor.type("Name", name)
    visitor.type("Password", "a-password")
    visitor.click("Join")
    expect visitor.is_visible(confusing)

    office.type("Their name", name)
    office.type("Their email", "bo@example.com")
    office.click("Invite")
    expect office.is_visible(confusing)

    wait(1m)
    expect since.outgoing_calls("MAIL").is_empty() and office.count(css(".list li")) == 1
  })
}

test "a caller without the page is refused that name too, but not a longer one" with scenarios {
  play(() => {
    (admin, since) = (signed_in("admin"), checkpoint())
    for (caller, call) in [
      (anonymous(), Server.account.join("Ann", "ann@example.com", "a-password", none)),
      (copy admin, Server.people.invite("Ann", "ann@example.com", :member)),
    ] {
      forged = ExportCall<()> { ..call, body: call.body.replace(`"Ann"`, `" yOu "`) }
      expect caller.send(forged) fails e and e.message == confusing
    }

    wait(1m)
    expect since.outgoing_calls("MAIL").is_empty()
    _ = joined("li", "You Li")
    admin.send(Server.people.invite("Young", "young@example.com", :member))
    everyone = admin.send(Server.people.list())
    expect everyone.map(person => Text(person.name)) == ["Admin", "You Li", "Young"]
  })
}

test "someone whom an earlier build saved as You can still sign in and play" with scenarios {
  play_on_old_data(() => {
    (ann, you) = (signed_in("ann"), signed_in("you"))
    code = start_game([ann, you])
    expect names(ann, code) == ["Ann", "You"] and play_out([ann, you], code).is_over
  })
}
