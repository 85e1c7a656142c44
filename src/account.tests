import calls { ExportCall }
import test_tabs { css, open_tab }
import server/scenarios { anonymous, checkpoint, wait }
import ./main { play }
import ./people
import ./helpers/accounts { joined, mailed_code, post_join, sign_in_by_form, signed_in }
import ./helpers/lobbies { names }
import ./helpers/old_store { play_on_old_data }
import ./helpers/party { start_game }

test "signing in takes the right password, which its owner can change" with scenarios, test_tabs {
  play(() => {
    (_, tab) = (joined("ann"), open_tab("/"))
    sign_in_by_form(tab, "ann", "a-wrong-one")
    expect tab.is_visible("Those details don't match an account.")
    sign_in_by_form(tab, "ann", "a-password")
    tab.visit("/account")
    tab.type("Current password", "a-password")
    tab.type("New password", "another-password")
    tab.click("Change password")
    expect tab.is_visible("Your password has been changed.")
  })
}

test "nobody joins without the code that was mailed to their address" with scenarios {
  play(() => {
    since = checkpoint()
    _ = post_join("ann", none)
    code = if anyone_may_join { mailed_code("ann", since) } else { "" }
    refusal = if anyone_may_join { "That code is wrong" } else { "You need an invitation" }
    expect post_join("bo", code).contains(refusal)
    expect anonymous().send(Server.account.sign_in("bo@example.com", "a-password")) fails _
  })
}

const confusing = "That name would be confusing in a game. Add a surname or an initial."

test "nobody creates an account as You, or is invited as that" with scenarios, test_tabs {
  name = each("You", "you", " YOU ")
  play(() => {
    (visitor, office) = (open_tab("/", browser: "phone"), signed_in("admin").open_tab("/people"))
    since = checkpoint()
    visitor.click("Create an account")
    visitor.type("Email", "ann@example.com")
    visitor.type("Name", name)
    visitor.type("Password", "a-password")
    visitor.click("Join")
    expect visitor.is_visible(confusing)

    office.type("Their name", name)
    office.type("Their email", "bo@example.com")
    office.click("Invite")
    expect office.is_visible(confusing)

    wait(1m)
    expect since.outgoing_calls("MAIL").is_empty() and office.count(css(".list li")) == 1
  })
}

test "a caller without the page is refused that name too, but not a longer one" with scenarios {
  play(() => {
    (admin, since) = (signed_in("admin"), checkpoint())
    for (caller, call) in [
      (anonymous(), Server.account.join("Ann", "ann@example.com", "a-password", none)),
      (copy admin, Server.people.invite("Ann", "ann@example.com", :member)),
    ] {
      forged = ExportCall<()> { ..call, body: call.body.replace(`"Ann"`, `" yOu "`) }
      expect caller.send(forged) fails e and e.message == confusing
    }

    wait(1m)
    expect since.outgoing_calls("MAIL").is_empty()
    _ = joined("li", "You Li")
    admin.send(Server.people.invite("Young", "young@example.com", :member))
    everyone = admin.send(Server.people.list())
    expect everyone.map(person => Text(person.name)) == ["Admin", "You Li", "Young"]
  })
}

test "someone whom an earlier build saved as You can still sign in and play" with scenarios {
  play_on_old_data(() => {
    (ann, you) = (signed_in("ann"), signed_in("you"))
    party = start_game([ann, you])
    expect names(ann, party.code) == ["Ann", "You"] and party.play_out().is_over
  })
}
