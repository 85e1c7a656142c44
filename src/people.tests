import test_tabs { css, open_tab }
import server/scenarios { anonymous, checkpoint, wait }
import ./main { play }
import ./people
import ./reset
import ./helpers/accounts { id_of, invited, joined, mailed_code, sign_in_by_form, signed_in }
import ./helpers/party { start_game }

test "an admin invites someone as staff, demotes them, and disables them"
    with scenarios, test_tabs {
  play(() => {
    (office, since) = (signed_in("admin").open_tab("/account"), checkpoint())
    office.click("People")
    office.type("Their name", "ann")
    office.type("Their email", "ann@example.com")
    office.type("Their role", "staff")
    office.click("Invite")
    anonymous().send(Server.reset.set_password(mailed_code("ann", since), "a-password"))

    ann = signed_in("ann")
    expect ann.send(Server.people.list()).size == 2
    office.click("Make ann@example.com member")
    expect ann.send(Server.people.list()) fails e and e.kind is :forbidden
    office.click("Disable ann@example.com")
    expect ann.send(Server.people.list()) fails e and e.kind is :signed_out
  })
}

test "staff can't give a role, or change their equals or an admin" with scenarios {
  play(() => {
    ((ann, _), _) = (invited("ann", :staff), invited("bo", :staff))
    inviting = Server.people.invite("cy", "cy@example.com", :staff)
    expect ann.send(inviting) fails e and e.kind is :forbidden
    for person in ann.send(Server.people.list()) {
      expect ann.send(Server.people.set_disabled(person.id, true)) fails e and e.kind is :forbidden
    }
  })
}

test "an admin can disable another, even the first, but not themselves" with scenarios {
  play(() => {
    ((ann, ann_id), first) = (invited("ann", :admin), signed_in("admin"))
    ann.send(Server.people.set_disabled(id_of(ann, "admin"), true))
    expect first.send(Server.people.list()) fails e and e.kind is :signed_out
    expect ann.send(Server.people.set_disabled(ann_id, true)) fails e and e.kind is :forbidden
  })
}

test "deleting an invitation ends its link and frees its address" with scenarios, test_tabs {
  play(() => {
    (office, since) = (signed_in("admin").open_tab("/people"), checkpoint())
    office.type("Their name", "Di")
    office.type("Their email", "di@example.com")
    office.click("Invite")
    expect office.texts(css(".list small")) == ["admin", "member, invited"]
    link_code = mailed_code("di", since)

    office.click("Delete di@example.com")
    expect office.texts(css(".list small")) == ["admin"]
    expect anonymous().send(Server.reset.set_password(link_code, "a-password")) fails e
      and e.message == "This link has been used or has expired."

    wait(5m)
    expect Text(joined("di", "Di").send(Server.account.my_name())) == "Di"
  })
}

test "someone who is disabled and then enabled has their password and their seat"
    with scenarios, test_tabs {
  play(() => {
    code = start_game([joined("di", "Di"), joined("bo", "Bo")]).code
    (office, tab) = (signed_in("admin").open_tab("/people"), open_tab("/", browser: "phone"))
    office.click("Disable di@example.com")
    sign_in_by_form(tab, "di", "a-password")
    expect tab.is_visible("That account has been disabled.")

    wait(1s)
    office.click("Enable di@example.com")
    sign_in_by_form(tab, "di", "a-password")
    tab.visit("/hotels/{code}")
    expect tab.texts(css(".scores strong")) == ["Di (you)", "Bo"] and tab.is_visible("Resign")
  })
}
