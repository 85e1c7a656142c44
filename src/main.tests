// Scenes run the real main on a simulated network, disk and clock.
import test_tabs { css, open_tab, wait }
import server/scenarios
import ./helpers/accounts { join_by_form, joined }  // `joined` is for stet eval.

// Starts the server and runs a scene.
pub fn play(scene: fn()) { scenarios.run(main, settings: scene_settings(), scene) }

// The server's settings in every scene: a first admin, and a simulated mail relay.
pub fn scene_settings() -> List<Text> {
  [
    "ADMIN_EMAIL=admin@example.com",
    "ADMIN_PASSWORD=a-password",
    "SMTP={scenarios.mail_relay_address("smtp")}",
    "MAIL_FROM=app@example.com",
    "SITE_URL=https://app.example",
  ]
}

test "a visitor watches the cards at work, and then tries them" with scenarios, test_tabs {
  play(() => {
    tab = open_tab("/")
    wait(7s)
    expect tab.texts(css(".window.occupied")) == ["48", "30", "12", "20", "4", "6"]

    tab.click("How to play")
    for _ in 0..2 { tab.click(css("[data-card=double]")) }
    expect tab.texts(css(".window.occupied")) == ["36", "20", "4", "8"]
    expect tab.texts(css(".room-number")) == ["56", "92"]

    // The first guest is then in room 2^64 + 1, which a browser's own numbers would round.
    for _ in 2..64 { tab.click(css("[data-card=double]")) }
    tab.click(css("[data-card=next_door]"))
    expect tab.texts(css(".room-number"))[0] == "18,446,744,073,709,551,617"
    tab.click("Start over")
    for card in ["next_door", "next_door", "double"] { tab.click(css("[data-card={card}]")) }
    expect tab.texts(css(".window.occupied"))[0] == "50" and tab.count(css(".room-number")) == 0
    tab.click(css("[data-card=next_door]"))
    expect tab.texts(css(".room-number")) == ["51"]
  })
}

test "a newcomer plays a first turn against a robot, as README.md says" with scenarios, test_tabs {
  play(() => {
    tab = open_tab("/")
    join_by_form(tab, "Ann")
    for button in ["Open the doors", "Add a robot", "Deal the lucky numbers"] {
      wait(1s)
      tab.click(button)
    }

    wait(4s)
    expect tab.is_visible("Your turn") and tab.count(css(".window.lucky")) == 3
    card = copy tab.texts(css(".playing-card strong"))[0]
    tab.click(css(".playing-card:first-child"))
    tab.click("Check into room 1")
    tab.click("Ring the bell")
    expect tab.texts(css(".logbook li"))[0] == "You played {card} and took room 1."
    expect tab.is_visible("Cantor's turn")
  })
}
