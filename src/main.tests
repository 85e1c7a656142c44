// Scenes run the real main on a simulated network, disk and clock.
import test_tabs { css, open_tab, wait }
import server/scenarios
import ./helpers/accounts { joined }  // so that stet eval has it

// Starts the server and runs a scene.
pub fn play(scene: fn()) { scenarios.run(main, settings: scene_settings(), scene) }

// The server's settings in every scene: a first admin, and a simulated mail relay.
pub fn scene_settings() -> List<Text> {
  [
    "ADMIN_EMAIL=admin@example.com",
    "ADMIN_PASSWORD=a-password",
    "SMTP={scenarios.mail_relay_address("smtp")}",
    "MAIL_FROM=app@example.com",
    "SITE_URL=https://app.example",
  ]
}

test "a visitor watches the cards at work, and then tries them" with scenarios, test_tabs {
  play(() => {
    tab = open_tab("/")
    wait(7s)
    expect tab.texts(css(".window.occupied")) == ["48", "30", "12", "20", "4", "6"]

    tab.click("How to play")
    for _ in 0..2 { tab.click(css("[data-card=double]")) }
    expect tab.texts(css(".window.occupied")) == ["36", "20", "4", "8"]
    expect tab.texts(css(".room-number")) == ["56", "92"]

    // The first guest is then in room 2^64 + 1, which a browser's own numbers would round.
    for _ in 2..64 { tab.click(css("[data-card=double]")) }
    tab.click(css("[data-card=next_door]"))
    expect tab.texts(css(".room-number"))[0] == "18,446,744,073,709,551,617"
    tab.click("Start over")
    for card in ["next_door", "next_door", "double"] { tab.click(css("[data-card={card}]")) }
    expect tab.texts(css(".window.occupied"))[0] == "50" and tab.count(css(".room-number")) == 0
    tab.click(css("[data-card=next_door]"))
    expect tab.texts(css(".room-number")) == ["51"]
  })
}
