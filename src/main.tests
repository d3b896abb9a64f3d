// Scenes run the real main on a simulated network, disk and clock.
import test_tabs { css, open_tab }
import server/scenarios
import ./scene_steps { sign_in_by_form, signed_in }  // `signed_in` is for stet eval.

// Starts the server and runs a scene.
pub fn play(scene: fn()) {
  settings: [Str] = [
    "ADMIN_EMAIL=admin@example.com",
    "ADMIN_PASSWORD=a-password",
    "SMTP={scenarios.mail_relay_address("smtp")}",
    "MAIL_FROM=app@example.com",
    "SITE_URL=https://app.example",
  ]

  scenarios.run(main, settings: settings, scene)
}

test "README.md's example goes from an empty school to a first handover" with scenarios, test_tabs {
  play(() => {
    tab = open_tab("/")
    sign_in_by_form(tab, "admin", "a-password")
    tab.click("School")
    tab.type("School name", "Elm Row")
    tab.type("Time zone", "Europe/London")
    tab.click("Save")

    for (household, guardian) in [("Diaz home", "Ana Diaz"), ("Stone home", "Ben Stone")] {
      tab.click("Households")
      tab.click("Add a household")
      tab.type("Household name", household)
      tab.click("Add")
      tab.click("Add a guardian")
      tab.type("Full name", guardian)
      tab.click("Add")
    }

    tab.click("Children")
    tab.click("Add a child")
    tab.type("Child's name", "Mia")
    tab.type("Class name", "Robins")
    tab.type("First household", "Diaz home")
    tab.type("Second household", "Stone home")
    tab.type("Whose weeks", "Diaz home this week, then alternating")
    tab.click("Add")

    tab.click("Gate")
    tab.click(css(".tile h2", text: "Mia"))
    expect tab.texts(css(".allowed strong")) == ["Ana Diaz"]
    expect tab.texts(css(".refused strong, .refused .reason"))
      == ["Ben Stone", "Today belongs to the other household."]

    tab.click("Hand over to Ana Diaz")
    tab.click("Yes, hand over")
    expect tab.is_visible("1 of 1 gone home")
    tab.click("Log")
    expect tab.texts(css("tbody td"))[1..4] == ["Mia", "Collected", "Ana Diaz (guardian)"]
  })
}
