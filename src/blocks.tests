import test_tabs { css }
import server/scenarios
import ./account { joined }
import ./main { play }

with scenarios, test_tabs

test "a researcher registers a block, and its number can't be used again" {
  play(() => {
    tab = joined("rana").open_tab("/blocks")
    expect tab.is_visible("No blocks have come in yet.")
    for number in [" wh-114 ", "Wh-114"] {
      tab.click("Register a block")
      tab.type("Field number", number)
      tab.type("Contents", "Skull")
      tab.type(css("dialog input[placeholder='Wadi Al-Hitan']"), "Fayum")
      tab.click("Register")
    }

    expect tab.is_visible("There's already a block WH-114.")
    tab.type("Field number", "WH-114/1")
    tab.click("Register")
    expect tab.is_visible("Use up to 20 letters, digits, hyphens or dots, as in WH-114.")
    tab.click("Cancel")
    expect tab.texts(css("tbody td")) == ["WH-114", "Skull", "Fayum", "rana"]
  })
}
