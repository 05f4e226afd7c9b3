import test_tabs { css }
import server/scenarios
import ./lab { in_lab }

with scenarios, test_tabs

// The hours are powers of two, so a total says exactly which entries it has.
test "a rejoined piece's screen counts each entry in its ancestry once" {
  set_time_limit(2m)
  in_lab(lab => {
    (block, other) = (lab.block_for(lab.mona, "A"), lab.block_for(lab.karim, "B"))
    lab.mona.log(block, 0.25, day: "2027-02-01")
    lab.karim.log(other, 0.5, day: "2027-02-02")
    (left, right) = lab.mona.split(block)
    lab.mona.log(left, 1, day: "2027-02-04")
    lab.mona.log(right, 2, day: "2027-02-03")
    (kept, chip) = lab.karim.split(other)
    lab.karim.log(kept, 4, day: "2027-02-05")
    lab.karim.log(chip, 8, day: "2027-02-06")
    whole = lab.join(lab.mona, left, [right, kept])
    lab.mona.log(whole, 16, day: "2027-02-07")

    tab = lab.rana.open("/pieces/{whole}")
    expect tab.texts(css(".stats .amount")) == ["23.75 h", "16 h", "7.75 h", "0.5 h", "23.5 h"]
    expect tab.texts(css(".ledger td:nth-child(2)")) == ["Join 1", "B/1", "A/1", "A/2", "B", "A"]
    expect tab.texts(css(".ledger td:nth-child(5)"))
      == ["16 h", "4 h", "1 h", "2 h", "0.5 h", "0.25 h"]
    expect tab.texts(css(".by-who li")) == ["Mona 19.25 h", "Karim 4.5 h"]
    expect tab.attribute(css(".by-who li:last-child .bar"), "style")?.contains(" 23%") == true

    // A curator can lower or strike out any entry. Its author can only strike out the open piece's.
    for (person, buttons) in [
      (copy lab.rana, 0),
      (copy lab.karim, 0),
      (copy lab.mona, 1),
      (copy lab.hala, 12),
    ] {
      expect person.open("/pieces/{whole}").count(css(".ledger td button")) == buttons
    }
  })
}

test "a preparator logs hours, and strikes out a slip" {
  in_lab(lab => {
    tab = lab.mona.open("/pieces/{lab.block_for(lab.mona, "WH-1")}")
    expect tab.is_visible("No hours have been logged yet.")
    tab.click("Log hours")
    tab.type("Hours spent", "150")
    tab.click("Save hours")
    expect tab.is_visible("Enter more than 0 hours, and up to 24.")
    tab.type("Hours spent", "15")
    tab.click("Save hours")
    tab.click("Log hours")
    tab.type("Hours spent", "1.5")
    tab.type("Method", "Acid bath")
    tab.click("Save hours")
    expect tab.texts(css(".by-method li")) == ["Air scribe 15 h", "Acid bath 1.5 h"]

    tab.click("Strike out 15 h on WH-1, Mar 1, 2027")
    tab.type("What's wrong with it", "I missed the point.")
    tab.click("Strike it out")
    expect tab.texts(css(".stats .amount")) == ["1.5 h", "1.5 h", "0 h", "0 h", "1.5 h"]
    expect tab.texts(css(".by-method li")) == ["Acid bath 1.5 h"]
    expect tab.texts(css(".ledger del")) == ["15 h"]
    expect tab.is_visible("Struck out by Mona: I missed the point.")
  })
}

test "the timesheet has each month's entries, and adds up those that match" {
  in_lab(lab => {
    (block, other) = (lab.block_for(lab.mona, "A"), lab.block_for(lab.karim, "B"))
    lab.mona.log(block, 16, day: "2027-02-10")
    lab.mona.send(lab.striking(block, 1, "Wrong"))
    lab.mona.log(block, 1, day: "2027-01-31")
    lab.mona.log(block, 2, day: "2027-02-01")
    lab.karim.log(other, 4, day: "2027-02-28")
    lab.karim.log(other, 8, day: "2027-03-01")
    _ = lab.mona.split(block)

    tab = lab.rana.open("/hours")
    expect tab.texts(css(".stats .amount")) == ["8 h"]
    tab.click("Previous month")
    expect tab.texts(css("h1")) == ["Hours in February 2027"]
    expect tab.texts(css(".ledger td:first-child"))
      == ["Feb 28, 2027", "Feb 10, 2027", "Feb 1, 2027"]
    expect tab.texts(css(".stats .amount")) == ["6 h"]
    expect tab.texts(css(".by-who li")) == ["Karim 4 h", "Mona 2 h"]
    tab.type("Search", "mona")
    expect tab.texts(css(".stats .amount")) == ["2 h"]

    tab.visit("/hours?month=2020-06")
    expect tab.is_visible("No hours were logged for this month.")
  })
}
