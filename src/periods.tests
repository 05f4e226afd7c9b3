import calls { Edit }
import test_tabs { BrowserTab, css }
import server/scenarios { anonymous }
import ../share/work { Hours }
import ./dorudon { prepare_dorudon }
import ./field_records
import ./hours { Work }
import ./lab { Person, in_lab, work_of }

with scenarios, test_tabs

// Returns the period's hours, and then each person's.
fn show(tab: BrowserTab, first: Str, last: Str) -> List<Text> {
  tab.type("First day", first)
  tab.type("Last day", last)
  tab.click("Show this period")
  tab.texts(css(".period .amount, .by-who li"))
}

// The rows that the link on the screen gives, after the headings.
fn downloaded(person: Person, tab: BrowserTab) -> List<Text> {
  address = tab.attribute("Download CSV", "href") else panic("it's a link")
  person.client.get(address).body.lines()[1..].map(line => Text(line))
}

test "a period has both its first and its last day, and leaves the portions as they are" {
  in_lab(lab => {
    whale = prepare_dorudon(lab)
    lab.mona.log(lab.block_for(lab.mona, "WH-3"), 8, day: "2026-12-15")
    lab.hala.send(lab.lowering(whale.first, 1, 5.01, "The bench book says so"))
    person = each(lab.mona, lab.rana)
    tab = person.open("/specimens/{whale.id}")
    shown = tab.texts(css(".heirs td"))
    expect tab.texts(css(".period .amount, .by-method li")) == ["15.01 h", "Air scribe 15.01 h"]

    expect show(tab, "2026-12-01", "2026-12-31") == ["11.01 h", "Mona 7.01 h", "Karim 4 h"]
    expect tab.texts(css(".heirs td")) == shown
    expect downloaded(person, tab) == [
      "2026-12-01,WH-1,Mona,Air scribe,,10.00,5.01,Lowered to 5.01 h by Hala: The bench book says so",
      "2026-12-02,WH-2,Karim,Air scribe,,4.00,4.00,",
      "2026-12-31,WH-1/1,Mona,Air scribe,,2.00,2.00,",
    ]

    expect show(tab, "2027-01-01", "") == ["4 h", "Mona 4 h"] and downloaded(person, tab).size == 2
    expect tab.texts(css(".heirs td")) == shown
    expect show(tab, "", "2026-12-01") == ["5.01 h", "Mona 5.01 h"]
    expect show(tab, "2026-12-02", "2026-12-02") == ["4 h", "Karim 4 h"]
    expect show(tab, "2026-12-03", "2026-12-30") == ["0 h"] and downloaded(person, tab).is_empty()

    lab.hala.send(lab.striking(whale.second, 1, "Wrong block"))
    expect show(tab, "2026-12-01", "2026-12-31") == ["7.01 h", "Mona 7.01 h"]
    rows = downloaded(person, tab)
    expect rows.size == 3
    expect rows[1] == "2026-12-02,WH-2,Karim,Air scribe,,4.00,0.00,Struck out by Hala: Wrong block"
    tab.reload()
    expect tab.value("Last day") == "2026-12-31" and tab.texts(css(".period .amount")) == ["7.01 h"]
    tab.visit("/specimens/0")
    expect downloaded(person, tab) == ["2026-12-15,WH-3,Mona,Air scribe,,8.00,8.00,"]
  })
}

test "a last day before the first is refused, with a message beside it" {
  in_lab(lab => {
    tab = lab.rana.open("/specimens/0")
    _ = show(tab, "2026-12-02", "2026-12-01")
    expect tab.has_text(css(".days > :last-child"), "The last day can't be before the first.")
    expect tab.attribute("Last day", "aria-invalid") == "true" and tab.is_visible("All time")
    reply = lab.rana.client.get("/specimens/0/hours.csv?first=2026-12-02&last=2026-12-01")
    expect reply.status() == 400
  })
}

test "the spreadsheet has the oldest day first, runs no formula, and is only for members" {
  in_lab(lab => {
    block = lab.block_for(lab.mona, "WH-1")
    _ = lab.rana.send(Server.field_records.set_find_spot(block, Edit.of("", "29.27 N")))
    lab.mona.send(Server.hours.log(block, Work { ..work_of(3), method: :acid, note: "=1+1" }))
    lab.mona.log(block, 1, day: "2026-01-05")
    for hours in [2, 1] {
      lab.hala.send(lab.lowering(block, 1, Hours.units(hours * 100), "Slip"))
    }

    lab.hala.send(lab.striking(block, 1, "Twice"))
    expect lab.hala.client.get("/specimens/0/hours.csv").body.lines() == [
      "Day,Piece,Person,Method,Note,Hours first logged,Hours now,Corrections",
      "2026-01-05,WH-1,Mona,Air scribe,,1.00,1.00,",
      `"2027-03-01","WH-1","Mona","Acid bath","'=1+1","3.00","0.00","Lowered to 2 h by Hala: Slip; Lowered to 1 h by Hala: Slip; Struck out by Hala: Twice"`,
    ]
    expect anonymous().get("/specimens/0/hours.csv").status() == 401
    expect lab.rana.client.get("/specimens/1/hours.csv").status() == 404
  })
}
