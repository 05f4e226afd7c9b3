import test_tabs { css }
import server/scenarios
import ./bench
import ./curation
import ./lab { in_lab, member }
import ./main { play }

with scenarios, test_tabs

test "a researcher registers a block, and its number can't be used again" {
  play(() => {
    tab = member("rana").open("/blocks")
    expect tab.is_visible("No blocks have come in yet.")
    for number in [" wh-114 ", "Wh-114"] {
      tab.click("Register a block")
      tab.type("Field number", number)
      tab.type("Contents", "Skull")
      tab.type(css("dialog input[placeholder='Wadi Al-Hitan']"), "Fayum")
      tab.click("Register")
    }

    expect tab.is_visible("There's already a block WH-114.")
    tab.type("Field number", "WH-114/1")
    tab.click("Register")
    expect tab.is_visible("Use up to 20 letters, digits, hyphens or dots, as in WH-114.")
    tab.click("Cancel")
    expect tab.texts(css("tbody td"))
      == ["WH-114", "Skull", "Fayum", "rana", "0 of 1 finished", "WH-114", "0 h", "No specimen"]
  })
}

// Each row has the block's number, its progress, its open pieces and its hours.
fn progress_in(tab: test_tabs.BrowserTab) -> List<Text> {
  cells = tab.texts(css("tbody td"))
  cells.chunks(8).map(row => "{row[0]}: {row[4]} [{row[5]}] {row[6]}")
}

test "a block stays unfinished until all that came from it is, even through another's join" {
  in_lab(lab => {
    (block, other) = (lab.block_for(lab.mona, "A"), lab.block_for(lab.mona, "B"))
    lab.mona.log(block, 1)
    lab.mona.log(other, 2)
    (left, rest) = lab.mona.split(block)
    (right, rock) = lab.mona.split(rest)
    whole = lab.join(lab.mona, left, [right, other])
    lab.mona.log(whole, 4)
    lab.mona.send(Server.bench.hand_in(lab.seen(whole)))
    tab = lab.rana.open("/blocks")
    expect progress_in(tab)
      == ["B: 0 of 1 finished [Join 1] 6 h", "A: 0 of 2 finished [A/4 Join 1] 5 h"]

    lab.finish(whole)
    tab.reload()
    expect progress_in(tab) == ["B: Complete [] 6 h", "A: 1 of 2 finished [A/4] 5 h"]
    expect tab.texts(css(".stats .amount")) == ["1", "1"]

    lab.finish(rock, outcome: :matrix)
    tab.reload()
    expect tab.texts(css(".stats .amount")) == ["0", "2"]

    lab.hala.send(Server.curation.reopen(lab.seen(whole), "It has cracked."))
    tab.reload()
    expect progress_in(tab)
      == ["B: 0 of 1 finished [Join 1] 6 h", "A: 1 of 2 finished [Join 1] 5 h"]
  })
}
