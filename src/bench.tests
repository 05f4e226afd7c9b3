import random
import test_tabs { css }
import server/scenarios
import ./history
import ./lab { in_lab }

with scenarios

test "a piece is renamed by whoever has it, or by a curator" {
  in_lab(lab => {
    id = lab.block_for(lab.mona, "WH-1", "Skull")
    expect lab.karim.refusal(Server.bench.rename(id, Edit.of("Skull", "Rib")))
      == "WH-1 isn't on your bench. Ask the curator to assign it to you."
    _ = lab.mona.send(Server.bench.rename(id, Edit.of("Skull", "Jaw")))
    _ = lab.hala.send(Server.bench.rename(id, Edit.of("Jaw", "Left dentary")))
    expect lab.mona.send(Server.bench.rename(id, Edit.of("Jaw", "Rib"))) fails _
    expect lab.piece(id).name == "Left dentary"
  })
}

test "a block is split, and its parts are numbered on from each other" with test_tabs {
  in_lab(lab => {
    tab = lab.mona.open("/pieces/{lab.block_for(lab.mona, "WH-1")}")
    tab.click("Split")
    tab.type("Piece 1", "Jaw")
    tab.type("Piece 2", "A slip")
    for (field, name) in [("Piece 3", "Rib"), ("Piece 4", "Tooth")] {
      tab.click("Add a piece")
      tab.type(field, name)
    }

    tab.click("Remove piece 2")
    tab.click("Split into 3 pieces")
    expect tab.texts(css(".became a")) == ["WH-1/1 Jaw", "WH-1/2 Rib", "WH-1/3 Tooth"]
    expect tab.count(css(".piece-actions button")) == 0 and not tab.is_visible("Add note")

    tab.click(css(".became a", text: "WH-1/2 Rib"))
    tab.click("Split")
    tab.type("Piece 1", "Head")
    tab.type("Piece 2", "Shaft")
    tab.click("Split into 2 pieces")
    expect tab.texts(css(".became a")) == ["WH-1/4 Head", "WH-1/5 Shaft"]
    expect tab.texts(css(".history p"))
      == ["Mona split it into WH-1/4 and WH-1/5", "Mona split it from WH-1"]
  })
}

// The message at each of the split form's rows, or "" if it has none.
fn row_messages(tab: test_tabs.BrowserTab) -> List<Text> {
  List.filled_by(tab.count(css(".part-row")), at => {
    tab.texts(css(".part-row:nth-of-type({at + 1}) .field-error")).join("")
  })
}

const no_name = "Enter a name of up to 100 characters."

test "a row that holds only spaces stops a split, and the form keeps what was typed"
    with test_tabs {
  set_time_limit(2m)
  in_lab(lab => {
    id = lab.block_for(lab.mona, "WH-1")
    before = lab.rana.send(Server.history.of_piece(id))
    (at, blank) = each((1, " "), (0, "   "), (2, "\u{a0}"))
    var names: List<Text> = ["Jaw", "Scrap", "Rib"]
    name = replace(edit names[at], blank)
    tab = lab.mona.open("/pieces/{id}")
    tab.click("Split")
    tab.click("Add a piece")
    for i, typed in names { tab.type("Piece {i + 1}", typed) }
    tab.click("Split into 3 pieces")
    expect lab.piece(id).status is :on_bench
      and lab.rana.send(Server.history.of_piece(id)) == before
    expect row_messages(tab) == names.map(it => Text(if it == blank { no_name } else { "" }))
    expect [1, 2, 3].map(row => tab.value("Piece {row}")) == names

    tab.type("Piece {at + 1}", name)
    tab.click("Split into 3 pieces")
    expect tab.texts(css(".became a")) == ["WH-1/1 Jaw", "WH-1/2 Scrap", "WH-1/3 Rib"]
  })
}

const real_names: List<Text> = ["Jaw", "Jaw", "Rib, left", " Tooth ", "0", "ضلع"]
const blanks: List<Text> = ["", " ", "  ", "\t", "\u{a0}", "\u{3000}", "\u{200b}", "\u{feff} "]

test "a split makes a piece of each row, in order, or else marks the rows that stop it"
    with test_tabs {
  set_time_limit(3m)
  var dice = random.new(each(0..2))
  in_lab(lab => {
    for round in 0..4 {
      id = lab.block_for(lab.mona, "WH-{round}")
      tab = lab.mona.open("/pieces/{id}")
      tab.click("Split")
      var rows = List<Text>()
      for at in 0..3 + dice.below(4) {
        if at >= 2 { tab.click("Add a piece") }
        choices = if dice.below(3) == 0 { blanks } else { real_names }
        rows.push(choices[dice.below(choices.size)])
        tab.type("Piece {at + 1}", rows[at])
      }

      removed = dice.below(rows.size)
      tab.click("Remove piece {removed + 1}")
      _ = rows.remove(removed)

      // Each press is refused, until the last blank row has been given a name.
      while rows.find_where(it => blanks.has(it)) is some(at) {
        tab.click("Split into {rows.size} pieces")
        expect lab.piece(id).status is :on_bench
        expect row_messages(tab).map(it => not it.is_empty()) == rows.map(it => blanks.has(it))
        expect List.filled_by(rows.size, i => tab.value("Piece {i + 1}")) == rows
        rows[at] = "Scrap {at}"
        tab.type("Piece {at + 1}", rows[at])
      }

      tab.click("Split into {rows.size} pieces")
      expect lab.rana.send(Server.pieces.detail(id)).became.map(it => Text(it.name)) == rows
      tab.close()
    }
  })
}

test "a split makes 2 to 50 pieces" with test_tabs {
  set_time_limit(2m)
  in_lab(lab => {
    id = lab.block_for(lab.mona, "WH-1")
    tab = lab.mona.open("/pieces/{id}")
    tab.click("Split")
    expect tab.count(css(".part-row")) == 2
    expect tab.is_disabled("Remove piece 1") and tab.is_disabled("Remove piece 2")
    for _ in 0..48 { tab.click("Add a piece") }
    expect tab.is_disabled("Add a piece") and tab.is_visible("Split into 50 pieces")

    body = `{"id":1,"names":[NAMES]}`.replace("NAMES", List.filled(51, `"Rib"`).join(","))
    reply = lab.mona.client.post("/_calls/bench/split", body)
    expect reply.status() == 400
    expect reply.text_at("message") == "Split it into 2 to 50 pieces at a time."
    expect lab.piece(id).status is :on_bench
  })
}

test "only the person who has a piece splits it, and the parts stay with them" {
  in_lab(lab => {
    id = lab.block_for(lab.mona, "WH-1")
    for other in [copy lab.karim, copy lab.rana, copy lab.hala] {
      expect other.split(id) fails e and e.kind is :forbidden
    }

    expect lab.mona.client.post("/_calls/bench/split", `{"id":1,"names":["Jaw"]}`).status() == 400
    (jaw, rib) = lab.mona.split(id)
    expect lab.piece(jaw).holder == "Mona" and lab.piece(rib).status is :on_bench
  })
}
