// These compare the totals with a slow, plain version, on families that split and rejoin at random.
import time
import ../share/status { Outcome }
import ../share/work { Stint }
import ./records { Entry, Finish, Piece, Strike }

// Each number picks one of the open pieces.
type Step = block | split(u8) | join(u8, u8) | finish(u8, Outcome) | log(u8, Stint, is_struck: Bool)

fn lab_after(steps: [Step]) -> State {
  var db = State {}
  add(edit db, [])
  for step in steps {
    open = db.pieces.all_with_key(it => it.is_open, true).keys()
    next = db.pieces.size() + 1
    match step {
      _ if open.is_empty() => add(edit db, [])
      :block => add(edit db, [])
      :split(pick) => {
        id = open[pick % open.size]
        for _ in 0..2 { add(edit db, [id]) }
        expect db.pieces.update(id, it => it.stage = :split([next, next + 1]))
      }
      :join(first, second) => {
        parts = [open[first % open.size], open[second % open.size]]
        if parts[0] == parts[1] { continue }
        add(edit db, parts)
        for id in parts {
          expect db.pieces.update(id, it => it.stage = :joined(next, 1))
        }
      }
      :finish(pick, outcome) => {
        finish = Finish { outcome, catalog_number: "", at: Moment.epoch() }
        expect db.pieces.update(open[pick % open.size], it => it.stage = :finished(copy finish))
      }
      :log(pick, hours, is_struck) => log(edit db, open[pick % open.size], hours, is_struck)
    }
  }

  db
}

fn add(edit db: State, parents: [PieceId]) {
  id = db.pieces.size() + 1
  db.pieces.insert(id, Piece { label: "{id}", name: "Piece", parents })
}

fn log(edit db: State, id: PieceId, hours: Stint, is_struck: Bool) {
  at = Moment.epoch()
  var entry = Entry {
    by: "mona",
    day: time.date(at),
    hours,
    method: :acid,
    note: "",
    logged_at: at,
  }

  if is_struck { entry.strike = Strike { by: "mona", at, reason: "Wrong" } }
  db.entries.insert((id, db.entries.size()), entry)
}

// For each piece, this says whether it's `ancestor` or came from it. Parents come before their
// children, so one pass is enough.
fn comes_from(db: State, ancestor: PieceId) -> Set<PieceId> {
  var found = Set<PieceId>()
  for (id, piece) in db.pieces.all().to_list() {
    if id == ancestor or piece.parents.any(parent => found.has(parent)) { found.add(id) }
  }

  found
}

// The pieces that are open, or are finished bones.
fn fossils(db: State) -> List<PieceId> {
  db.pieces.all().keys().filter(id => match db.pieces.get(id)?.stage {
    some(:working | :handed_in) => true
    some(:finished(finish)) => finish.outcome is :bone
    else => false
  })
}

test "each entry counts once toward each piece that came from its own" (steps: List<Step>) {
  db = lab_after(steps[..min(steps.size, 40)])
  sharers = fossils(db)
  for id in sharers {
    var expected: Hours = 0, expected_shared: Hours = 0
    for ((logged_on, _), entry) in db.entries.all().to_list() {
      heirs = comes_from(db, logged_on)
      if entry.strike is not none or not heirs.has(id) { continue }
      expected += entry.hours
      if sharers.any(other => other != id and heirs.has(other)) { expected_shared += entry.hours }
    }

    expect (total(db, id), shared(db, id)) == (expected, expected_shared)
  }
}

test "a closed piece shares the entries that its side branches count too, unless they're matrix" (
  steps: List<Step>,
) {
  db = lab_after(steps[..min(steps.size, 25)])
  for id in db.pieces.all_with_key(it => it.is_open, false).keys() {
    own_heirs = comes_from(db, id)
    aside = db.pieces.all().keys().filter(it => {
      heirs = comes_from(db, it)
      not own_heirs.has(it) and not heirs.has(id) and fossils(db).any(fossil => heirs.has(fossil))
    })

    var expected: Hours = 0
    for ((logged_on, _), entry) in db.entries.all().to_list() {
      heirs = comes_from(db, logged_on)
      if entry.strike is none and heirs.has(id) and aside.any(other => heirs.has(other)) {
        expected += entry.hours
      }
    }

    expect shared(db, id) == expected
  }
}

test "a piece's descent is whatever came from it" (steps: List<Step>) {
  db = lab_after(steps[..min(steps.size, 40)])
  for id in db.pieces.all().keys() {
    expect lineage.descent(db, id).sorted() == comes_from(db, id).keys()
  }
}

test "a piece that's split and rejoined 200 times has every hour once, and shares none" {
  steps: List<Step> = [
    :log(0, 1, false), :split(0), :log(0, 2, false), :log(1, 4, false), :join(0, 1),
  ]
  db = lab_after(List.filled(200, steps).flat_map(it => it))
  expect (total(db, 601), shared(db, 601)) == (1_400, 0)
}
