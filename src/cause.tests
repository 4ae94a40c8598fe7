import random
import ./samples { Planted, at_hour, sheets_with, short_sheet }

fn ids_of(sheets: [Sheet]) -> List<Text> { find_causes(sheets, []).map(found => found.id()) }

// Copies of one page, of which each machine made one.
fn copies_by(found: [(Str, Str)]) -> List<Sheet> {
  found.map(((machine, cells)) => short_sheet(machine, "tale", 7, "⠇⠇", cells))
}

test "ids are the same in every release, since dismissals are saved under them" {
  expect ids_of(sheets_with(:line, "xxx")) == ["6a5925d2b29816a9a70d88125fb049ca"]
  expect ids_of(copies_by([("east", "⠃⠇"), ("west", "⠃⠇")])) == ["051b4bf2b34d95d3355a06b782fcb177"]
}

test "clear checks don't change a fault's id, and nor does the order of the checks" {
  sheets = sheets_with(each(Planted.all), "..x.x.x" + ".".repeat(30))
  var shuffled = copy sheets, luck = random.new(1)
  luck.shuffle(edit shuffled)
  expect ids_of(shuffled).size == 1
  expect ids_of(shuffled) == ids_of([sheets[2], sheets[4], sheets[6]])
}

test "a fault's id changes with its sheets, and with the wrong cells on each" {
  planted = each(Planted.all)
  histories = ["x.x.x", "x.x.xx", "x..xx", "xox.x", "x.xox", "xxx.x"]
  ids = histories.flat_map(history => ids_of(sheets_with(planted, history)))
  expect ids.size == histories.size and Set.of(ids).size == ids.size
}

test "different faults of the same sheets have different ids" {
  ids = Planted.all.flat_map(planted => ids_of(sheets_with(planted, "xxx")))
  expect ids.size == 5 and Set.of(ids).size == 5
}

test "a transcription mistake's id changes with a new wrong copy or cell, and not a right one" {
  both = copies_by([("east", "⠃⠇"), ("west", "⠃⠇")])
  expect ids_of(both + copies_by([("north", "⠇⠅")])) == ids_of(both)
  expect ids_of(both + copies_by([("north", "⠃⠇")])) != ids_of(both)
  expect ids_of(copies_by([("east", "⠃⠃"), ("west", "⠃⠃")])) != ids_of(both)
}

test "a transcription mistake's id changes if as many cells on each copy make more mistakes" {
  (one, two) = (copies_by([("a", "⠃⠇"), ("b", "⠃⠇")]), copies_by([("c", "⠃⠇"), ("d", "⠃⠇")]))
  expect ids_of(one + two) != ids_of(one + copies_by([("c", "⠇⠃"), ("d", "⠇⠃")]))
}

// Whether a correction at hour 1 is confirmed by this sheet of hour 2.
fn is_confirmed_by(take later: Sheet, corrected: repair.Target = :source("tale", 7)) -> Bool {
  later.id.embossed_at = at_hour(2)
  correction = Repair { target: corrected, at: at_hour(1), manager: "meg", note: none }
  [found] = find_causes(copies_by([("east", "⠃⠇"), ("west", "⠃⠇")]) + [later], [correction]) else {
    panic("there's one cause")
  }

  found.outcome().repaired_at == at_hour(1)
}

test "any copy that's right where a page's mistakes were confirms its correction" {
  expect is_confirmed_by(short_sheet("north", "tale", 7, "⠇⠇", each("⠇⠇", "⠇⠃")))
  expect not is_confirmed_by(short_sheet("north", "tale", 7, "⠇⠇", each("⠃⠇", "⠅⠇")))
  expect not is_confirmed_by(short_sheet("north", "tale", 8, "⠇⠇", "⠇⠇"))
  expect not is_confirmed_by(short_sheet("north", "poem", 7, "⠇⠇", "⠇⠇"))
}

// A cell of a line of 12, and what was found there.
data Slip { at: Size, found: braille.Dots } where at < 12
type Slips = List<Slip> where it.size <= 5

test "a copy confirms a correction just when it's right where the mistake was, and isn't ruined" (
  slips: Slips,
  is_ruined: Bool,
) {
  var later = short_sheet("north", "tale", 7, "⠇".repeat(12), "⠇".repeat(12))
  later.cells.edit_value(cells => {
    for slip in slips { cells[slip.at].found = slip.found }
    if is_ruined {
      for edit cell in cells[6..] { cell.found = 0 }
    }
  })

  expect is_confirmed_by(later) == not (is_ruined or later.cells.value[0].is_wrong())
}

test "only a correction of its own page covers a transcription mistake" {
  other = each(repair.Target.source("tale", 8), :source("poem", 7), :machine("east", :all))
  expect not is_confirmed_by(short_sheet("east", "tale", 7, "⠇⠇", "⠇⠇"), other)
}
