import random
import ./books { Layout, book }
import ./braille { Cell, Dots }
import ./pattern { Pattern }
import ./repair
import ./samples {
  Planted, dot_3, every_dot, find_faults, full_sheets, losing, sheets_with, top_dots,
}
import ./window { Window }

// Each fault's machine, pattern, and first and last page.
fn faults(sheets: [Sheet]) -> List<(Text, Pattern, Int, Int)> {
  find_faults(sheets).map(it => (it.machine, it.pattern, it.first_seen.page, it.last_seen.page))
}

test "a dead pin is blamed on its own machine, whatever order the checks come in" {
  east = full_sheets("east", "tale", 12, (page, cell) => losing(dot_3, cell, page >= 5))
  west = full_sheets("west", "tale", 12, (_, cell) => cell.found)
  var sheets = east + west, luck = random.new(1)
  luck.shuffle(edit sheets)
  expect faults(sheets) == [("east", :missing_dot(3), 5, 12)]
}

test "a stuck pin and three dead ones are each found" {
  expect faults(full_sheets("east", "tale", 4, (_, cell) => cell.found | 0b100_000))
    == [("east", :extra_dot(6), 1, 4)]
  dead = faults(full_sheets("east", "tale", 4, (_, cell) => losing(0b000_111, cell, true)))
  expect dead.size == 3
  for dot in 1..=3 { expect dead.has(("east", :missing_dot(dot), 1, 4)) }
}

test "feed trouble that clips the top of a line isn't blamed on those pins" {
  sheets = full_sheets("east", "tale", 10, (_, cell) => losing(top_dots, cell, cell.line == 1))
  expect faults(sheets) == [("east", :line(1), 1, 10)]
}

test "feed trouble is told apart from a pin that fails at the same time" {
  sheets = full_sheets("east", "tale", 20, (page, cell) => {
    losing(every_dot, cell, 8 <= page <= 12 and cell.line == 25) & ~dot_3
  })

  expect faults(sheets) == [("east", :line(25), 8, 12), ("east", :missing_dot(3), 1, 20)]
}

test "source mistakes aren't blamed on a machine, even where they follow a place and a dot" {
  east = full_sheets("east", "tale", 10, (_, cell) => losing(dot_3, cell, cell.line == 1))
  west = full_sheets("west", "tale", 10, (_, cell) => losing(dot_3, cell, cell.line == 1))
  expect not faults(east).is_empty()
  expect faults(east + west).is_empty()
}

test "a pin that's repaired and fails again is two faults" {
  sheets =
    full_sheets("east", "tale", 30, (page, cell) => losing(dot_3, cell, page <= 3 or page >= 25))
  expect faults(sheets) == [("east", :missing_dot(3), 1, 3), ("east", :missing_dot(3), 25, 30)]
}

test "one blank page doesn't hide a weak pin, or split it in two" {
  var luck = random.new(1)
  sheets = full_sheets("east", "tale", 11, (page, cell) => {
    if page == 6 { 0 } else { losing(dot_3, cell, luck.below(30) == 0) }
  })

  expect faults(sheets) == [("east", :missing_dot(3), 1, 11)]
}

test "pages that are bad all over are reported, though they follow no pin or place" {
  sheets = full_sheets("east", "tale", 8, (page, cell) => losing(every_dot, cell, 3 <= page <= 6))
  expect faults(sheets) == [("east", :unexplained, 3, 6)]
}

// Whatever the fault's strength, and though few pages are checked, the window has to take in every
// page that it spoiled, apart from bad luck. The seeds are fixed, so this never fails by chance.
test "a planted pin is found among stray errors, and its window takes in every page that it spoiled" {
  var luck = random.new(u64(each(0..10)))
  (one_in, start) = (1 + luck.below(20), 10 + luck.below(20))
  sheets = full_sheets("east", "tale", 80, (page, cell) => {
    stray: Dots = if luck.below(2_000) == 0 { u8(1) << luck.below(6) } else { 0 }
    losing(dot_3, cell, start <= page < start + 30 and luck.below(one_in) == 0) ^ stray
  })

  checked = sheets.filter(sheet => sheet.id.page % 4 == 0)
  found = find_faults(checked)
  expect found.map(it => it.pattern) == [:missing_dot(3)]
  expect sheets[start - 1..start + 29].all(sheet => found[0].window.has(sheet.id))
  expect not found[0].window.has(sheets[0].id) and not found[0].window.has(sheets[79].id)
}

// How many clear checks lie between two that show a fault. None is ten times another, so no pause
// is long enough to suggest that the fault has gone.
type Pause = Int where 5 <= it <= 49
type Pauses = List<Pause> where 4 <= it.size <= 12

// Multiplies every pause, up to nearly the 200 pages that sightings may be apart.
type Rarity = Int where 1 <= it <= 4

test "whatever keeps coming back is one fault, and no unchecked page is let off" (
  pauses: Pauses,
  rarity: Rarity,
) {
  fault = each(Planted.all)

  // Each `?` is a page that nobody checks.
  history = pauses.map(pause => "?" + ".?".repeat(rarity * pause)).join("x")
  sheets = sheets_with(fault, history)
  checked = sheets.filter(sheet => history[sheet.id.page - 1] != '?')
  found = find_faults(checked)
  expect sheets.all(sheet => found.any(it => it.window.has(sheet.id)))
  expect found.map(it => it.pattern) == [fault.pattern()]
}

test "a fault on one page in ten, at random, is one fault that takes in every unread volume" {
  var luck = random.new(u64(each(0..5))), history = ""
  for _ in 0..1_000 {
    history.push(if luck.below(10) == 0 { 'x' } else { '.' })
  }

  fault = each(Planted.all)
  sheets = sheets_with(fault, history)
  checked = sheets.filter(sheet => (sheet.id.page - 1) / 100 is 1 | 4 | 7)
  found = find_faults(checked)
  expect found.map(it => it.pattern) == [fault.pattern()]
  expect sheets.all(sheet => found[0].window.has(sheet.id))
}

// A page that loses some lines in a row, after this many clear pages. If `follows_smudges`, the
// middle three of those have a few errors each, which are a cause of their own.
data Ruin { pause: u8, first_line: Int, lines: Int, follows_smudges: Bool }
  where pause <= 200 and 1 <= first_line <= 22 and 4 <= lines <= 26 - first_line

type Ruins = List<Ruin> where 3 <= it.size <= 6

test "three or more ruined pages that count together are each in a cause, whatever they lost" (
  ruins: Ruins,
) {
  var ruined = Map<Int, Ruin>(), smudged = Set<Int>(), last_page = 0
  for ruin in ruins {
    middle = last_page + Int(ruin.pause) / 2
    if ruin.follows_smudges and ruin.pause >= 4 { smudged.extend([middle - 1, middle, middle + 1]) }
    last_page += Int(ruin.pause) + 1
    ruined[last_page] = ruin
  }

  sheets = full_sheets("east", "tale", last_page, (page, cell) => {
    if ruined.get(page) is some(ruin) {
      return losing(every_dot, cell, 0 <= Int(cell.line) - ruin.first_line < ruin.lines)
    }

    losing(every_dot, cell, smudged.has(page) and (page + cell.line) % 40 + 1 == cell.column)
  })

  found = find_faults(sheets)

  // Lines that keep being lost are feed trouble, and then the rest may not ruin their page.
  var groups = List<List<Int>>()
  for page in ruined.keys() {
    others = found.filter(it => it.pattern is not :unexplained and it.takes_in(page))
    cells = sheets[page - 1].cells.value
    wrong = cells.count(cell => cell.is_wrong() and not others.any(it => it.pattern.shows_in(cell)))
    if 10 * wrong < cells.count(cell => cell.expected != 0) { continue }
    if edit groups.last() is some(group) and page - group[group.size - 1] <= 201 {
      group.push(page)
    } else {
      groups.push([page])
    }
  }

  for page in groups.filter(group => group.size >= 3).flat_map(group => group) {
    expect found.any(it => it.pattern is :unexplained and it.takes_in(page))
  }
}

fn Fault.takes_in(self, page: Int) -> Bool { @first_seen.page <= page <= @last_seen.page }

test "pages whose lost lines are feed trouble aren't ruined, so a fourth is alone" {
  sheets = full_sheets("east", "tale", 4, (page, cell) => {
    losing(every_dot, cell, if page <= 3 { cell.line <= 4 } else { 5 <= cell.line <= 8 })
  })

  expect faults(sheets).size == 4 and faults(sheets).all(it => it.1 is :line(1..=4) and it.3 == 3)
}

const dot_6: Dots = 0b100_000

// Expects one fault in a book of 140 pages, whose window takes in pages 61 to 80 but not the ends.
fn expect_one_fault(sheets: [Sheet], expected: Pattern) {
  found = find_faults(sheets)
  expect found.map(it => it.pattern) == [expected]
  expect sheets[60..80].all(sheet => found[0].window.has(sheet.id))
  expect not found[0].window.has(sheets[0].id) and not found[0].window.has(sheets[139].id)
}

test "in a book, each dead pin is found, and bounded by the nearest clear pages" {
  dot = each(1..7)
  sheets = book(
    each(Layout.all),
    dot,
    20,
    (page, cell) => losing(u8(1) << (dot - 1), cell, 6 <= page <= 13),
  )
  found = find_faults(sheets)
  expect found.map(it => (it.pattern, it.window.clear_before?.page, it.window.clear_after?.page))
    == [(:missing_dot(dot), some(5), some(14))]
}

test "in a book, a weak pin is found though its dot is rare, and isn't taken for a place" {
  (layout, one_in, seed) = (each(Layout.all), each(3, 10), each(0..4))
  var luck = random.new(u64(100 + seed))
  sheets = book(
    layout,
    seed,
    140,
    (page, cell) => losing(dot_6, cell, 61 <= page <= 80 and luck.below(one_in) == 0),
  )
  expect_one_fault(sheets, :missing_dot(6))
}

test "in a book, feed trouble is found at ragged lines and at the margin" {
  place = each(Pattern.line(1), Pattern.line(25), Pattern.column(1), Pattern.column(18))
  sheets = book(
    each(Layout.all),
    each(0..2),
    140,
    (page, cell) => losing(every_dot, cell, 61 <= page <= 80 and place.covers(cell)),
  )
  expect_one_fault(sheets, place)
}

// Where such errors are common, they now and then raise a false pin. README.md has the numbers.
test "in a book, errors at random are blamed on no place, and on no pin while they're rare" {
  var luck = random.new(4)
  one_in = each(100, 500)
  sheets = book(
    each(Layout.all),
    1,
    100,
    (_, cell) => losing(u8(1) << luck.below(6), cell, luck.below(one_in) == 0),
  )
  expect faults(sheets)
    .all(it => it.1 is :unexplained or (one_in == 100 and it.1 is :missing_dot(_)))
}

type Checked = List<u8> where it.size <= 12

test "a place that's lost on every page is never called clear, whichever pages are checked" (
  checked: Checked,
) {
  place = each(Pattern.line(25), Pattern.column(38), Pattern.spot(3, 5))
  sheets = book(each(Layout.all), 1, 30, (_, cell) => losing(every_dot, cell, place.covers(cell)))
    .filter(
      sheet => 10 <= sheet.id.page <= 13 or checked.any(page => page % 30 + 1 == sheet.id.page)
    )
  for found in find_faults(sheets) {
    expect found.window == Window { clear_before: none, clear_after: none }
  }
}

test "a line of spaces clears a fault that adds dots to blanks, and not one that only loses them" {
  (comes_out, bound) = each((u8(0), 15), (every_dot, 14))

  // Page 14 ends a chapter.
  sheets = book(:padded, 1, 15, (page, cell) => if cell.line == 25 and page < 14 {
    comes_out
  } else {
    cell.found
  })

  found = find_faults(sheets[7..])
  expect found.map(it => (it.pattern, it.window.clear_after?.page)) == [(:line(25), some(bound))]
}

// Six full pages, of which the last has `text` for its line 25, padded with spaces.
fn pages_ending_in(text: Text, emboss: fn(Int, Cell) -> Dots) -> List<Sheet> {
  line = text + " ".repeat(40 - text.char_count())
  last_line = braille.read_page([line], [line])
  var sheets = full_sheets("east", "tale", 6, emboss)
  sheets[5].cells = Frozen.of(sheets[5].cells.value.map(cell => {
    if cell.line < 25 { return cell }
    perfect = Cell { ..last_line[cell.column - 1], line: 25 }
    Cell { ..perfect, found: emboss(6, perfect) }
  }))

  sheets
}

// Each fault's pattern, and the page by which it's taken to be gone.
fn endings(sheets: [Sheet]) -> List<(Pattern, Int?)> {
  find_faults(sheets).map(it => (it.pattern, it.window.clear_after?.page))
}

test "one stray dot in a blank cell doesn't let a line of spaces clear a lost line" {
  var has_stray = false
  sheets = pages_ending_in("", (_, cell) => {
    if has_stray or cell.line < 25 or cell.expected != 0 {
      return losing(every_dot, cell, cell.line == 25)
    }

    has_stray = true
    dot_3
  })

  expect endings(sheets) == [(:line(25), none)]
}

test "a line with no top dots doesn't clear feed trouble that clips them" {
  sheets = pages_ending_in("⠒".repeat(40), (_, cell) => losing(top_dots, cell, cell.line == 25))
  expect endings(sheets) == [(:line(25), none)]
}

test "a page number alone clears a line that lost every cell, and not one that lost a quarter" {
  (one_in, bound) = each((1, some(6)), (4, none))
  sheets = pages_ending_in("⠼⠋", (page, cell) => {
    losing(every_dot, cell, page < 6 and cell.line == 25 and (page + cell.column) % one_in == 0)
  })

  expect endings(sheets) == [(:line(25), bound)]
}

// What a fault does with some dots.
type Effect = loses | adds | adds_to_text

fn Effect.emboss(self, dots: Dots, cell: Cell) -> Dots {
  match self {
    :loses => cell.found & ~dots
    :adds => cell.found | dots
    :adds_to_text => if cell.expected == 0 { 0 } else { cell.found | dots }
  }
}

type SomeDots = u8 where 0 < it < 64

// A dot that's wrong by chance, in one of the first 25 cells at a place.
data Stray { page: Int, at: Int, dot: braille.Dot } where 1 <= page <= 5 and 1 <= at <= 25
type Strays = List<Stray> where it.size <= 3

test "feed trouble that's never repaired is never called over, whatever text comes next" (
  effect: Effect,
  dots: SomeDots,
  strays: Strays,
  next_text: Dots,
) {
  place = each(Pattern.line(25), Pattern.column(40))
  var sheets = full_sheets("east", "tale", 7, (_, cell) => cell.found)
  for edit sheet in sheets {
    page = sheet.id.page
    sheet.cells = Frozen.of(sheet.cells.value.map(cell => {
      if not place.covers(cell) { return cell }
      expected = if page > 5 { next_text } else { cell.expected }
      var found = effect.emboss(dots, Cell { ..cell, expected, found: expected })
      for stray in strays {
        if stray.page == page and stray.at == min(cell.line, cell.column) {
          found ^= u8(1) << (stray.dot - 1)
        }
      }

      Cell { ..cell, expected, found }
    }))
  }

  expect endings(sheets) == [(place, none)]
}

test "a page whose missing dots are put down to the source doesn't clear a weak pin" {
  var luck = random.new(1)
  east = full_sheets("east", "tale", 6, (_, cell) => losing(dot_3, cell, luck.below(3) == 0))

  // West's pin is dead, so it repeats each of the wrong cells that east made on page 6.
  west = full_sheets("west", "tale", 6, (_, cell) => losing(dot_3, cell, true))[5..]
  expect endings(east + west) == [(:missing_dot(3), none), (:missing_dot(3), none)]
}

// The dots that come out if a fault of this pattern strikes the cell.
fn struck(cell: Cell, pattern: Pattern) -> Dots {
  match pattern {
    :missing_dot(dot) => cell.found & ~(u8(1) << (dot - 1))
    :extra_dot(dot) => cell.found | (u8(1) << (dot - 1))
    else => losing(every_dot, cell, pattern.covers(cell))
  }
}

test "a fault on every page is never bounded, whichever pages another machine spoils alike" (
  is_copied: [Bool; 9],
) {
  pattern =
    each(Pattern.line(8), Pattern.column(8), :missing_dot(3), :extra_dot(6), Pattern.unexplained)
  var luck = random.new(1)
  east = full_sheets("east", "tale", 9, (_, cell) => {
    if luck.below(2) == 0 { struck(cell, pattern) } else { cell.found }
  })

  // Pages 4 to 6 are east's alone, so that there's a fault to find.
  west = full_sheets("west", "tale", 9, (_, cell) => struck(cell, pattern))
    .filter(sheet => is_copied[sheet.id.page - 1] and sheet.id.page is not 4..=6)
  found = find_faults(east + west).filter(it => it.machine == "east")
  expect found.map(it => (it.pattern, it.window))
    == [(pattern, Window { clear_before: none, clear_after: none })]
}

// Makes each sheet a copy of this page, in a volume of its own.
fn as_copies(take sheets: List<Sheet>, page: Int, machine: Text = "east") -> List<Sheet> {
  for edit sheet in sheets {
    sheet.machine = machine
    sheet.id.volume = "{machine}-{sheet.id.page}"
    sheet.id.page = page
  }

  sheets
}

// Each of east's faults, and the runs of its four pages from `clear_before` to `clear_after`.
fn east_faults(sheets: [Sheet]) -> List<Text> {
  find_faults(sheets).filter(it => it.machine == "east").map(it => {
    (before, after) = (it.window.clear_before?.run, it.window.clear_after?.run)
    "{it.pattern} {before else "open"} {it.first_seen.run} {it.last_seen.run} {after else "open"}"
  })
}

type Spacing = Int where 0 <= it <= 30
type Spacings = List<Spacing> where 2 <= it.size <= 6

test "with a right copy, sightings on copies give the faults that they would on different pages" (
  pauses: Spacings,
) {
  planted = each(Planted.all)
  history = "x" + pauses.map(pause => ".".repeat(pause) + "x").join("")
  different_pages = sheets_with(planted, history)
  right_copy = as_copies(sheets_with(planted, "."), 1, "west")
  expect not east_faults(different_pages).is_empty()
  expect east_faults(as_copies(different_pages, 1) + right_copy) == east_faults(different_pages)
}

// East's faults, when it and west emboss these histories on copies of page 1.
fn on_copies(planted: Planted, east: Str, west: Str) -> List<Text> {
  east_faults(
    as_copies(sheets_with(planted, east), 1) + as_copies(sheets_with(planted, west), 1, "west")
  )
}

test "copies count once until one is clear, and it still takes three" {
  planted = each(Planted.line, Planted.column, Planted.ruin)
  expect on_copies(planted, "xxx", ".").size == 1 and on_copies(planted, "xxx.", "").size == 1
  for (east, west) in [("xxx", ""), ("xxxo", ""), ("xx", "."), ("ooooo", "."), ("xxooo", ".")] {
    expect on_copies(planted, east, west).is_empty()
  }
}

test "a clear sheet of another page or another source confirms nothing" {
  var other = as_copies(sheets_with(:line, "."), 1, "west")
  if each(true, false) { other[0].id.page = 2 } else { other[0].source = "poem" }
  expect east_faults(as_copies(sheets_with(:line, "xxx"), 1) + other).is_empty()
}

test "two confirmed sightings and slighter errors on another page are three pages" {
  sheets = sheets_with(:line, "xxo")
  right_copy = as_copies(sheets_with(:line, "."), 1, "west")
  expect east_faults(as_copies(copy sheets[..2], 1) + [sheets[2]] + right_copy)
    == ["line(8) open run-0 run-2 open"]
}

// Page 1 of the tale, as this machine embossed it so many times.
fn first_pages(machine: Text, count: Int, emboss: fn(Cell) -> Dots) -> List<Sheet> {
  page = full_sheets(machine, "tale", 1, (_, cell) => emboss(cell))[0]
  List.filled_by(count, at => Sheet {
    ..page,
    id: SheetId {
      ..page.id,
      embossed_at: samples.at_hour(at),
      volume: "{machine}-{at}",
      run: "run-{at}",
    },
  })
}

test "a copy isn't clear if it couldn't have shown the fault, or a source's mistake may hide it" {
  east = first_pages("east", 3, cell => losing(every_dot, cell, cell.line == 25))
  var spaces = first_pages("west", 1, cell => cell.found)
  spaces[0].cells = Frozen.of(spaces[0].cells.value.map(cell => {
    if cell.line == 25 { Cell { ..cell, expected: 0, found: 0 } } else { cell }
  }))

  half_lost =
    first_pages("west", 1, cell => losing(every_dot, cell, cell.line == 25 and cell.column <= 20))
  expect east_faults(east + spaces).is_empty() and east_faults(east + half_lost).is_empty()
}

test "a copy with another kind of fault is clear of ruin, whichever machine is judged first" {
  east = first_pages("east", 3, cell => losing(every_dot, cell, cell.line >= 15))
  west = first_pages("west", 1, cell => cell.found | dot_3)
  expect east_faults(each(east + west, west + east)) == ["unexplained open run-0 run-2 open"]
}

test "a copy that's at most 1% wrong is clear of ruined pages, whatever their usual gap" {
  ruined = first_pages("east", 5, cell => losing(every_dot, cell, cell.line >= 15))
  (strays, is_clear) = each((1, true), (10, true), (11, false))
  west = first_pages("west", 1, cell => if cell.line == cell.column and cell.line <= strays {
    cell.found ^ every_dot
  } else {
    cell.found
  })

  expected: List<Text> = if is_clear { ["unexplained open run-0 run-4 open"] } else { [] }
  expect east_faults(ruined + west) == expected

  other_pages =
    first_pages("east", 5, cell => cell.found).map(sheet => Sheet { ..sheet, source: "poem" })
  by_turns = List.filled_by(5, at => if at % 2 == 0 { ruined[at] } else { other_pages[at] })
  expect east_faults(by_turns + west) == expected
}

test "a copy with a stray error shows that ruined pages in a row are a cause, but doesn't bound it" {
  var sheets = first_pages("east", 4, cell => losing(every_dot, cell, cell.line >= 15))
  sheets[3] = first_pages("east", 4, cell => {
    if (cell.line, cell.column) == (1, 1) { cell.found ^ every_dot } else { cell.found }
  })[3]

  expect east_faults(sheets) == ["unexplained open run-0 run-2 open"]
}

test "a source's mistakes keep a page from clearing ruined pages only if they're over 1% of it" {
  (typos, bound) = each((10, 27), (11, 28))
  east = full_sheets("east", "tale", 30, (page, cell) => {
    if page is 1 | 4 | 7 { return 0 }
    if page == 15 and cell.line == cell.column and cell.line <= typos {
      cell.found ^ every_dot
    } else {
      cell.found
    }
  })

  west = Sheet { ..east[14], machine: "west", id: SheetId { ..east[14].id, volume: "tale-west" } }
  expect endings(east + [west]) == [(:unexplained, some(bound))]
}

fn repair_of(machine: Text, part: repair.Part, hour: Int) -> Repair {
  Repair { target: :machine(machine, part), at: samples.at_hour(hour), manager: "meg", note: none }
}

fn repaired_at(sheets: [Sheet], repairs: [Repair]) -> List<Moment?> {
  find_faults(sheets, repairs).map(it => it.outcome.repaired_at)
}

test "a repair covers only its own machine's faults of its own part" {
  (planted, machine) = (each(Planted.all), each("east", "west"))
  part = each(repair.Part.pin_1, :pin_2, :pin_3, :pin_4, :pin_5, :pin_6, :feed, :all)
  is_covered = (planted, part) is (_, :all)
    | (:line | :column, :feed)
    | (:missing_dot, :pin_3)
    | (:extra_dot, :pin_6)
  expect repaired_at(sheets_with(planted, "x.x.x."), [repair_of(machine, part, 5)])
    == [if is_covered and machine == "east" { samples.at_hour(5) } else { none }]
}

test "a repair isn't confirmed by a check that's before it, has an error, or couldn't have had one" {
  planted = each(Planted.line, Planted.column)
  (last, expected) = each(("-", none), ("o", none), (".", some(samples.at_hour(25))))

  // An `o` is too slight, and too far from the others, to be part of their fault.
  sheets = sheets_with(planted, "x....x....x" + ".".repeat(14) + last)
  expect repaired_at(sheets, [repair_of("east", :feed, 25)]) == [expected]
}

test "another machine's check confirms nothing" {
  west = as_copies(sheets_with(:line, "......."), 99, "west")
  expect repaired_at(sheets_with(:line, "x.x.x") + west, [repair_of("east", :feed, 5)]) == [none]
}

test "a line of spaces doesn't confirm the repair of a lost line" {
  (text, is_confirmed) = each(("", false), ("⠼⠋", true))
  sheets =
    pages_ending_in(text, (page, cell) => losing(every_dot, cell, page < 6 and cell.line == 25))
  expect (repaired_at(sheets, [repair_of("east", :feed, 6)]) != [none]) == is_confirmed
}

test "a page where a source's mistake may hide the fault doesn't confirm its repair" {
  east =
    full_sheets("east", "tale", 4, (page, cell) => losing(dot_3, cell, page < 4 or cell.line == 1))
  west = Sheet { ..east[3], machine: "west", id: SheetId { ..east[3].id, volume: "tale-west" } }
  expect repaired_at(east + [west], [repair_of("east", :pin_3, 4)]) == [none]
}

test "a page whose missing dots are feed trouble confirms a pin's repair" {
  sheets = full_sheets("east", "tale", 8, (page, cell) => {
    if page <= 2 { losing(dot_3, cell, true) } else { losing(every_dot, cell, cell.line == 25) }
  })

  expect repaired_at(sheets, [repair_of("east", :pin_3, 3)]) == [none, samples.at_hour(3)]
}

// A ruined page is wrong in one cell in so many.
type OneIn = Int where 1 <= it <= 4

test "a ruined page is no fault's bound and confirms no repair, though it spares the fault" (
  one_in: OneIn,
  seed: u8,
) {
  pattern = each(Pattern.line(8), Pattern.column(8), :spot(8, 8), :missing_dot(3), :extra_dot(6))
  var luck = random.new(seed)
  sheets = full_sheets("east", "tale", 9, (page, cell) => {
    if page is 2..=8 {
      return if pattern is :spot(_, _) and pattern.covers(cell) {
        cell.found ^ every_dot
      } else {
        struck(cell, pattern)
      }
    }

    garbled = Cell { ..cell, found: u8(luck.below(64)) }
    if luck.below(one_in) > 0 or pattern.shows_in(garbled) { cell.found } else { garbled.found }
  })

  found = find_faults(sheets, [repair_of("east", :all, 9)]).filter(it => it.pattern == pattern)
  expect found.map(it => (it.window, it.outcome.repaired_at))
    == [(Window { clear_before: none, clear_after: none }, none)]
}

test "feed trouble that loses dots is cleared only by a page that should have one of them there" (
  lost: SomeDots,
  added: Dots,
  next_text: Dots,
) {
  place = each(Pattern.line(25), Pattern.column(40))
  var sheets = full_sheets("east", "tale", 6, (_, cell) => cell.found)
  for edit sheet in sheets {
    is_next = sheet.id.page == 6
    sheet.cells = Frozen.of(sheet.cells.value.map(cell => {
      if not place.covers(cell) { return cell }
      if is_next {
        return Cell { ..cell, expected: next_text, found: next_text }
      }

      Cell { ..cell, found: (cell.found | added) & ~lost }
    }))
  }

  found = find_faults(sheets, [repair_of("east", :feed, 6)])
  is_cleared = (next_text & lost) != 0
  expect found.map(
    it => (it.pattern, it.window.clear_after is not none, it.outcome.repaired_at is not none)
  ) == [(place, is_cleared, is_cleared)]
}

test "a fault that comes back after only ruined pages is one fault, whose repair has failed" {
  (pattern, ruined_pages) = each((Pattern.line(25), 1), (Pattern.extra_dot(6), 10))
  sheets = full_sheets("east", "tale", 7 + ruined_pages, (page, cell) => {
    if 3 < page <= 3 + ruined_pages { return losing(every_dot, cell, cell.line <= 12) }
    if page <= 6 + ruined_pages { struck(cell, pattern) } else { cell.found }
  })

  found = find_faults(sheets, [repair_of("east", :all, 4)]).filter(it => it.pattern == pattern)
  expect found.map(it => (it.first_seen.page, it.last_seen.page, it.outcome.failed_repairs.size))
    == [(1, 6 + ruined_pages, 1)]
}
