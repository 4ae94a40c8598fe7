import random
import ./braille { Dots }
import ./samples {
  Planted, dot_3, every_dot, find_faults, full_sheets, leads_in, losing, sheets_with, span_of,
}
import ./sheet { Sheet }
import ./streak

// A history for `sheets_with`, in which a number stands for that many clear pages.
fn spelled_out(history: Str) -> Text {
  history.words()
    .map(word => if word.to_u64() is some(n) { ".".repeat(Int(n)) } else { word })
    .join("")
}

// Expects no fault of any other pattern.
fn only_spans(sheets: [Sheet], pattern: Pattern) -> List<Text> {
  found = find_faults(sheets)
  expect found.all(it => it.pattern == pattern)
  found.map(span_of)
}

fn spans(planted: Planted, history: Str) -> List<Text> {
  only_spans(sheets_with(planted, spelled_out(history)), planted.pattern())
}

fn pin(history: Str) -> List<Text> { spans(:missing_dot, history) }

test "sightings count together across 200 pages, and no more" {
  expect pin("1 x 200 x 1") == ["open [2 203] open"]
  expect pin("1 x 201 x 1") == ["1 [2 2] 3", "203 [204 204] 205"]
  expect pin("x 201 x 200 x 201 x") == ["open [1 1] 2", "open [203 404] open", "605 [606 606] open"]
}

test "pages that couldn't have shown the fault count toward no gap and no bound" {
  expect pin("x 200 --- x") == ["open [1 205] open"]
  expect pin("20 -- x -.- x --- 20") == ["11 [23 27] 40"]
  expect pin("x.x.x 9 --- x") == ["open [1 18] open"]
}

test "the usual gap is the median, or the larger of the two in the middle" {
  expect pin("x 2 x 3 x 20 x 100") == ["open [1 29] 59"]
  expect pin("x 7 x 2 x 100") == ["open [1 12] 82"]
}

test "it takes ten times the usual gap in a row to split a fault" {
  expect pin("x 4 x 4 x 39 x 50") == ["open [1 51] 91"]
  expect pin("x 4 x 4 x 40 x 50") == ["open [1 11] 51", "12 [52 52] 92"]

  // This shows on 5 pages of 91, so it takes 54 clear ones to rule out luck.
  expect pin("x 4 x 4 x 39 o 39 x 60") == ["open [1 91] 145"]
}

test "a page with a few wrong cells is no sighting, but starts the count of clear ones again" {
  expect pin("o 20 o 20 o 20 o").is_empty()
  expect pin("x 4 x 20 o 50") == ["open [1 6] 67"]
}

test "weak streaks stay apart, unless they're near a fault that comes and goes" {
  expect pin("oo 20 oo 1") == ["open [1 2] 3", "22 [23 24] 25"]
  expect pin("oo 20 oo 20 x 4 x 20 oo 50") == ["open [1 72] 112"]
}

test "a fault whose usual gap is 0 still takes enough clear pages to rule out luck" {
  expect pin("xx 8 xx 20") == ["open [1 12] 20"]
}

test "a fault on every page has the nearest bounds, however far apart its sightings are" {
  expect pin("50 xoooxo-ooxooox 50") == ["50 [51 64] 65"]
  expect pin("x 4 x 4 x 4 x 50 xxx 50") == ["open [1 16] 56", "66 [67 69] 70"]
}

test "feed trouble and ruined pages take three sightings that count together" {
  planted = each(Planted.line, Planted.column, Planted.ruin)
  expect spans(planted, "x 200 x 200 x") == ["open [1 403] open"]
  for history in ["x 30 x", "x 200 x 201 x", "x 201 x 200 x", "x 30 o 30 x"] {
    expect spans(planted, history).is_empty()
  }
}

test "sightings on copies of one page of text aren't feed trouble" {
  var sheets = sheets_with(:line, spelled_out("x 12 o 12 o 13 x 39 x"))
  for edit sheet in sheets {
    sheet.id.volume = "v{(sheet.id.page - 1) / 40}"
    sheet.id.page = (sheet.id.page - 1) % 40 + 1
  }

  expect only_spans(sheets, :line(8)).is_empty()
}

test "sightings that are split off are judged together, and are a fault if they count with one" {
  expect spans(:line, "1 xxxxxx 20 x 1") == ["1 [2 7] 8", "27 [28 28] 29"]
  expect spans(:line, "1 xxxxxx 20 x 20 x 1") == ["1 [2 7] 8", "open [28 49] open"]
  expect spans(:line, "1 xxxxxx 20 x 20 x 20 x 1") == ["1 [2 7] 8", "open [28 70] open"]
  expect spans(:line, "xx 20 xx 20 xx 30") == ["open [1 46] 68"]
}

test "a fault with no sighting of its own doesn't make a lone one count" {
  expect spans(:line, "1 ooo 20 x 1") == ["1 [2 4] 5"]
}

test "ruined pages are a fault, though a slighter one parts them into twos" {
  expect spans(:ruin, "1 xx 20 ooo 20 xx 1") == ["1 [2 3] 4", "23 [24 26] 27", "46 [47 48] 49"]
}

test "two sightings that are split off are each a fault, if stray errors drown the pages between" {
  sheets = full_sheets("east", "tale", 200, (page, cell) => {
    is_stray = cell.line == page % 12 + 1 and cell.column is 3 | 11 | 19 | 27 | 35
    losing(every_dot, cell, is_stray or (cell.line == 25 and page is 2..=7 | 30 | 190))
  })

  expect only_spans(sheets, :line(25)) == ["1 [2 7] 8", "29 [30 30] 31", "189 [190 190] 191"]
}

// One or two spoiled pages, which lie this many clear ones further from a cause than the last did.
data Comeback { pause: u8, is_double: Bool } where pause <= 200
type Comebacks = List<Comeback> where it.size <= 3

fn Comeback.words(self) -> List<Text> {
  ["{@pause}", if @is_double { "xx" } else { "x" }]
}

test "every sighting that counts together with a cause's is in a cause, and no other lone one is" (
  earlier: Comebacks,
  later: Comebacks,
) {
  planted = each(Planted.line, Planted.column, Planted.ruin)
  words = earlier.flat_map(it => it.words()).reversed()
    + ["x".repeat(12)]
    + later.flat_map(it => it.words())
  history = spelled_out("x 201 {words.join(" ")} 201 x")
  sheets = sheets_with(planted, history)
  found = find_faults(sheets)
  for page in 1..=history.size {
    if history[page - 1] != 'x' { continue }
    is_reported = found.any(it => {
      it.pattern == planted.pattern() and it.first_seen.page <= page <= it.last_seen.page
    })

    expect is_reported == (1 < page < history.size)
  }
}

test "a pin that sticks for a line at a time isn't feed trouble, though each line's turn recurs" {
  sheets = full_sheets("east", "tale", 200, (page, cell) => {
    losing(dot_3, cell, page % 2 == 0 and cell.line == page / 2 % 25 + 1)
  })

  expect only_spans(sheets, :missing_dot(3)) == ["open [2 200] open"]
}

test "pages that are bad all over don't hide feed trouble that comes and goes" {
  sheets = full_sheets("east", "tale", 81, (page, cell) => {
    losing(every_dot, cell, page % 20 == 10 or (page % 40 == 1 and cell.line == 25))
  })

  found = find_faults(sheets)
  expect found.map(it => (it.pattern, it.first_seen.page, it.last_seen.page))
    == [(:line(25), 1, 81), (:unexplained, 10, 70)]
  expect found.all(it => it.window.clear_before is none and it.window.clear_after is none)
}

test "a streak is kept, even if the longer stretch of its sightings doesn't stand out" {
  sheets = full_sheets("east", "tale", 200, (page, cell) => {
    lost_line = if page <= 6 { 25 } else { page / 2 % 25 + 1 }
    losing(every_dot, cell, page % 2 == 0 and page <= 180 and cell.line == lost_line)
  })

  found = find_faults(sheets)
  expect found.map(it => it.pattern) == [:line(25), :unexplained]
  expect (found[0].last_seen.page, found[0].window.clear_after?.page) == (6, none)
}

// An `x` of the history is a blank page. Each other has 1,000 cells, of which `strays` says how
// many are wrong, given its number. Those follow no dot or place.
fn ruins_among(history: Str, strays: fn(Int) -> Int) -> List<Text> {
  letters = spelled_out(history)
  sheets = full_sheets("east", "tale", letters.size, (page, cell) => {
    if letters[page - 1] == 'x' { return 0 }
    at = (40 * Int(cell.line) + Int(cell.column) + 37 * page) % 1_000
    is_stray = if strays(page) <= 10 {
      at % 101 == 0 and at / 101 < strays(page)
    } else {
      at % 91 == 0
    }

    if is_stray { cell.found ^ every_dot } else { cell.found }
  })

  only_spans(sheets, :unexplained)
}

type Pause = Int where 0 <= it <= 30
type Pauses = List<Pause> where it.size <= 5
type Strays = Int where 0 <= it <= 10

test "errors in up to 1% of other pages' cells change no cause of ruined pages that come and go" (
  pauses: Pauses,
  strays: [Strays; 3],
) {
  history = "25 x 2 x 2 x 2 x 2 x 2 x 2 x {pauses.map(pause => "{pause} x").join(" ")} 25"

  // Errors between two that are close, and split from the rest, do count. See the next test.
  var in_lone_pair = Set<Int>(), last_page = 44
  for at, pause in pauses {
    is_lone = at > 0 and pauses[at - 1] >= 20 and (at + 1 == pauses.size or pauses[at + 1] >= 20)
    if is_lone and pause < 10 {
      in_lone_pair.extend(List.filled_by(pause, i => last_page + 1 + i))
    }

    last_page += pause + 1
  }

  expect ruins_among(history, page => strays[page % 3])
    == ruins_among(history, page => if in_lone_pair.has(page) { strays[page % 3] } else { 0 })
}

test "a wrong cell between two ruined pages that are close is still the third page of a cause" {
  history = "25 x 2 x 2 x 2 x 2 x 2 x 2 x 20 x 3 x 20 x 25"
  expect ruins_among(history, _ => 0) == ["6 [26 44] 64", "1 [65 90] 115"]
  expect ruins_among(history, page => if page == 68 { 1 } else { 0 })
    == ["6 [26 44] 64", "45 [65 69] 89", "70 [90 90] 110"]
}

test "a page with over 1% wrong isn't clear, and nor is one stray error if the usual gap is 0" {
  expect ruins_among("x 2 x 2 x 40", page => if page == 20 { 11 } else { 0 }) == ["open [1 7] 40"]
  expect ruins_among("2 xxx 3", page => if page == 6 { 1 } else { 0 }) == ["2 [3 5] 7"]
}

// Of 11 pages, the first lacks dot 3 in 6 cells and the last in this many. Those between lack each
// dot once, which is enough to keep the pin from standing out over all 11.
fn among_strays(last_wrong: Int) -> List<Text> {
  var left = [0; 6]
  sheets = full_sheets("east", "tale", 11, (page, cell) => {
    if cell.line == page and cell.column == 3 * page {
      left = match page {
        1 => [0, 0, 6, 0, 0, 0]
        11 => [0, 0, last_wrong, 0, 0, 0]
        _ => [1; 6]
      }
    }

    at = left.find_where(count => count > 0) else return cell.found
    if braille.has_dot(cell.found, at + 1) { left[at] -= 1 }
    losing(u8(1) << at, cell, true)
  })

  only_spans(sheets, :missing_dot(3))
}

test "among stray errors, two sightings of a pin are a fault, and one needs a streak" {
  expect among_strays(6) == ["open [1 11] open"]
  expect among_strays(5).is_empty()
}

test "sightings add no fault to those that errors at random already raise" {
  var luck = random.new(3)
  one_in = each(30, 100, 300)
  sheets = full_sheets("east", "tale", 1_000, (_, cell) => {
    if luck.below(one_in) == 0 { cell.found ^ (u8(1) << luck.below(6)) } else { cell.found }
  })

  pages = sheets.map(sheet => Evidence(sheet.id, sheet.source, sheet.cells))
  expect with_sightings([], leads_in(pages, :lines)).is_empty()
  expect with_sightings([], leads_in(pages, :columns)).is_empty()
  leads = leads_in(pages, :pins)
  pins = streak.find_streaks(leads)
  expect with_sightings(pins, leads).size <= pins.size
}

test "checks of other runs with the same time split no fault" {
  var sheets = sheets_with(:missing_dot, spelled_out("x 2 x 2 x 50 x"))
  for edit sheet in sheets { sheet.id.embossed_at = samples.at_hour(0) }
  expect only_spans(sheets, :missing_dot(3)) == ["open [1 58] open"]
}
