import ./braille
import ./samples { at_hour }

// A page for each letter, an hour apart. Of 20 cells, `x` has lost dot 3 in all, `o` in one and `.`
// in none, while `-` has no cell with that dot.
fn pages_of(history: Str) -> List<Evidence> {
  var pages = List<Evidence>()
  for at, letter in history.bytes {
    expected = (if letter == '-' { "⠃" } else { "⠇" }).repeat(20)
    found = match letter {
      'x' => "⠃".repeat(20)
      'o' => "⠃" + "⠇".repeat(19)
      _ => expected
    }

    id = SheetId { embossed_at: at_hour(at), volume: "v1", run: "run-{at}", page: at }
    pages.push(Evidence(id, "tale", Frozen.of(braille.read_page([expected], [found]))))
  }

  pages
}

// The positions of the clear pages around a stretch of dot 3.
fn bounds(pages: [Evidence], first: Size, last: Size) -> (Int?, Int?) {
  window = window_of(Stretch { pattern: :missing_dot(3), first, last }, pages, Set())
  (window.clear_before?.page, window.clear_after?.page)
}

test "one clear page bounds a dead pin" {
  expect bounds(pages_of("..xxx.."), 2, 4) == (some(1), some(5))
}

test "with no clear page, the window is open" {
  expect bounds(pages_of("xxx"), 0, 2) == (none, none)
}

test "a page that never needed the dot isn't clear" {
  expect bounds(pages_of(".--xx--"), 3, 4) == (some(0), none)
}

test "a fault that spares most cells or most pages takes several clear pages in a row" {
  expect bounds(pages_of("....ooo.."), 4, 6) == (some(1), none)
  expect bounds(pages_of(".....x..x....o....."), 5, 8) == (some(0), some(18))
}

test "a page of another run with the same time bounds nothing" {
  pages = pages_of(".x.")
    .map(page => Evidence(SheetId { ..page.id, embossed_at: at_hour(0) }, page.source, page.cells))
  expect bounds(pages, 1, 1) == (none, none)
}

test "an error on another run with the same time starts the count of clear pages again" {
  // This pin takes three clear pages. The second page is of its own run, and the third of another.
  var pages = pages_of("o.o....")
  for (at, run) in [(1, "run-0"), (2, "other")] {
    id = SheetId { ..pages[at].id, embossed_at: at_hour(0), run }
    pages[at] = Evidence(id, "tale", pages[at].cells)
  }

  expect bounds(pages, 0, 0) == (none, some(5))
}

// So many clear pages, and then one that shows the fault or one that couldn't.
data Row { clear_pages: u8, ends_in_error: Bool } where clear_pages <= 35

type Rows = List<Row> where it.size <= 10
type Gap = Int where 1 <= it <= 3

test "a bound is the page that completes ten times the usual gap in a row" (rows: Rows, gap: Gap) {
  parts =
    rows.flat_map(row => [".".repeat(row.clear_pages), if row.ends_in_error { "o" } else { "-" }])
  side = parts.join("")
  var distance: Int? = none, in_a_row = 0
  for at, letter in side.bytes {
    if letter == '.' { in_a_row += 1 }
    if letter == 'o' { in_a_row = 0 }
    if in_a_row == 10 * gap and distance is none { distance = at + 1 }
  }

  middle = side.size
  stretch = Stretch { pattern: :missing_dot(3), first: middle, last: middle, usual_gap: gap }
  window = window_of(stretch, pages_of(parts.reversed().join("") + "x" + side), Set())
  expect window.clear_before?.page == distance.map(pages => middle - pages)
  expect window.clear_after?.page == distance.map(pages => middle + pages)
}
