import ./braille
import ./samples { at_hour }

// A page for each letter, an hour apart. Of 20 cells, `x` has lost dot 3 in all, `o` in one and `.`
// in none, while `-` has no cell with that dot.
fn pages_of(history: Str) -> List<Evidence> {
  var pages = List<Evidence>()
  for at, letter in history.bytes {
    expected = (if letter == '-' { "⠃" } else { "⠇" }).repeat(20)
    found = match letter {
      'x' => "⠃".repeat(20)
      'o' => "⠃" + "⠇".repeat(19)
      _ => expected
    }

    id = SheetId { embossed_at: at_hour(at), volume: "v1", run: "run-{at}", page: at }
    pages.push(Evidence(id, "tale", Frozen.of(braille.read_page([expected], [found]))))
  }

  pages
}

// The positions of the clear pages around an episode of dot 3.
fn bounds(pages: [Evidence], first: Size, last: Size) -> (Int?, Int?) {
  window = window_of(Episode { pattern: :missing_dot(3), first, last }, pages)
  (window.clear_before?.page, window.clear_after?.page)
}

test "one clear page bounds a dead pin" {
  expect bounds(pages_of("..xxx.."), 2, 4) == (some(1), some(5))
}

test "with no clear page, the window is open" {
  expect bounds(pages_of("xxx"), 0, 2) == (none, none)
}

test "a page that never needed the dot isn't clear" {
  expect bounds(pages_of(".--xx--"), 3, 4) == (some(0), none)
}

test "a fault that spares most cells or most pages takes several clear pages in a row" {
  expect bounds(pages_of("....ooo.."), 4, 6) == (some(1), none)
  expect bounds(pages_of(".....x..x....o....."), 5, 8) == (some(0), some(18))
}

test "a page of another run with the same time bounds nothing" {
  pages = pages_of(".x.")
    .map(page => Evidence(SheetId { ..page.id, embossed_at: at_hour(0) }, page.source, page.cells))
  expect bounds(pages, 1, 1) == (none, none)
}
