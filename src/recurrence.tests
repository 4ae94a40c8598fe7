import ./fault
import ./samples { Planted, sheets_with }
import ./sheet { Sheet }
import ./source

// A history for `sheets_with`, in which a number stands for that many clear pages.
fn spelled_out(history: Str) -> Text {
  history.words()
    .map(word => if word.to_u64() is some(n) { ".".repeat(Int(n)) } else { word })
    .join("")
}

// Each fault's pages, as in "9 [10 30] open", from `clear_before` to `clear_after`.
fn spans_in(sheets: [Sheet], pattern: Pattern) -> List<Text> {
  found = fault.find_faults(sheets, source.find_mistakes(sheets))
  expect found.all(it => it.pattern == pattern)
  found.map(it => {
    bounds = [it.window.clear_before, it.window.clear_after].map(bound => if bound is some(id) {
      "{id.page}"
    } else {
      "open"
    })

    "{bounds[0]} [{it.first_seen.page} {it.last_seen.page}] {bounds[1]}"
  })
}

fn spans(planted: Planted, history: Str) -> List<Text> {
  spans_in(sheets_with(planted, spelled_out(history)), planted.pattern())
}

fn pin(history: Str) -> List<Text> { spans(:missing_dot, history) }

test "sightings count together across 200 pages, and no more" {
  expect pin("1 x 200 x 1") == ["open [2 203] open"]
  expect pin("1 x 201 x 1") == ["1 [2 2] 3", "203 [204 204] 205"]
  expect pin("x 201 x 200 x 201 x") == ["open [1 1] 2", "open [203 404] open", "605 [606 606] open"]
}

test "pages that couldn't have shown the fault count toward no gap and no bound" {
  expect pin("x 200 --- x") == ["open [1 205] open"]
  expect pin("20 -- x -.- x --- 20") == ["11 [23 27] 40"]
  expect pin("x.x.x 9 --- x") == ["open [1 18] open"]
}

test "the usual gap is the median, or the larger of the two in the middle" {
  expect pin("x 2 x 3 x 20 x 100") == ["open [1 29] 59"]
  expect pin("x 7 x 2 x 100") == ["open [1 12] 82"]
}

test "it takes ten times the usual gap in a row to split a fault" {
  expect pin("x 4 x 4 x 39 x 50") == ["open [1 51] 91"]
  expect pin("x 4 x 4 x 40 x 50") == ["open [1 11] 51", "12 [52 52] 92"]

  // This shows on 5 pages of 91, so it takes 54 clear ones to rule out luck.
  expect pin("x 4 x 4 x 39 o 39 x 60") == ["open [1 91] 145"]
}

test "a page with a few wrong cells is no sighting, but starts the count of clear ones again" {
  expect pin("o 20 o 20 o 20 o").is_empty()
  expect pin("x 4 x 20 o 50") == ["open [1 6] 67"]
}

test "weak episodes stay apart, unless they're near a fault that comes and goes" {
  expect pin("oo 20 oo 1") == ["open [1 2] 3", "22 [23 24] 25"]
  expect pin("oo 20 oo 20 x 4 x 20 oo 50") == ["open [1 72] 112"]
}

test "a fault whose usual gap is 0 still takes enough clear pages to rule out luck" {
  expect pin("xx 8 xx 20") == ["open [1 12] 20"]
}

test "a fault on every page has the nearest bounds, however far apart its sightings are" {
  expect pin("50 xoooxo-ooxooox 50") == ["50 [51 64] 65"]
  expect pin("x 4 x 4 x 4 x 50 xxx 50") == ["open [1 16] 56", "66 [67 69] 70"]
}
