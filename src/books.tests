// Made-up books whose pages are like real ones: dot 6 is rare, lines are ragged, and chapters end
// partway down a page.

import random
import ./braille { Cell, Dots }
import ./samples { at_hour }
import ./sheet { Sheet, SheetId }

// `padded` is prose that's filled out with spaces to 25 lines of 40 cells. `verse` has short lines
// that each begin with a capital sign, so most of its cells with dot 6 are in column 1.
pub type Layout = prose | padded | verse

const vocabulary: Str =
  "the the the of and to a in that it is she he said had not at on for as with "
    + "little garden door before thought through nothing again people morning letter remembered"

const alphabet: List<Char> = "⠁⠃⠉⠙⠑⠋⠛⠓⠊⠚⠅⠇⠍⠝⠕⠏⠟⠗⠎⠞⠥⠧⠺⠭⠽⠵".char_list()
const capital_sign = "⠠"

fn any_word(edit luck: random.Rng) -> Text {
  words = vocabulary.words().list()
  words[luck.below(words.size)].bytes.map(letter => "{alphabet[letter - 'a']}").join("")
}

fn any_line(layout: Layout, edit luck: random.Rng) -> Text {
  is_verse = layout is :verse
  if luck.below(12) == 0 { return "" }
  width = if is_verse or luck.below(5) == 0 { 12 + luck.below(16) } else { 40 }
  var line = if is_verse { "{capital_sign}{any_word(edit luck)}" } else { any_word(edit luck) }
  loop {
    sign = if not is_verse and luck.below(15) == 0 { capital_sign } else { "" }
    longer = "{line} {sign}{any_word(edit luck)}"
    if longer.char_count() > width { return line }
    line = longer
  }
}

// Every seventh page ends a chapter, and has only 10 lines.
fn page_text(layout: Layout, page: Int, edit luck: random.Rng) -> List<Text> {
  var lines = List<Text>()
  for _ in 0..if page % 7 == 0 { 10 } else { 25 } { lines.push(any_line(layout, edit luck)) }
  if layout is not :padded { return lines }
  lines.grow_to(25, "")
  lines.map(line => line + " ".repeat(40 - line.char_count()))
}

// Has east emboss a book's pages, an hour apart. `emboss` is given a page's number and a cell, and
// returns the dots that come out.
pub fn book(layout: Layout, seed: Int, pages: Int, emboss: fn(Int, Cell) -> Dots) -> List<Sheet> {
  var luck = random.new(u64(seed)), sheets = List<Sheet>()
  for page in 1..=pages {
    text = page_text(layout, page, edit luck)
    var cells = braille.read_page(text, text)
    for edit cell in cells { cell.found = emboss(page, cell) }
    id = SheetId { embossed_at: at_hour(page), volume: "v1", run: "run-{page}", page }
    sheets.push(Sheet { id, machine: "east", source: "tale", cells: Frozen.of(cells) })
  }

  sheets
}

test "dot 6 is in under a tenth of a book's cells, and dot 1 in over a fifth" {
  cells =
    book(each(Layout.all), 1, 14, (_, cell) => cell.found).flat_map(sheet => sheet.cells.value)
  expect cells.count(cell => braille.has_dot(cell.expected, 6)) < cells.size / 10
  expect cells.count(cell => braille.has_dot(cell.expected, 1)) > cells.size / 5
}
