import ./samples { short_sheet }

// For each sheet, the columns of the cells that are attributed to the source.
fn attributed(sheets: [Sheet]) -> List<List<u8>> {
  mistakes = find_mistakes(sheets)
  sheets.map(sheet => mistakes.source_cells(sheet).map(cell => cell.column))
}

test "the same wrong cell on two machines is attributed to the source" {
  east = short_sheet("east", "tale", 1, "⠁⠇⠇", "⠁⠃⠅")
  west = short_sheet("west", "tale", 1, "⠁⠇⠇", "⠁⠃⠇")
  north = short_sheet("north", "tale", 1, "⠁⠇⠇", "⠁⠇⠇")
  expect attributed([east, west, north]) == [[2], [2], []]
}

test "a wrong cell that differs in anything else isn't" {
  other = each(
    short_sheet("east", "tale", 1, "⠇⠇", "⠃⠇"),  // the same machine
    short_sheet("west", "poem", 1, "⠇⠇", "⠃⠇"),  // another source
    short_sheet("west", "tale", 2, "⠇⠇", "⠃⠇"),  // another page
    short_sheet("west", "tale", 1, "⠇⠇", "⠇⠃"),  // another column
    short_sheet("west", "tale", 1, "⠇⠇", "⠅⠇"),  // another wrong cell
    short_sheet("west", "tale", 1, "⠃⠇", "⠃⠇"),  // This proofreader expected that cell.
  )
  expect attributed([short_sheet("east", "tale", 1, "⠇⠇", "⠃⠇"), other]) == [[], []]
}

data Drawn { machine: Bool, source: Bool, page: Bool, is_wrong: Bool, loses_top: Bool }

test "attribution matches a comparison of every pair of sheets" (copies: List<Drawn>) {
  sheets = copies.map(it => {
    found = if not it.is_wrong { "⠇" } else if it.loses_top { "⠆" } else { "⠃" }
    short_sheet("{it.machine}", "{it.source}", if it.page { 1 } else { 2 }, "⠇", found)
  })

  for index, columns in attributed(sheets) {
    mine = copies[index]
    expect (columns.size == 1)
      == (mine.is_wrong and copies.has(Drawn { ..mine, machine: not mine.machine }))
  }
}
