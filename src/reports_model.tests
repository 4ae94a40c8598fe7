// Compares the reports with a plain list of sheets, over random runs, checks and withdrawals.

import server/scenarios
import ./clients {
  client, page, pangram, pangram_without_dot_3, post_checks, post_run, with_server,
}
import ./replies { shown_volumes }

with scenarios

// With so few of each, steps often overlap, reprint a page or share a time.
type Few = Int where 1 <= it <= 3
type Finding = clean | lost_dot | typo

type Step =
  | emboss(is_west: Bool, volume: Few, pages: (Few, Few), day: Few)
  | check(sheet: u8, finding: Finding)
  | withdraw(sheet: u8)

type Steps = List<Step> where it.size <= 24

data ModelSheet {
  machine: Text,
  volume: Text,
  run: Text,
  page: Int,
  day: Int,
  finding: Finding? = none,
}

fn source_of(volume: Str) -> Text {
  if volume == "v3" { "poem" } else { "tale" }
}

fn ModelSheet.came_before(self, other: ModelSheet) -> Bool {
  if @run == other.run { @page < other.page } else { @day < other.day }
}

// Takes a step on the server, and in a plain list of every sheet that was embossed.
fn take_step(edit sheets: List<ModelSheet>, step: Step) {
  match step {
    :emboss(is_west, number, (a, b), day) => {
      (machine, volume) = (if is_west { "west" } else { "east" }, "v{number}")
      (first, last) = (min(a, b), max(a, b))
      reply = post_run(machine, volume, source_of(volume), (first, last), day)
      is_taken =
        sheets.any(it => it.volume == volume and it.day == day and first <= it.page <= last)
      expect (reply.status() == 201) == not is_taken
      if is_taken { return }
      for at in first..=last {
        sheets.push(ModelSheet { machine, volume, run: reply.text_at("run"), page: at, day })
      }
    }
    :check(pick, finding) => {
      at = Int(pick) % sheets.size
      edit sheet = sheets[at]
      found = match finding {
        :clean => pangram
        :lost_dot => pangram_without_dot_3
        :typo => pangram.replace("⠓", "⠛")
      }

      reply = post_checks("pia", sheet.volume, [page(sheet.page, pangram, found, sheet.run)])
      expect reply.status()
        == if sheet.finding is none { 201 } else if sheet.finding == finding { 200 } else { 409 }
      sheet.finding = sheet.finding else finding
    }
    :withdraw(pick) => {
      at = Int(pick) % sheets.size
      edit sheet = sheets[at]
      reply = client("meg").delete("/volumes/{sheet.volume}/runs/{sheet.run}/checks/{sheet.page}")
      expect reply.status() == if sheet.finding is none { 404 } else { 204 }
      sheet.finding = none
    }
  }
}

// Whether two machines made the same mistake in this page of its source.
fn is_mistranscribed(sheet: ModelSheet, sheets: [ModelSheet], finding: Finding) -> Bool {
  ["east", "west"].all(machine => sheets.any(it => {
    it.machine == machine
      and it.finding == finding
      and it.page == sheet.page
      and source_of(it.volume) == source_of(sheet.volume)
  }))
}

// A dead pin may have spoiled any page of its machine, unless a clear check surely came between the
// two. Returns none where the answer depends on how causes are joined.
fn is_to_be_inspected(sheet: ModelSheet, sheets: [ModelSheet]) -> Bool? {
  if sheet.finding is not none { return false }
  if [Finding.lost_dot, Finding.typo].any(it => is_mistranscribed(sheet, sheets, it)) {
    return true
  }

  own = sheets.filter(it => it.machine == sheet.machine and it.finding is not none)
  sightings =
    own.filter(it => it.finding == :lost_dot and not is_mistranscribed(it, sheets, :lost_dot))

  // Six typos could be a machine's fault too.
  if sightings.is_empty() and own.count(it => it.finding == :typo) < 6 { return false }
  is_exposed = sightings.any(seen => not own.any(clear => {
    clear.finding != :lost_dot
      and ((seen.came_before(clear) and clear.came_before(sheet))
        or (sheet.came_before(clear) and clear.came_before(seen)))
  }))

  if is_exposed { true } else { none }
}

test "the reports agree with a plain list of sheets" (steps: Steps) {
  with_server(() => {
    var sheets = List<ModelSheet>()
    for volume in 1..=3 {
      take_step(edit sheets, :emboss(volume == 2, volume, (1, 3), 2))
    }

    for step in steps { take_step(edit sheets, step) }

    dots = client("meg").get("/dots")
    expect dots.int_at("dots.2.should_have") == 9 * sheets.count(it => it.finding is not none)
    expect dots.int_at("dots.2.missing") == 9 * sheets.count(it => it.finding == :lost_dot)
    expect dots.int_at("dots.2.missing_in_source")
      == 9
        * sheets.count(it => it.finding == :lost_dot and is_mistranscribed(it, sheets, :lost_dot))

    listed = shown_volumes()
    expect listed.all(it => it.page_count == it.pages.sum(range => range.last - range.first + 1))
    for sheet in sheets {
      if sheets.any(
        it => it.volume == sheet.volume and it.page == sheet.page and it.day > sheet.day
      ) {
        continue
      }

      status = client("pia").get("/volumes/{sheet.volume}").text_at("pages.{sheet.page - 1}.status")
      expect status
        == if sheet.finding is none {
          "unchecked"
        } else if sheet.finding == :clean {
          "clean"
        } else {
          "faulty"
        }

      is_listed = listed.any(
        it => it.volume == sheet.volume
          and it.pages.any(range => range.first <= sheet.page <= range.last)
      )
      if is_to_be_inspected(sheet, sheets) is some(expected) { expect is_listed == expected }
    }
  })
}
