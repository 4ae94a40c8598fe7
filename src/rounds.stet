// Runs the searches. One fault can hide another, so they're run in rounds, and each is run again
// whenever the stretches that it allows for have changed.

import ./evidence { Evidence, are_in_order, are_same_sheets }
import ./explanation { Explainer }
import ./leads { Leads }
import ./recurrence
import ./search { Search }
import ./sheet { SheetId }
import ./stretch { Stretch }

// The answers seldom change after the third round. This stops any that go round in a circle.
const last_round = 6

// The searches whose stretches this one allows for in this round, or none if it sits the round out.
table allowed_for(search: Search, round: Int) -> List<Search>? {
  // A line that's hidden at first may be taken for several spots, which would go on hiding it.
  :lines or :columns | 1..=2             => [:lines, :columns, :pins]
  :lines or :columns | _                 => [:lines, :columns, :spots, :pins]
  :spots             | _                 => [:lines, :columns, :pins]

  // Places are always judged by the pins that are reported, so those can't change after them.
  :pins              | rounds.last_round => none
  :pins              | _                 => [:lines, :columns, :spots, :pins]

  // This takes what all the others leave, so it runs once, at the end.
  :unexplained       | rounds.last_round => [:lines, :columns, :spots, :pins]
  :unexplained       | _                 => none
}

// What a search `found` when it last ran, and the `known` stretches that it allowed for.
data Searched { known: List<Stretch>, found: List<Stretch> }

// The searches of one machine's pages.
pub type Inquiry {
  pub readonly machine: Text,
  explainer: Explainer,
  searched: Map<Search, Searched> = Map(),
}

pub fn Inquiry.new(machine: Text, pages: Frozen<List<Evidence>>) -> Inquiry {
  proved require are_in_order(pages.value)

  Inquiry { machine, explainer: Explainer(pages) }
}

// Its pages before any of its faults has explained an error.
pub spec fn Inquiry.pages(self) -> [Evidence] { @explainer.pages.value }

pub fn Inquiry.found_by(self, search: Search) -> [Stretch] {
  (@searched.get(search) else return []).found
}

// The pages as a search saw them when it last ran.
pub fn Inquiry.pages_seen_by(self, search: Search) -> Frozen<List<Evidence>> {
  claim are_in_order(result.value) and are_same_sheets(result.value, @pages())

  last = @searched.get(search) else panic("each search has run")
  @explainer.pages_for(search, last.known)
}

spec fn Inquiry.is_same_as(self, other: Inquiry) -> Bool {
  @machine == other.machine and are_same_sheets(@pages(), other.pages())
}

spec fn are_same_inquiries(these: [Inquiry], those: [Inquiry]) -> Bool {
  these.size == those.size and every at in 0..these.size { these[at].is_same_as(those[at]) }
}

// Returns the sheets that are ruined, by the errors that no other kind of fault explains.
pub fn run_searches(edit inquiries: List<Inquiry>) -> Set<SheetId> {
  claim are_same_inquiries(inquiries, old inquiries)

  var ruined = Set<SheetId>()
  for round in 1..last_round + 1 {
    for search in Search.all {
      others = allowed_for(search, round) else continue
      known = inquiries.map(inquiry => others.flat_map(other => inquiry.found_by(other)))
      is_up_to_date = every at, inquiry in inquiries { inquiry.has_run(search, known[at]) }
      if is_up_to_date { continue }

      seen = run_search(search, known, edit inquiries)
      if search is :unexplained { ruined = ruined_in(seen) }
    }
  }

  ruined
}

fn Inquiry.has_run(self, search: Search, known: [Stretch]) -> Bool {
  @searched.get(search) is some(last) and last.known == known
}

// Searches all of the machines, since they're judged by each other's copies. `known` has each one's
// stretches to allow for. Returns each one's pages as the search saw them.
fn run_search(
  search: Search,
  known: [List<Stretch>],
  edit inquiries: List<Inquiry>,
) -> List<Frozen<List<Evidence>>> {
  claim are_same_inquiries(inquiries, old inquiries)

  views = List.filled_by(inquiries.size, at => inquiries[at].explainer.view_for(search, known[at]))
  all_pages = views.map(view => view.pages)
  for at, view in take views {
    found = recurrence.find_stretches(Leads(view, known[at], all_pages))
    inquiries[at].record(search, Searched { known: known[at], found })
  }

  all_pages
}

fn Inquiry.record(edit self, search: Search, take latest: Searched) {
  claim @is_same_as(old self)

  if search is :pins { @explainer.set_pins(latest.found) }
  @searched[search] = latest
}

fn ruined_in(all_pages: [Frozen<List<Evidence>>]) -> Set<SheetId> {
  var ruined = Set<SheetId>()
  for pages in all_pages {
    for page in pages.value {
      if page.has_ruinous_errors() { ruined.add(page.id) }
    }
  }

  ruined
}
