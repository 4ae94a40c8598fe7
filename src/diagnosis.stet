// Finds each machine's likely faults, in three steps.
//
// 1. evidence.stet puts its checked sheets in order, and sets the source's mistakes apart.
// 2. rounds.stet runs the searches of search.stet. In each, explanation.stet takes out the errors
//    of the other faults that are known, leads.stet finds the sightings in what's left, and
//    recurrence.stet accepts some stretches of pages. The last search also says which are ruined.
// 3. fault.stet gives each stretch its bounds, and judges its repairs.

import ./evidence { evidence_of }
import ./fault { Fault, fault_of }
import ./joining
import ./repair { Repair }
import ./rounds { Inquiry }
import ./search { Search }
import ./sheet { Sheet, SheetId }
import ./source { SourceMistakes }

// The machines' faults, and their sheets that are ruined.
pub data Diagnosis { faults: List<Fault>, ruined: Set<SheetId> }

// The repairs decide each fault's `outcome` and nothing else. They're judged here because a check
// has to be clear by the cells that no other fault explains, and those aren't kept.
pub fn diagnose(sheets: [Sheet], mistakes: SourceMistakes, repairs: [Repair] = []) -> Diagnosis {
  // No machine is blamed or cleared by a check of another's work.
  claim every found in result.faults {
    found.names_only(id => sheets.any(sheet => sheet.id == id and sheet.machine == found.machine))
  }

  // Rule 4: it takes a repair that covers the fault, and a check of its machine's later work.
  claim every found in result.faults {
    found.rests_on(repairs)
      and if found.outcome.repaired_at is some(at) {
        sheets.any(sheet => sheet.machine == found.machine and sheet.id.embossed_at >= at)
      }
  }

  var inquiries = sheets
    .group_by(sheet => sheet.machine)
    .map((machine, own) => Inquiry(machine, Frozen.of(evidence_of(own, mistakes))))
  prove every inquiry in inquiries { has_only(inquiry, sheets) }
  ruined = rounds.run_searches(edit inquiries)
  prove every inquiry in inquiries { has_only(inquiry, sheets) }
  Diagnosis { faults: inquiries.flat_map(inquiry => faults_of(inquiry, ruined, repairs)), ruined }
}

// Whether each of its pages is one of its machine's own sheets.
spec fn has_only(inquiry: Inquiry, sheets: [Sheet]) -> Bool {
  every page in inquiry.pages() {
    sheets.any(sheet => sheet.id == page.id and sheet.machine == inquiry.machine)
  }
}

// Whether a fault is this machine's, and is judged by its pages alone.
spec fn has_shown(inquiry: Inquiry, found: Fault) -> Bool {
  found.machine == inquiry.machine
    and found.names_only(id => inquiry.pages().any(page => page.id == id))
    and if found.outcome.repaired_at is some(at) {
      inquiry.pages().any(page => page.id.embossed_at >= at)
    }
}

fn faults_of(inquiry: Inquiry, ruined: Set<SheetId>, repairs: [Repair]) -> List<Fault> {
  claim every found in result { has_shown(inquiry, found) and found.rests_on(repairs) }

  var faults = List<Fault>()
  for search in Search.all {
    stretches = inquiry.found_by(search)
    if stretches.is_empty() { continue }
    pages = inquiry.pages_seen_by(search)
    for stretch in joining.join_across_ruins(stretches, pages.value, ruined) {
      faults.push(fault_of(inquiry.machine, stretch, pages.value, ruined, repairs))
    }
  }

  faults
}
