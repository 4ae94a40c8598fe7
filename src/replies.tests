// What the scenes read from `/causes` and `/inspections`. Times all have one form, so they can be
// compared as text.

import json { Json }
import ./clients { client }

pub data ShownSheet { embossed_at: Text, volume: Text, page: Int }

pub data ShownCause {
  id: Text,
  kind: Text,
  summary: Text,
  status: Text,
  machine: Text?,
  source: Text?,
  page: Int?,
  wrong_cells: Int,
  clear_before: ShownSheet?,
  first_seen: ShownSheet,
  last_seen: ShownSheet,
  clear_after: ShownSheet?,
  failed_repairs: List<Text>,
  repaired_at: Text?,
  dismissed_by: Text?,
  note: Text?,
}

data ShownCauses is Json { causes: List<ShownCause> }

pub fn shown_causes() -> List<ShownCause> {
  json.decode<ShownCauses>(client("meg").get("/causes").body).causes
}

pub fn only_cause() -> ShownCause {
  causes = shown_causes()
  expect causes.size == 1
  causes[0]
}

// A sheet as in "v1:10", or "-" if there's none.
pub fn name_of(sheet: ShownSheet?) -> Text {
  if sheet is some(id) { "{id.volume}:{id.page}" } else { "-" }
}

// Its four pages from `clear_before` to `clear_after`, as in "- v1:10 v1:25 v1:65".
pub fn ShownCause.span(self) -> Text {
  "{name_of(@clear_before)} {name_of(@first_seen)} {name_of(@last_seen)} {name_of(@clear_after)}"
}

pub data ShownRange { first: Int, last: Int }
pub data ShownReason { cause_id: Text, pages: List<ShownRange> }

pub data ShownVolume {
  volume: Text,
  page_count: Int,
  pages: List<ShownRange>,
  cause_count: Int,
  reasons: List<ShownReason>,
}

data ShownVolumes is Json { volumes: List<ShownVolume> }

pub fn shown_volumes() -> List<ShownVolume> {
  json.decode<ShownVolumes>(client("meg").get("/inspections").body).volumes
}

// Each volume to inspect and its pages, as in "v1 1-3 5-5".
pub fn to_inspect() -> List<Text> {
  shown_volumes().map(it => {
    "{it.volume} {it.pages.map(range => "{range.first}-{range.last}").join(" ")}"
  })
}

// How many of a volume's pages are clean, faulty and unchecked.
pub fn page_counts(volume: Str) -> (Int, Int, Int) {
  shown = client("pia").get("/volumes/{volume}")
  (shown.int_at("clean_pages"), shown.int_at("faulty_pages"), shown.int_at("unchecked_pages"))
}
