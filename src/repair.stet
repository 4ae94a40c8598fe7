// A repair of a machine, or a correction of one page of a source.

import json { Json }
import ./pattern { Pattern }
import ./volume { Name, PageNumber, Run }

pub type Part = pin_1 | pin_2 | pin_3 | pin_4 | pin_5 | pin_6 | feed | all
pub Part is Json

const pins: [Part; 6] = [:pin_1, :pin_2, :pin_3, :pin_4, :pin_5, :pin_6]

fn Part.covers(self, pattern: Pattern) -> Bool {
  self is :all or match pattern {
    :missing_dot(dot) | :extra_dot(dot) => self == pins[dot - 1]
    :line(_) | :column(_) | :spot(_, _) => self is :feed
    :anywhere => false
  }
}

// What was repaired.
pub type Target = machine(name: Text, part: Part) | source(name: Name, page: PageNumber)

// Whether the run is this machine's, or has this page of this source.
pub fn Target.is_in(self, run: Run) -> Bool {
  match self {
    :machine(name, _) => run.machine == name
    :source(name, page) => run.source == name and run.has_page(page)
  }
}

pub type Note = Text where it.char_count() <= 500, "must be at most 500 characters"

pub data Repair { target: Target, at: Moment, manager: Text, note: Note? }

// Whether both record the same work, whoever posted them.
pub fn Repair.repeats(self, other: Repair) -> Bool { @at == other.at and @target == other.target }

// The times of the repairs that cover this fault of this machine.
pub fn times_covering(repairs: [Repair], machine: Str, pattern: Pattern) -> List<Moment> {
  repairs.filter_map(repair => {
    :machine(name, part) = repair.target else return none
    if name == machine and part.covers(pattern) { repair.at } else { none }
  })
}

// The times of the corrections of each source and page that has any.
pub fn corrections_in(repairs: [Repair]) -> Map<(Text, Int), List<Moment>> {
  var times = Map<(Text, Int), List<Moment>>()
  for repair in repairs {
    if repair.target is :source(name, page) {
      times.get_or_insert((name, page), []).push(repair.at)
    }
  }

  times
}
