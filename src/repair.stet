// A repair of a machine, or a correction of one page of a source.

import json { Json }
import ./pattern { Pattern }
import ./volume { Name, PageNumber, Run }

pub type Part = pin_1 | pin_2 | pin_3 | pin_4 | pin_5 | pin_6 | feed | all
pub Part is Json

const pins: [Part; 6] = [:pin_1, :pin_2, :pin_3, :pin_4, :pin_5, :pin_6]

fn Part.covers(self, pattern: Pattern) -> Bool {
  self is :all or match pattern {
    :missing_dot(dot) | :extra_dot(dot) => self == pins[dot - 1]
    :line(_) | :column(_) | :spot(_, _) => self is :feed
    :unexplained => false
  }
}

// What was repaired.
pub type Target = machine(name: Text, part: Part) | source(name: Name, page: PageNumber)

// Whether the run is this machine's, or has this page of this source.
pub fn Target.is_in(self, run: Run) -> Bool {
  match self {
    :machine(name, _) => run.machine == name
    :source(name, page) => run.source == name and run.has_page(page)
  }
}

pub type Note = Text where it.char_count() <= 500, "must be at most 500 characters"

pub data Repair { target: Target, at: Moment, manager: Text, note: Note? }

// Whether both record the same work, whoever posted them.
pub fn Repair.repeats(self, other: Repair) -> Bool { @at == other.at and @target == other.target }

// README.md's rule. Only claims use this, so that one slip can't change both it and the code.
pub spec fn Repair.covers(self, machine: Str, pattern: Pattern) -> Bool {
  @target is :machine(name, part) and name == machine and match part {
    :pin_1 => pattern is :missing_dot(1) | :extra_dot(1)
    :pin_2 => pattern is :missing_dot(2) | :extra_dot(2)
    :pin_3 => pattern is :missing_dot(3) | :extra_dot(3)
    :pin_4 => pattern is :missing_dot(4) | :extra_dot(4)
    :pin_5 => pattern is :missing_dot(5) | :extra_dot(5)
    :pin_6 => pattern is :missing_dot(6) | :extra_dot(6)
    :feed => pattern is :line(_) | :column(_) | :spot(_, _)
    :all => true
  }
}

pub spec fn Repair.corrects(self, source: Text, page: Int) -> Bool {
  @target is :source(name, number) and name == source and number == page
}

// The times of the repairs that cover this fault of this machine.
pub fn times_covering(repairs: [Repair], machine: Str, pattern: Pattern) -> List<Moment> {
  claim every at: Moment {
    result.has(at) == any repair in repairs { repair.at == at and repair.covers(machine, pattern) }
  }

  repairs.filter_map(repair => {
    :machine(name, part) = repair.target else return none
    if name == machine and part.covers(pattern) { repair.at } else { none }
  })
}

// The times of the corrections of each source and page that has any.
pub fn corrections_in(repairs: [Repair]) -> Map<(Text, Int), List<Moment>> {
  claim every place: (Text, Int) {
    every at: Moment {
      (result.get(place) is some(found) and found.has(at))
        == any repair in repairs { repair.at == at and repair.corrects(place.0, place.1) }
    }
  }

  var times = Map<(Text, Int), List<Moment>>()
  for repair in repairs {
    if repair.target is :source(name, page) {
      times.get_or_insert((name, page), []).push(repair.at)
    }
  }

  times
}
