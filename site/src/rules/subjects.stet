// The work on the twelve subjects' windows, as collection.stet has that on the player's own.
import json { Json }
import ./puzzle { Puzzle }
import ./records { Record }
import ./table { Table }
import ./themes { Theme }

// The records are kept by their subjects' names.
pub type Subjects { records: Map<Text, Record> = Map() }

pub Subjects is Json

pub fn Subjects.new() -> Subjects { Subjects {} }

// A subject that has never been played has a new record.
pub fn Subjects.record_of(self, theme: Theme) -> Record { @records.get(theme.name) else Record {} }

spec fn differ_only_in(theme: Theme, before: Subjects, after: Subjects) -> Bool {
  every other: Theme {
    other == theme or after.record_of(other) == before.record_of(other)
  }
}

pub fn Subjects.update(edit self, theme: Theme, puzzle: Puzzle, table: Table, hints: u32) {
  claim differ_only_in(theme, old self, self)

  @records.get_or_insert(theme.name, Record {}).update(puzzle, table, hints)
}

pub fn Subjects.replace(edit self, theme: Theme, record: Record) {
  claim @record_of(theme) == record and differ_only_in(theme, old self, self)

  @records[theme.name] = record
}
