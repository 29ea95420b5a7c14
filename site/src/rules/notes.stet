// What the student has observed at one outcrop.
import json { Json }
import ./field_tests { FieldTest, Reading }

pub table Surface | label: Str {
  fresh           | "Fresh"
  weathered       | "Weathered"
}

// Anything that she can pick among the facets.
pub type Choice = reading(Reading) | untried(FieldTest) | surface(Surface)

pub type Notes { pub readonly readings: List<Reading>, pub readonly surface: Surface }
  // No test has two readings.
  // allow(slow-guard): with so few tests, a long list is refused within its first few readings.
  claim every later in 0..@readings.size {
    every earlier in 0..later { @readings[earlier].test != @readings[later].test }
  }

pub Notes is Json

pub fn Notes.new() -> Notes { Notes { readings: [], surface: :fresh } }

pub fn Notes.reading_for(self, test: FieldTest) -> Reading? {
  claim every reading: Reading {
    (result == reading) == (reading.test == test and @readings.has(reading))
  }

  @readings.first_where(reading => reading.test == test)
}

pub fn Notes.has_tried(self, test: FieldTest) -> Bool {
  @readings.any(reading => reading.test == test)
}

// Weathering can turn a rock almost any color.
pub fn Notes.trusts(self, test: FieldTest) -> Bool { test != :color or @surface == :fresh }

pub fn Notes.has_chosen(self, choice: Choice) -> Bool {
  // A choice is ticked exactly when making it would change nothing.
  spec chosen = @after(choice)
  claim result
    == (chosen.surface == @surface
      and every reading: Reading { chosen.readings.has(reading) == @readings.has(reading) })

  match choice {
    :reading(reading) => @readings.has(reading)
    :untried(test) => not @has_tried(test)
    :surface(surface) => @surface == surface
  }
}

// This never sees the catalog, so her observations stay put whether or not anything fits them.
pub fn Notes.after(self, choice: Choice) -> Notes {
  claim match choice {
    :reading(reading) => result.readings.has(reading)
    :untried(test) => every noted in result.readings { noted.test != test }
    :surface(surface) => result.surface == surface
  }

  claim every kept in @readings { result.readings.has(kept) or is_about(choice, kept.test) }
  claim every noted in result.readings { @readings.has(noted) or choice == :reading(noted) }
  claim result.surface == @surface or choice is :surface(_)

  match choice {
    :reading(reading) => Notes { ..self, readings: @readings_except(reading.test) + [reading] }
    :untried(test) => Notes { ..self, readings: @readings_except(test) }
    :surface(surface) => Notes { ..copy self, surface }
  }
}

// Withdraws those readings, and leaves the rest as they were.
pub fn Notes.without(self, withdrawn: [Reading]) -> Notes {
  claim result.surface == @surface
  claim every reading: Reading {
    result.readings.has(reading) == (@readings.has(reading) and not withdrawn.has(reading))
  }

  Notes { ..self, readings: @readings.filter(reading => not withdrawn.has(reading)) }
}

fn Notes.readings_except(self, test: FieldTest) -> List<Reading> {
  @readings.filter(reading => reading.test != test)
}

spec fn is_about(choice: Choice, test: FieldTest) -> Bool {
  choice == :untried(test) or (choice is :reading(reading) and reading.test == test)
}
