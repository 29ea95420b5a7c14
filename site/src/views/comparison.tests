import test_tabs { css, open_tab }
import ../model { lookalike_of, record_of, tests_that_part }
import ../steps { observe, pick }

with test_tabs

test "a sheet says how to tell the unit from its lookalike, and where that lies" {
  tab = open_tab("/?unit=Cm")
  expect tab.texts(css(".lookalike a")) == ["Dovecote Limestone"]
  expect tab.texts(css(".tell"))
    == ["Try a drop of acid. This unit: fizz only as powder. The lookalike: brisk fizz."]
  expect tab.texts(css(".decisive")) == ["Fizz only as powder", "Brisk fizz"]
  expect tab.has_text(css(".whereabouts"), "lies directly above")
  tab.click(css(".lookalike a"))
  expect tab.has_text(css(".whereabouts"), "The Millbeck Cementstone lies directly below")

  // The ten units from the Tindle Chert to the Withen Siltstone lie between these two.
  tab.visit("/?unit=Cs")
  expect tab.has_text(css(".whereabouts"), "The Pencil Gill Shale lies 868 m below")
  tab.click(css(".lookalike a"))
  expect tab.has_text(css(".whereabouts"), "The Lantern Shale lies 868 m above")
}

test "a sheet gives every decisive test, when there are several" {
  tab = open_tab("/?unit=Cc")
  expect tab.texts(css(".lookalike a")) == ["Pencil Gill Shale"]
  expect tab.texts(css(".tell")) == [
    "Search for fossils. This unit: plants. The lookalike: graptolites.",
    "Break off a piece. This unit: blocky or conchoidal. The lookalike: platy.",
  ]
  expect tab.texts(css(".decisive")) == ["Plants", "Graptolites", "Blocky or conchoidal", "Platy"]
}

test "the table has each record, with her own observations beside them" {
  tab = open_tab("/")
  observe(tab, [:buff, :brisk_fizz, :hard])
  pick(tab, "surface", "Weathered")
  tab.visit("/?unit=Sw")
  expect tab.texts(css(".own")) == [
    "Gray",
    "Very fine to fine",
    "Laminated to thin beds",
    "None found, graptolites or burrows",
    "Not recorded",
    "Only steel marks it",
    "Blocky",
    "No pull",
  ]
  expect tab.texts(css(".noted"))
    == ["You noted: buff, weathered", "You noted: brisk fizz", "But you noted: scratches steel"]
}

test "every sheet has a column, both neighbors, and each test that parts it from its lookalike" {
  set_time_limit(120s)
  tab = open_tab("/")
  names = catalog.units.map(unit => unit.name)
  for i, unit in catalog.units {
    tab.visit("/?unit={unit.code}")
    expect tab.attribute(css(".subject .outline"), "fill") == "url(#hatch-{unit.rock.name})"
    expect tab.count(css(".tell")) > 0
    expect tab.texts(css(".above .name")) == names[max(i - 1, 0)..i]
    expect tab.texts(css(".below .name")) == names[i + 1..min(i + 2, names.size)]
    other = lookalike_of(unit)
    parting = tests_that_part(unit, other)
    expect tab.texts(css(".lookalike a")) == [other.name]
    expect tab.texts(css(".tell strong")) == parting.map(test => "{test.prompt}.")
    expect tab.texts(css(".own.decisive")) == parting.map(test => record_of(unit, test).text())
    expect tab.texts(css(".other")) == FieldTest.all.map(test => record_of(other, test).text())
  }
}
