import json
import random
import test_tabs { css, open_tab, role, wait }
import ../district/catalog
import ../rules/field_tests { Reading }
import ../rules/notes { Choice, Surface }
import ../rules/outcrop { invent }
import ../rules/samples { noting }
import ../steps {
  add_station, at_the_red_crag, clearings, observe, pick, press_if_shown, saved_traverse, ticked,
}

with test_tabs

test "an outcrop describes each test that she has the kit for, and the suggested one in place" {
  tab = at_the_red_crag()
  expect tab.is_visible("An old crag, stained and crusted by centuries of rain.")
  expect tab.texts(css("#advice .sighting")) == ["A rough, square-cornered lump comes away."]
  tab.click(role(:tab, "Magnetism"))
  expect tab.texts(css("#practice .sighting")) == ["The thread leans a hair toward the chip."]
  tab.click("Magnet")
  expect tab.texts(css("#practice .sighting")) == ["You can't tell without a magnet."]
}

test "the answer says where her notes went wrong" {
  tab = at_the_red_crag()
  observe(tab, [:red, :medium])
  tab.click("Show the answer")
  expect tab.texts(css(".answer p")) == [
    "It's the Brannock Graywacke. Your notes ruled it out.",
    "Grain size: you noted “Medium”, but it was “Coarse”.",
    "The surface was weathered, so its color couldn't be trusted.",
  ]
  pick(tab, "surface", "Weathered")
  observe(tab, [:coarse])
  expect tab.texts(css(".answer p"))
    == ["It's the Brannock Graywacke. It's one of your 4 candidates."]
  observe(tab, [:faint_pull])
  expect tab.has_text(css(".answer"), "Your notes single it out.")
  tab.click("Start over")
  expect tab.has_text(css(".answer"), "Brannock Graywacke")
  tab.click("Another practice outcrop")
  expect tab.count(css(".answer")) == 0
}

test "the answer names every misreading" {
  tab = at_the_red_crag()
  observe(tab, [:medium, :blocky, :no_pull])
  tab.click("Show the answer")
  expect tab.texts(css(".answer p"))[1..3] == [
    "Grain size: you noted “Medium”, but it was “Coarse”.",
    "Magnetism: you noted “No pull”, but it was “Faint pull”.",
  ]
}

test "the answer says so if she took a fresh face for a weathered one" {
  tab = open_tab("/")
  tab.store(:local, "practice", "1")
  pick(tab, "surface", "Weathered")
  tab.click("Show the answer")
  expect tab.texts(css(".answer p")) == [
    "It's the Brannock Graywacke. It's one of your 24 candidates.",
    "The surface was fresh, so its color could be trusted.",
  ]
}

// Seed 1 gives a fresh outcrop, and 7 a weathered one.
test "the answer corrects any choice that isn't what the outcrop shows, and no other" {
  set_time_limit(120s)
  seed: u32 = each(1, 7)
  outcrop = invent(catalog.units, seed)
  tab = open_tab("/")
  tab.store(:local, "practice", "{seed}")
  tab.click("Show the answer")
  truth = noting(outcrop.readings).after(:surface(outcrop.surface))
  surfaces = Surface.all.map(surface => Choice.surface(surface))
  for choice in surfaces + Reading.all.map(reading => Choice.reading(reading)) {
    tab.store(:local, "practice-notes", json.encode(truth.after(choice)))
    corrections = tab.count(css(".answer p + p"))
    expect corrections == if truth.has_chosen(choice) { 0 } else { 1 }
  }
}

test "practice that's begun by mistake is ended, and her own notes come back" {
  tab = open_tab("/")
  observe(tab, [:gray])
  tab.click("Try a practice outcrop")
  expect ticked(tab) == ["Fresh"] and tab.count(css("#practice")) == 1
  tab.click("End practice")
  expect ticked(tab) == ["Fresh", "Gray"] and tab.count(css("#practice")) == 0
}

test "practice outlasts a reload, until it's ended" {
  tab = open_tab("/")
  tab.click("Try a practice outcrop")
  seen = tab.texts(css(".sighting"))
  tab.reload()
  expect seen.size == 2 and tab.texts(css(".sighting")) == seen
  tab.click("End practice")
  tab.reload()
  expect tab.count(css(".sighting")) == 0
}

test "her own observations are still there when she has finished practicing" {
  tab = open_tab("/")
  observe(tab, [:gray, :hard])
  tab.click("Try a practice outcrop")
  observe(tab, [:red])
  tab.reload()
  expect ticked(tab) == ["Fresh", "Red"]
  tab.click("End practice")
  expect ticked(tab) == ["Fresh", "Gray", "Scratches steel"]
}

test "practice begins blank, even if another tab saved a reading just as the last one ended" {
  tab = open_tab("/")
  tab.store(:local, "practice-notes", json.encode(noting([:red])))
  tab.click("Try a practice outcrop")
  expect ticked(tab) == ["Fresh"]
}

type Step = note | weather | clear | undo | linger | reload | change_tabs

// A few long runs cost far less than the 200 that a parameter would get.
test "nothing that she does in practice changes her own observations" {
  set_time_limit(120s)
  var dice = random.new(each(0..8))
  tabs = [open_tab("/"), open_tab("/")]
  var current = 0
  add_station(tabs[current], "Same unit", [:gray, :hard])
  saved = saved_traverse(tabs[current])
  tabs[current].click("Try a practice outcrop")
  for _ in 0..25 {
    tab = tabs[current]
    match Step.all[dice.below(Step.all.size)] {
      :note => observe(tab, dice.sample(Reading.all, 1))
      :weather => pick(tab, "surface", "Weathered")
      :clear => press_if_shown(tab, clearings[dice.below(clearings.size)])
      :undo => press_if_shown(tab, "Undo")
      :linger => wait(11s)
      :reload => tab.reload()
      :change_tabs => current = 1 - current
    }

    press_if_shown(tab, "Try a practice outcrop")
  }

  tabs[current].click("End practice")
  for tab in tabs {
    expect ticked(tab) == ["Fresh", "Same unit", "Gray", "Scratches steel"]
  }

  expect saved_traverse(tabs[current]) == saved
}
