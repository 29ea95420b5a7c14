import test_tabs { css, open_tab }
import ../steps { observe, pick, sheets_linked_from_advice, shown, ticked }

with test_tabs

test "when nothing fits, the observations stay and the suspect ones are flagged" {
  tab = open_tab("/")
  observe(tab, [:gray, :conchoidal, :brisk_fizz, :hard])
  expect shown(tab).is_empty() and tab.is_visible("0 of 24 units fit")
  expect ticked(tab) == ["Fresh", "Gray", "Brisk fizz", "Scratches steel", "Conchoidal"]
  expect tab.texts(css(".recheck h3")) == ["Recheck acid", "Recheck hardness"]
  expect tab.texts(css(".remark")) == ["recheck", "recheck"]
  expect tab.texts(css(".suspect input:checked + .name")) == ["Brisk fizz", "Scratches steel"]
  expect tab.texts(css(".recheck .muted")) == [method(:acid), method(:hardness)]
  expect tab.texts(css(".recheck:not(:last-child) strong"))
    == ["Tindle Chert", "Stark Pike Rhyolite", "Whetstone Tuff", "Hoarstone Quartzite"]
  expect tab.texts(css(".recheck:last-child strong")) == ["Dovecote Limestone"]
  expect tab.texts(css(".recheck:last-child small")) == ["Hardness on record: only steel marks it"]
  tab.click("Withdraw “Brisk fizz” (4)")
  expect shown(tab) == ["Ct", "Or", "Ot", "Oq"] and tab.count(css(".suspect")) == 0
}

test "a suspect color can be put down to weathering, and stays noted" {
  tab = open_tab("/")
  observe(tab, [:red, :graptolites])
  tab.click("It's weathered (4)")
  expect shown(tab) == ["Sw", "Sp", "Os", "Oq"]
  expect ticked(tab) == ["Weathered", "Red", "Graptolites"]
}

test "two mistakes are flagged, explained and withdrawn together" {
  tab = open_tab("/")
  observe(tab, [:black, :pebbly, :laminated, :graptolites, :brisk_fizz, :soft])
  expect tab.texts(css(".recheck h3")) == ["Recheck grain size and acid"]
  expect tab.texts(css(".suspect input:checked + .name")) == ["Pebbly", "Brisk fizz"]
  expect tab.texts(css(".remark")) == ["recheck", "recheck"]
  expect tab.texts(css(".recheck small"))
    == ["Grain size on record: very fine", "Acid on record: no fizz"]
  tab.click("Withdraw “Pebbly” and “Brisk fizz” (1)")
  expect shown(tab) == ["Sp"]
  expect ticked(tab) == ["Fresh", "Black", "Laminated", "Graptolites", "Fingernail marks it"]
}

test "a weathered color isn't blamed, and withdrawing leaves the surface weathered" {
  tab = open_tab("/")
  observe(tab, [:buff, :conchoidal, :brisk_fizz, :hard])
  pick(tab, "surface", "Weathered")
  expect tab.texts(css(".recheck h3")) == ["Recheck acid", "Recheck hardness"]
  tab.click("Withdraw “Brisk fizz” (4)")
  expect shown(tab) == ["Ct", "Or", "Ot", "Oq"]  // None of these is ever buff.
  expect ticked(tab) == ["Weathered", "Buff", "Scratches steel", "Conchoidal"]
}

test "None found is never to be rechecked, or a reason against a unit" {
  tab = open_tab("/")
  observe(tab, [:coarse, :brisk_fizz, :barren])
  expect shown(tab) == ["Ch"]
  observe(tab, [:hard])
  expect tab.texts(css(".recheck h3")) == ["Recheck acid", "Recheck hardness"]
  expect tab.texts(css(".recheck:not(:last-child) strong"))
    == ["Ember Sandstone", "Quernby Grit", "Brannock Graywacke"]
  expect tab.texts(css(".recheck:last-child strong")) == ["Highscar Limestone"]
  expect sheets_linked_from_advice(tab)
    == ["Ember Sandstone", "Quernby Grit", "Brannock Graywacke", "Highscar Limestone"]
  tab.click(css(".recheck:last-child a"))
  expect tab.texts(css("dl > :last-child dd")) == ["Ruled out by hardness"]
  expect tab.is_visible("You noted: none found")
}
