# Outcrop Identification Register

This page helps a geology student work out which rock unit an outcrop belongs to. You tick what you can see, and it
narrows the 24 units of the Wyndrow district and names the test that would best split the rest. It keeps each outcrop
as a *station* on your *traverse*, which is the line of outcrops that you walk. The district and its rocks are invented.

## Getting started

The page runs in your browser, and has no server. It's written in Stet, whose pages are experimental. With Stet and
Node 22.15 or later, run this in the project's folder, and open http://127.0.0.1:8080.

    stet run --watch

Suppose that you're at a gray rock whose grains are too small to see.

1. Tick **Gray** under Color, and **Very fine** under Grain size. The number beside a choice is how many units it
   leaves. Now 13 units fit, and the page suggests "Break off a piece".
2. The piece breaks like glass, so press **Conchoidal** under that suggestion. Five units fit, and the page suggests
   "Try a drop of acid".
3. Press **Brisk fizz**. One unit fits, the Dovecote Limestone.
4. Walk to the bed just beneath it. Press **Next station**, and tick **Directly below** under Position. The page names
   the Millbeck Cementstone, "by position", since nothing else can lie there.
5. Press **Traverse log**. It lists both stations, ready to print.

| Station | Position | Surface | Observations | Result |
|-|-|-|-|-|
| Station 1 | First station | Fresh | Color: gray, Grain size: very fine, Acid: brisk fizz, Fracture: conchoidal | Dovecote Limestone |
| Station 2 | Directly below station 1 | Fresh | Nothing noted | Millbeck Cementstone by position |

In the field, untick any kit that you lack, and mark the surface as weathered if it is. Open a unit, from the list or the
cross-section, to see its survey sheet. That has a hatched column, the units above and below, and how to tell it from its
closest lookalike. Your work is kept in the browser, and after one visit the page opens with no signal.

If you have no rock to hand, press **Try a practice outcrop**. The page describes what each test shows, you name the
readings, and its answer says where you went wrong.

## What's proved and what's tested

The reasoning is proved, for any catalog and any observations. What's drawn, saving and the offer of Undo are only
tested. A *reading* is the result of a test, and a *candidate* is a unit that still fits.

### Proved

- **What's ruled out.** A unit is a candidate exactly when the positions allow it, and no reading but None found
  disagrees with its record. A test with no record never eliminates it, a variable unit matches every value in its
  range, and color eliminates nothing on a weathered surface. Each candidate is listed once, in the order of the column.
- **None found** leaves exactly the units that leaving fossils untried does. It's never a reason against a unit, or
  something to recheck.
- **The true unit isn't lost.** A candidate stays one when, at its own station, you note a reading that it can give or
  None found, withdraw a reading, or mark the surface as weathered. A change at another station can still rule it out.
- **Doubts.** A candidate has just the doubts that the rules below give, each once, and a unit that a reading rules out
  has none. If a candidate has none, every reading at that station is in its record, apart from a weathered color.
- **Along a traverse.** Suppose that every station can be given a unit that fits its readings, with all positions
  holding. Then a station's candidates are exactly the units that it can be given in that way. Otherwise nothing fits at
  some station. The log and the register get the same candidates.
- **Counts.** The count beside each choice, Position too, is the number of candidates that the station has once you make
  it. A Withdraw button's count is never 0, and withdrawing leaves exactly its units.
- **Observations stay put.** A choice changes only its own test's reading, or the surface, whether or not anything fits.
  It counts as ticked exactly when making it would change nothing, and no test has two readings. A choice, a position, a
  label or Start over changes nothing at another station. Withdrawing removes just the readings and positions named.
- **Stations.** There are 1 to 100, no two share a number, and the first has no position. Nothing renumbers or reorders
  them. A new one is empty, is opened, takes one more than the highest number, and is refused only at 100. It goes at the
  end, or just before the station that you chose, unless that has gone. After an insertion or a removal, the following
  station's position is Not known, and all else at the other stations is as it was.
- **A position stays between its two stations.** It's noted only while they're neighbors, no insertion or removal leaves
  it against another, and it's a reason against a unit only at those two.
- **A step of Undo** on the traverse puts back what was recorded before its press, exactly when the stations are still as
  that press left them. Otherwise it changes nothing. The steps come newest first, and each leaves a traverse that the
  one before can undo, whichever station you open meanwhile.
- **New traverse** clears the traverse only after a yes to a question, wherever on the page it's called from.
- **The next test** is untried, is possible with your kit, isn't a weathered color, and has a result that would keep some
  candidates but not all. No other such test leaves fewer at worst. One is suggested whenever there is one, and no
  result leaves more than its "at most".
- **A missing tool** is mentioned exactly when its test would leave fewer at worst than any that you could be advised to
  make. If several would, one is mentioned. It's never one that you have.
- **When nothing fits,** and only then, there are observations to recheck, unless the catalog is empty. Each set of them
  is exactly what rules out the units listed under it, and no unit is ruled out by fewer. Every unit that comes as near
  is listed, no set is repeated, and those with more units come first.
- **A lookalike** is another unit, and no unit has fewer decisive tests against the first. A test is decisive exactly
  when their records, as written, share no result.
- **A practice outcrop** is of a unit in the catalog, and has one reading for each test. Its record allows them all, apart
  from a weathered color.

The proofs take the catalog, the tables of tests and the meaning of each position as they're written, though no position
can turn the column upside down. They say that an answer is right when one is given.

### Only tested

- Everything that the page draws is only tested, as is its never stopping with an error. The register's rows, counts,
  reasons, warnings, suggestion and rechecks are compared with a plain model, for generated observations, kits and
  traverses. So are the log's results and every sheet's lookalike. The rest has worked examples, including the one above.
- Tests show which units are listed when the traverse can't all hold, when a unit is "by position", and how ties are
  broken between tests and between lookalikes.
- Tests show that the catalog is well formed, and that a test other than color parts any two units. With a full kit, the
  advice always leads to one unit, if each result keeps some candidate and none is None found. After None found, all but
  at most one of those left are units whose fossils may have been missed.
- Tests cover what Undo records at each press, what its notice says, what ends its offer, and Undo in practice. They also
  cover what New traverse asks, and that no other button takes more than one station.
- Tests cover saving, with two tabs, full or unreadable storage, what earlier versions saved, and simulated crashes.
- Tests show that practice never changes your traverse, and that its answer corrects just what you got wrong.
- Tests cover coming back from a sheet or the log, the keyboard's focus, narrow windows and printing.
- Scripts try the built site in Chromium. They make double taps on a slowed phone, kill the browser, open every address
  with no signal, and time and print a traverse of 100 stations.

## Its rules

These add to SPEC.md.

### What must always hold

- If every station can be given a unit that fits its observations, with all positions holding, a station's candidates
  are exactly the units that it can be given in that way. If not, nothing fits at some station.
- Nothing noted or withdrawn at one station changes another's readings or surface, and a position is only ever applied
  between the two stations that you noted it between.
- The count beside each choice and Withdraw button, positions included, equals what pressing it shows.
- No two stations share a number, and a station's number never changes.
- Pressing Undo until it's no longer offered leaves the traverse exactly as it was before the first of those presses,
  and never erases anything noted since, in any tab.
- Within the limit below, a double tap never notes a reading that you didn't choose, or loses your notes for good.
- Whatever an earlier version saved opens as you left it.

### Identifying a unit

- **A choice that leaves no units** can still be made, since it may be what you saw.
- **None found rules out no unit,** since fossils are easily missed. It's still an observation, and fossils then count as
  tried, so even a full kit may leave you undecided. Lookalikes and practice outcrops go by the records as written.
- **A candidate is in doubt** if it has no record for a test that you noted, or if you noted None found and its fossil
  record lacks that. The list, the advice under "One unit fits" and "No test left", the sheet and the log name all such
  tests, and the fossils to look for. No other unit gets a warning.
- **The best test** is the one whose least helpful result leaves the fewest units. A tie goes to the one that leaves
  fewer on average. A test that can split only through a gap in a record is suggested as one that "may" help.
- **A missing tool** stops its whole test from being suggested, but you can still record a result for it.
- **Each unit under "No test left" or "Recheck"** is a link to its sheet. Outside practice, "No test left" also says that
  you can note the next outcrop as a station.
- **A tie between lookalikes** goes to one that could pass in color and grain.

### Stations

- **Each station** has its own observations, surface and optional label. The register and the sheets speak of the open
  one, by number. Numbers needn't rise, so the list, the log, "before" and "following" go by the order of the traverse.
- **Next station** adds an empty one at the end, and **Insert station** adds one just before the open one. Either opens
  it, and numbers it one more than the highest. With 100 stations both refuse, and say why.
- **Remove station** removes the open one, unless it's alone. It opens the one before, or else the new first one.
- **After an insertion or a removal,** the following station's position is Not known, since it has a new neighbor. All
  else at the other stations stays. Removing an inserted station doesn't bring that position back, but Undo does.
- **Start over** clears the open station's observations, surface and position, and keeps its label.
- **New traverse** leaves just an empty station 1. Unless that would change nothing, it asks first, and says how many
  stations would go. Declining, or Escape, changes nothing.
- **The log** is a printable page with the columns shown above, and each station's label. A row opens its station.
- **Practice** has observations of its own, which Start over or leaving its outcrop clears. It has no stations or
  position and changes none, so your own work is back when it ends. It has no link to the log. If you reach that by its
  address, opening a station ends practice.

### Positions

- **A position** says how a station lies against the one before, so the first has none. It's Not known, Same unit,
  Directly above or below, or Somewhere above or below, which include the same unit. A unit rests directly only on the
  next one down the column, or on any below it if its base is an unconformity. Faults aren't allowed for.
- **It narrows both of its stations.** At each, it keeps the units that it allows beside at least one candidate which the
  other would have if this position were Not known. If the other would have none, it rules out nothing here. The list,
  counts, cross-section, suggested test and sheet's verdict all go by what's left.
- **It counts as one observation** at both, named by its station, among the reasons against a unit and under "Recheck".
  It's never suggested as a test, and gives no doubt. "Noted so far" has only the open station's own position.
- **"By position"** in the advice, sheet and log means that one unit fits, though the station's own observations would
  leave more.

### Undo

- **Undo is offered for ten seconds** after Insert station, Remove station, Start over or New traverse, and after leaving
  a practice outcrop that had notes. It puts back the traverse and its open station, or the practice outcrop and its notes.
- **It goes back through a run of presses,** newest first, and offers each for ten more seconds. A press joins the run if
  it's made while Undo is offered. Leaving a practice outcrop starts no run, so the next press replaces its offer.
- **The offer ends, for the whole run,** when you note, withdraw or label anything, add a station at the end, close the
  notice or reload, or when another tab changes practice or changes or opens a station. It lasts while you look at other
  stations, and goes on running out while New traverse waits for an answer. If a tab has slept through another's notes,
  its Undo changes nothing, and says why.
- **An insertion's notice** names the new station and the one that it was put before. For as long as an insertion that
  cleared a position can be undone, the notice says so, and names that position's station.

### Saving

- **Your traverse, its open station, your kit and practice** are kept in the browser, and shared by its tabs. The page
  says if it can't save or read the traverse. It sets aside one in which a test has two readings, or whose stations break
  these rules.
- **Notes from before there were stations** become station 1. They stay in the browser, but are ignored once a traverse
  is saved.
- **A change to the traverse that's five seconds old outlasts a killed browser,** and a newer one may be lost. What the
  crash took comes back a moment after the page opens, in place of anything that you note in that moment. This needs
  IndexedDB, and doesn't cover your kit, practice, or a tab on an earlier version.
- **The register, the log and every sheet work with no signal,** after one visit of a few seconds. The site has to be
  served over https or from localhost, with its sw.js. The browser has to allow service workers, which some don't in a
  private window, and to keep the site's data, which Safari may clear after a week of use without a visit.
- **A newer version** arrives when you next open or reload the page with a good signal, and is then the one that's kept.
  So the host shouldn't let browsers cache index.html or sw.js without checking them.

### The keyboard and touch

- **Back from a sheet** puts the focus on the link by which you left the register, even if you went on to other sheets.
  It goes to the advice if that link has gone, or you came by the cross-section or an address, or reloaded the sheet. A
  button of the phone's jump bar moves the focus to the part that it shows.
- **A double tap acts once** if its first half puts another control under your finger, however slow the phone. A tap on
  another control is ignored if it's within 32 pixels of the last, and was made before that one's result had been on the
  screen for half a second. With a mouse, the second click of a double click is ignored in the same way. A tap that's
  later, farther off or after a swipe counts, as does every key. So does every press of a control that stays in place,
  such as Next station, unless a notice has covered it. The page can't see a first tap on one of the browser's own menus,
  such as the list of stations.

## Limits

- A doubt doesn't pass along a position. A unit that's named by position gets no warning, even if that rests wholly on
  a doubtful fit at another station.
- If nothing fits at a station, its neighbor doesn't say that the position between them is ruling nothing out.
- A recheck never names a reading at another station, so it may blame a position or a reading that's right. Withdrawing
  gives no notice, and has no Undo.
- A sheet may tell a unit from its lookalike by fossils alone, and doesn't warn that finding none settles nothing.
- Removing the highest station frees its number for the next one, though it may already be on a sample bag.
- The notice of a removal doesn't say that it cleared the following station's position.
- If a tab fails to save and another tab then changes the traverse, the first saves nothing more, even once there's room.
  It warns you throughout, and a reload loses what you've noted there since.
- A tab on a version from before Insert station can't read a traverse whose numbers don't rise. It says that it has
  begun a new one, but goes on showing the last that it could read, and its next change saves that over the newer one.
  The newer one is then only in the browser's storage, under "traverse.unread". So reload any such tab.
- The page has been tried only in Chromium, and on phones only by emulation.

## The code

    stet test --scripts # runs the tests, some of which need Chromium
    stet prove          # proves the claims
    stet release        # writes the site to site/dist

| In site/src | What it has |
|-|-|
| rules/ | The plain functions and their claims, with lemmas in rules/proofs/ |
| district/ | The catalog |
| saving.stet | All that the browser keeps, and recovery from a crash |
| undo.stet | The offer of Undo, and its notice |
| notebook.stet | What she has noted, and each change that she can make |
| findings.stet | What the rules make of her notes |
| views/, drawing/ | What's shown |
| double_taps.stet | The guard that hears each tap before the views do |

Tests are filed by subject, and share the helpers in steps.tests. The scripts are in test/. The plain model in
model.tests, and the spec functions, look like copies of the code that they check. Keep them separate from it, or one
slip would change both.

The page uses Stet's look, icons, data table, dialog, tabs, toasts and tooltips. A sheet isn't a dialog, since it's
a page of its own to link to and print. It leaves out zoomable and panes, since the drawings and columns fit
the window; and the combobox, since every choice has to show its count. Stations are opened from a plain
select and not from tabs, since 100 of those wouldn't fit a phone. The candidates are a plain list
and not a data table, since they stay in the order of the column and the facets do the filtering.
