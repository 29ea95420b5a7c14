# Outcrop Identification Register

Which of several gray, fine-grained units is this outcrop? This page narrows the 24 rock units of the
Wyndrow district by what you observe, and names the test that would best split the rest. The district
and its rocks are invented. It's written in Stet, whose pages are experimental, and has no server.

## Using it

- Tick what you observe, or answer the suggested test. The number beside a choice is how many units it
  leaves. Untick any kit that you lack, and mark the surface as weathered if it is.
- Open a unit, from the list or the cross-section, for its survey sheet. That has a hatched column, the
  units above and below, and how to tell it from its closest lookalike.
- At the next outcrop, press **Next station** and note its **Position** against the last. That narrows both.
  **Insert station** adds one that you missed, before the open one. **Traverse log** lists all your
  stations, to print or to open.
- With no rock to hand, press **Try a practice outcrop**. The page describes what each test shows, and
  you name the readings. Its answer says where you went wrong.

Your traverse, kit and practice outcrop are kept in the browser, and shared by its tabs. Practice has
observations of its own, and yours are back when it ends. Starting over clears those that are showing, and
leaving a practice outcrop clears its own. These, Insert station, Remove station and New traverse can be
undone for ten seconds, until you note something new. After several in a row, Undo goes back through them.

After one visit, the register, the log and every sheet open and work with no signal. For that:

- The site has to be served over https, or from localhost, with its sw.js. The browser has to allow service workers,
  which some don't in a private window.
- That visit has to last the few seconds that the page takes to keep a copy of itself.
- The browser mustn't have cleared the site's data since. Safari may after a week of use without a visit.

A newer version arrives the next time that you open or reload the page with a good signal, and is then the one that's
kept. So the host shouldn't let browsers cache index.html or sw.js without checking them.

    stet run --watch    # serves the page, and needs Node 22.15 or later
    stet test --scripts # some tests need Chromium
    stet prove
    stet release        # writes the site to site/dist

## Its rules

The owner has settled these, beyond what SPEC.md says.

- **"None found" rules out no unit,** since fossils are easily missed. It's still an observation, and
  fossils then count as tried, but it's never a reason against a unit or something to recheck. So with a
  full kit the advice may end undecided, though only after None found. Lookalikes and practice outcrops go
  by the records as written.
- **A doubtful fit says so.** A candidate's fit is in doubt when it has no record for a test that you
  noted, or when you noted None found and its fossil record lacks that. The list, the advice under "One unit
  fits" and "No test left", and the verdict on its sheet each name all such tests, and the fossils to
  look for. It still counts as a candidate. A unit with no doubt gets no warning, nor does one that's ruled out.
- **A test that can split only through a gap** in a record is suggested, as one that "may" help.
- **A missing tool skips its whole test,** even the readings that could be made without it.
- **Each unit named under "No test left" or "Recheck"** is a link to its sheet.
- **The keyboard keeps its place.** After Back from a sheet, the focus is on the link that opened it, or on
  the advice if there's no such link now. A button of the phone's jump bar moves the focus to the part it shows.
- **Each outcrop is a station** on a traverse, with its own observations, surface and optional label. What an
  earlier version saved becomes station 1. The register and the sheets speak of the open station, by number.
  The traverse and its open station are saved and shared by tabs, and the page says if it can't save or read them.
  - *Next station* adds an empty one at the end, and *Insert station* adds one just before the open station.
    Either opens it, and numbers it one more than the highest on the traverse. With 100 stations both refuse,
    and say why.
  - Nothing is renumbered, so numbers needn't rise. The list of stations, the log, "the station before" and
    "the following station" all go by the order of the traverse.
  - An insertion can be undone, and its notice names the new station and the one that it was put before.
  - A position that an insertion comes between becomes Not known, since it wasn't noted against the new station.
    Otherwise the other stations keep what you noted at them.
  - *Remove station* removes the open one, unless it's alone. Other numbers stay, and the following station's
    position becomes Not known.
  - *Start over* clears the open station's observations, surface and position, and keeps its label.
    *New traverse* leaves just an empty station 1. These and removal can be undone.
  - New traverse asks first, and says how many stations would go. Declining, or Escape, changes nothing. It doesn't
    ask if it would change nothing.
  - Practice has no stations or position, and changes none.
- **Undo goes back through a run of presses.** If you press Insert station, Remove station, Start over or New traverse
  while Undo is offered for one of them, it takes them all back, one at a time and newest first. Each step restores the
  traverse and its open station, and offers the step before for ten more seconds. Whatever ends the offer ends it for
  all. While an insertion that cleared a position can be undone, the notice says so, and names that position's station.
- **A double tap acts once** if its first half puts another control under your finger, however slow the phone. A tap
  on another control is ignored if it's within 32 pixels of the last, and was made before that one's result had been on
  the screen for half a second. That's the limit: a tap that's later or farther off counts, as does one after a swipe.
  With a mouse, it's the second click of what the browser calls a double click. Every press of a control that stays in
  place counts, as with Next station and Insert station, unless a notice has covered it. So does every key.
  The page can't see a first tap that's on one of the browser's own menus, such as the list of stations.
- **A change to the traverse that's five seconds old outlasts a killed browser,** a removal included. A newer one may
  be lost. What the crash took comes back a moment after the page opens, in place of anything that you note in that
  moment. This needs the browser's IndexedDB, and doesn't cover your kit, practice, or a tab on an earlier version.
- **A position** says how a station lies against the one before, so the first has none. It's Not known, Same unit,
  Directly above or below, or Somewhere above or below, which include the same unit. A unit rests directly only on
  the next one down the column, or on any below it if its base is an unconformity. Faults aren't allowed for.
- **A position narrows both of its stations.** At each, it keeps the units that it allows beside at least one
  candidate which the other would have if this position were Not known. If the other would have none, it rules
  out nothing here. The list, counts, cross-section, suggested test and sheet's verdict all go by what's left.
  - A station's position and the following station's each count as one observation, named by its station, among
    the reasons against a unit and under "Recheck". Neither is suggested as a test, or gives a doubt.
  - When one unit fits but the station's own observations would leave more, the advice, sheet and log say
    "by position". "No test left" says that you can note the next outcrop as a station.
- **The log** is a printable page that lists each station's number, label, position, surface, observations and
  result. A row opens its station.

These must always hold along a traverse.

- If every station can be given a unit that fits its observations, with all positions holding, a station's
  candidates are exactly the units that it has in some such assignment. If not, nothing fits at some station.
- Nothing noted or withdrawn at one station changes another's readings or surface, and a position is only ever
  applied between the two stations that you noted it between.
- The count beside each choice and Withdraw button, positions included, equals what pressing it shows.
- No two stations share a number, and a station's number never changes.
- Pressing Undo until it's no longer offered leaves the traverse exactly as it was before the first of those presses,
  and never erases anything noted since, in any tab.
- Within the limit above, a double tap never notes a reading that you didn't choose, or loses your notes for good.
- Whatever an earlier version saved opens as you left it.

## What's proved and what's tested

These are proved for any catalog and any observations, about the functions in site/src/rules.

- **What's ruled out.** A unit is a candidate exactly when the positions allow it, and no reading but None
  found disagrees with its record. A test with no record never eliminates it, a variable unit matches every
  value in its range, and color eliminates nothing on a weathered surface. Each candidate is listed once, in
  the order of the column.
- **None found** leaves exactly the units that leaving fossils untried does. It's never a reason against
  a unit, or something to recheck.
- **The true unit isn't lost.** A candidate stays one when, at its own station, you note a reading that it can
  give or None found, withdraw a reading, or mark the surface as weathered. A change at another station can
  still rule it out, through a position.
- **Doubts.** A candidate has just the doubts described above, each once, and a unit that a reading rules
  out has none. If a candidate has none, every reading that you noted at that station is in its record, apart from
  a weathered color. A unit that's named by position gets no warning for a doubt at the station that it depends on.
- **Along a traverse.** An *assignment* gives each station a unit that fits its readings, with all positions holding.
  If there is one, a station's candidates are exactly the units that it has in some assignment. If there's none,
  nothing fits at some station, though others may still list units. The log and the register get the same candidates.
- **Counts.** The count for each choice in the facets, Position too, is the number of candidates that the
  station has once the choice is made and the whole traverse is worked out again.
- **Stations stay apart.** A choice, a position, a label or Start over changes nothing that's noted at another
  station. A Withdraw button changes only its station's readings, and the positions that it names.
- **Stations keep their numbers.** There are 1 to 100 stations, no two share a number, and the first has no
  position. Noting, adding, inserting and removing never renumber or reorder the stations that remain.
- **Adding, inserting and removing.** A new station is empty, is opened, takes one more than the highest number,
  and is refused only at 100. One that's added at the end changes no other. One that's inserted goes just before
  the station that you chose. If that has gone, nothing changes. After an insertion or a removal,
  the following station's position is Not known, and all else at the other stations is as it was.
- **A position stays between its two stations.** It's noted only while they're neighbors, no insertion or removal
  leaves it against another, and it's a reason against a unit only at those two.
- **A step of Undo** puts back the traverse that was recorded before its press, open station and all, exactly when the
  stations are still as that press left them. Otherwise it changes nothing. The steps come newest first, and each leaves
  a traverse that the one before can undo, whichever station you open meanwhile. Recording the right traverse at each
  press, and how long the offer lasts, are only tested.
- **Observations stay put.** A choice changes its own test's reading, or the surface, and nothing else,
  whether or not anything fits. Withdrawing readings removes just those. No test has two readings.
  A choice counts as ticked exactly when making it would change nothing.
- **The next test** is untried, is possible with your kit, isn't a weathered color, and has a result that
  would keep some candidates but not all. No other such test leaves fewer at worst. One is suggested
  whenever there is one, and no result leaves more than its "at most".
- **A missing tool** is mentioned only if its test would leave fewer at worst than any that you could be
  advised to make. If there's such a test, a tool is always mentioned. It's never one that you have.
- **When nothing fits,** and only then, there are observations to recheck, unless the catalog is empty.
  Each set of them is exactly what rules out the units listed under it, and no unit is ruled out by
  fewer. Every unit that comes as near is listed, no set is repeated, and those with more units come first.
  They come only from the open station's readings, its position and the following station's. So a wrong reading
  at another station isn't named, and one that's right here may be.
- **A Withdraw button's count** is never 0, and withdrawing its readings and positions leaves exactly its units.
- **A lookalike** is another unit, and no unit has fewer decisive tests against the first. A test is
  decisive exactly when their records, as written, share no result. So fossils can be decisive even though
  None found would leave both as candidates.
- **A practice outcrop** is of a unit in the catalog, and has one reading for each test. Its record
  allows them all, apart from a weathered color.

It's also proved, of the whole page, that New traverse's clearing is only ever reached after a yes to a question.
What the question says, and that no other button takes more than one station, are only tested.

Where the proofs stop:

- Saving, the offer of Undo, the buttons and all that's drawn aren't proved. They're in notebook.stet and the views, which
  hand the rules your notes and print their answers.
- The catalog and the tables of tests are taken as written: what's on record, that no two units share a
  code, the order of each scale, and which tool a test takes.
- What each position means, such as which units can lie directly above another, is taken from the code. It's
  proved never to turn the column upside down, and otherwise only tested.
- The proofs say that an answer is right when one is given. That the page never stops with an error is only tested.
- What's saved comes from outside, so it's checked as it's read, and set aside if a test has two readings
  or the stations break the rules above.

These are only tested:

- All that the page draws. The register's rows, counts, reasons, warnings, suggestion and rechecks are
  compared with a plain model, site/src/model.tests, for generated observations, surfaces, kits and traverses.
  So are the log's results, and every sheet's lookalike and decisive tests.
  The rest, such as a sheet's verdict, has worked examples.
- Which units each station lists when no assignment fits the whole traverse, and when a unit is "by position".
- That the list, the advice, the sheet and the log give the same doubts, and none for a unit that a position
  rules out. One view draws them in all four.
- That pressing a choice or a Withdraw button shows as many rows as it said.
- How ties are broken between tests, and between lookalikes.
- That the catalog is well formed, that a test other than color parts any two of its units, and that
  with a full kit every path through the advice ends at one unit, if each result keeps some candidate
  and none is None found. After that result, all but at most one are units whose fossils may have been missed.
- That practice never changes your traverse, and that its answer corrects just what you got wrong.
- That you come back from a sheet or the log to the register as you left it, and where the focus goes.
- That the list of stations and the log are in the order of the traverse, and what an insertion's notice says.
- That Undo goes back through drawn runs of presses, what its notice says meanwhile, and what ends its offer.
- That an earlier version's traverse opens.
- Saving, Undo in practice, two tabs at once, fitting a narrow window, and the layout of a printed sheet.
- That a double tap acts once. test/double_taps.mjs slows an emulated phone 12 and 24 times, and test/late_taps.mjs
  gives each kind of control a second tap that the page hears late.
- That each kind of change outlasts a simulated crash. test/killed_browser.mjs kills a real Chromium.
- That every address opens with no network, in a folder too, and that a newer version takes the old one's place.
  test/no_signal.mjs tries these.
- That with 100 stations a choice or an insertion answers at once, and no row of the printed log is split between
  pages. test/largest_traverse.mjs tries these on the built site.

## Where the brief was silent

- The *best* test is the one whose least helpful result leaves the fewest units, since you can check that
  against the counts. A tie goes to the one that leaves fewer on average.
- A choice that leaves no units can still be made, since it may be what you saw.
- Lacking a tool only stops its test from being suggested. You can still record a result for it.
- If you go on from one sheet to another, Back returns the focus to the link by which you left the register.
  It goes to the advice if you came by the cross-section or by an address, or reloaded the sheet.
- A tie between lookalikes goes to one that could pass in color and grain.
- Removing a station opens the one before it, or else the new first one, which keeps its number.
- The offer of Undo lasts while you look at other stations, but not once you add one at the end or label one, close
  its notice or reload, or another tab changes or opens any. If a tab has slept through another's notes, its Undo
  changes nothing, and says why.
- An earlier offer of Undo goes on running out while New traverse waits for your answer.
- Start over in practice counts in a run of presses. Leaving a practice outcrop doesn't, so the next press replaces
  its offer.
- Removing an inserted station doesn't bring back a position that its insertion cleared. Only Undo does.
- "Noted so far" has the open station's own position, but not the following station's.
- Practice has no link to the log. If you reach it by its address, opening a station ends practice.
- The notes that an earlier version saved are left in the browser, but ignored once a traverse is saved.

## Limits

- A doubt doesn't pass along a position. A unit that's named by position gets no warning, even if that rests wholly on
  a doubtful fit at another station.
- If nothing fits at a station, its neighbor doesn't say that the position between them is ruling nothing out.
- A recheck never names a reading at another station, so it may blame a position or a reading that's right. Withdrawing
  gives no notice, and has no Undo.
- A sheet may tell a unit from its lookalike by fossils alone, and doesn't warn that finding none settles nothing.
- Removing the highest station frees its number for the next one, though it may already be on a sample bag.
- The notice of a removal doesn't say that it cleared the following station's position.
- If a tab fails to save and another tab then changes the traverse, the first saves nothing more, even once there's room.
  It warns you throughout, and a reload loses what you've noted there since.
- A tab on a version from before Insert station can't read a traverse whose numbers don't rise. It says that it has
  begun a new one, but goes on showing the last that it could read, and its next change saves that over the newer one.
  The newer one is then only in the browser's storage, under "traverse.unread". So reload any such tab.
- The page has been tried only in Chromium, and on phones only by emulation.

## The code

In site/src, rules/ has the plain functions and their claims, with lemmas in rules/proofs/. district/ has
the catalog, notebook.stet has the state, and views/ and drawing/ have what's shown. spare.stet keeps the copy of the
traverse that outlasts a crash, and double_taps.stet hears each press before the views do.

It uses Stet's look, icons, data table, dialog, tabs, toasts and tooltips. A sheet isn't a dialog, since it's
a page of its own to link to and print. It leaves out zoomable and panes, since the drawings and columns fit
the window; and the combobox, since every choice has to show its count. Stations are opened from a plain
select and not from tabs, since 100 of those wouldn't fit a phone. The candidates are a plain list
and not a data table, since they stay in the order of the column and the facets do the filtering.
