# Reviews

## 2027-01-08, of 9ea244a

One bug, which loses one position. No list, count or suggestion was found to be wrong.

**Tried,** on the built site in Chromium:

- 3,000 random steps against a model written for this review: readings, positions, kit, Withdraw, adding, inserting,
  removing and Undo. It compared the candidates, every facet's count and tick, the suggested test, the order of the
  stations, and the log in a second tab. All agreed, as did the neighbors and the lookalike on all 24 sheets.
- Double clicks, double taps and the keyboard; odd and long labels; odd addresses; practice; 100 stations; and
  printing the log in dark mode.
- Two tabs, a frozen tab, Back to a cached page, full storage, saved text cut short, a killed browser, and the
  version from before Insert station.

### Bug: a double click on Insert station loses a position, with no warning and no Undo

- **Input.** Note Coarse and Buff at station 1. Press Next station and choose Directly below, which leaves the Lantern
  Shale. Double-click Insert station, and then press Undo. A double tap, or Enter twice, inserts twice too.
- **Right answer.** She's told that station 2's position was cleared, and can get it back. The ticket has the other
  stations keep what she noted, and README.md makes an exception for this position on the ground that "The notice says
  so, and Undo brings it back". Remove station and New traverse both lose nothing to a double click. Two deliberate
  presses must still insert two stations, as in the ticket's case 3.
- **What it did.** The stations ran 1, 4, 3, 2. The notice about the position was replaced at once by "Station 4
  inserted before station 3", which mentions no loss. Undo left 1, 3, 2, and wasn't offered again. After removing
  station 3, the traverse looked as it had, but station 2 had no position and listed 24 units.

### For the owner to decide

Each of these was seen. They follow README.md or come from the browser, but could hurt a user.

1. **Should a whole traverse be so easy to lose?** Press New traverse by mistake, and then Insert station, which is just
   above it on a phone. Undo now takes back only the insertion, and the old traverse is gone for good. Next station, a
   reload or waiting ten seconds also ends the offer. Nothing asks first.
2. **Should a doubt pass along a position?** Station 1 has Laminated and Brisk fizz, and is the Withen Siltstone, "In
   doubt: no record for acid". Station 2 has only Directly below. Its advice and its row in the log name the Pencil Gill
   Shale by position, with no warning, though that rests wholly on the doubtful fit.
3. **Should the latest notes outlast a crash?** Five stations were noted in half a minute, and the browser was killed
   20 seconds later. It reopened with station 1 alone, and said nothing. A browser can take a minute to write what a
   page saves (`stet doc PAGES.saving`).
4. **Should a station say that its neighbor is contradictory?** Station 1 has Coarse, Buff and Fingernail marks it, so
   nothing fits. Station 2 has Same unit, and lists all 24 with no sign that its position rules out nothing.
5. **Should a tab that once failed to save be able to recover?** With storage full, add a station in one tab, and open
   another station in a second tab. Then free the space. The first tab still saves nothing, and a reload loses all that
   was noted there since. It does warn throughout. Without the second tab's change, it recovers.
6. **Is a tab on the old version still a risk?** After an insertion in a new tab, the old one says "this is a new one",
   but goes on showing the last traverse that it could read. Its next choice saves that over the newer one. The inserted
   station then vanishes from the new tab with no notice, and is only under "traverse.unread".
7. **Should a removed number be used again?** Remove station 4 of four, and Next station is 4 again, as the ticket's
   rule implies. The old 4 may already be on a sample bag.

## 2027-01-08, of df29949

A second look, where the first review didn't go. One new bug, which loses notes on a slow phone. No list, count, reason
or verdict was found to be wrong. The code hasn't changed, so the bug and the questions above are still open.

**Tried,** on the release build in Chromium, with phones only emulated:

- 3,000 random steps, practice included, against a new model. It compared the candidates and what the first review
  left out: the rechecks, the number of reasons and doubts for each unit, "by position", the cross-section, the counts
  under the suggested test, the station's select and label, and 474 sheets' verdicts. All agreed.
- Double clicks or taps in 30 situations at three widths, Enter twice, and Enter held. Then double taps on a slowed
  processor, and where the notice comes up under the finger.
- Back to an uncached page after another tab's changes, a label typed in two tabs or by an input method, blocked
  storage, no network, notes from before stations, a site in a subfolder, and the scroll and focus after Back.
- All 24 sheets on Letter and A4, with no notes and with every test noted; a 320 px window; and forced colors.

### Bug: on a slow phone, a double tap loses notes for good, or records a reading that she never made

- **Input.** Emulate a touch phone of 390 × 844, and slow the processor six times (DevTools' CPU throttling). Note
  Coarse and Buff at station 1, Directly below at station 2, and Black and Plants at station 3. With station 3 open,
  make one of the double taps below, with the taps 200 ms apart.
- **Right answer.** Each acts once and, if it clears something, can be undone, as it does at full speed. README.md says
  that Start over, Remove station and New traverse "can be undone for ten seconds, until you note something new", and
  she noted nothing. The project's own tests say that "a double click removes just one" station, and that "a double
  click on a result records just that result".
- **What it did,** in four tries at each:

  | Double tap on | What happened | Tries |
  |-|-|-|
  | Remove station | Stations 3 and 2 were both removed. The notice named only station 2, and Undo brought back only that. Station 3 was gone for good. | 3 |
  | Start over, scrolled to mid-screen | Black and Plants were cleared, Blocky was noted in their place, and no Undo was offered. | 4 |
  | The right end of New traverse, at 390 × 664 and unscrolled | The second tap closed the notice, whose × comes up there. The whole traverse was gone, with no Undo. | 4 |
  | Blocky under the suggested test, on a new traverse | Medium beds was noted too, with no warning. | 3 |

- **How slow.** It happened when the page took over half a second to get to the second tap. Slowed four times, Remove
  station took two of 100 stations in all four tries, but never two of three, and Blocky went wrong once in four.
  A mouse's double click on Remove station was safe even when slowed six times.

### More for the owner to decide

Each of these was seen, and none breaks a rule in README.md.

8. **Should a recheck point to a neighbor's reading, and should Withdraw have Undo?** Station 1 has Coarse and Buff.
   Station 2 is Directly below, with Gray, Laminated and Fingernail marks it. Station 3 is Directly below, with
   Conchoidal and, by mistake, Only steel marks it. Station 2 says to recheck only station 3's position, which is right,
   and to "look for a fault". The hardness is named only at station 3. Withdrawing a position gives no notice or Undo.
9. **Should a sheet warn that finding no fossils settles nothing?** The Lantern Shale's only test against the Pencil
   Gill Shale reads "This unit: none found or shells. The lookalike: graptolites." A student who finds none would take
   that as the Lantern Shale, though the register keeps both.
10. **Should Remove station say that it cleared a position?** Removing station 2 of three makes station 3's position
    Not known, and the notice is just "Station 2 removed". Insert station's notice does mention the same loss.
11. **Should the page open with no signal?** Once it's loaded, sheets and the log work offline. A reload then gives the
    browser's error page, so she can't reach her traverse until she has a signal again.
