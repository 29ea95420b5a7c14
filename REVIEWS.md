# Reviews

## 2027-01-08, of 9ea244a

One bug, which loses one position. No list, count or suggestion was found to be wrong.

**Tried,** on the built site in Chromium:

- 3,000 random steps against a model written for this review: readings, positions, kit, Withdraw, adding, inserting,
  removing and Undo. It compared the candidates, every facet's count and tick, the suggested test, the order of the
  stations, and the log in a second tab. All agreed, as did the neighbors and the lookalike on all 24 sheets.
- Double clicks, double taps and the keyboard; odd and long labels; odd addresses; practice; 100 stations; and
  printing the log in dark mode.
- Two tabs, a frozen tab, Back to a cached page, full storage, saved text cut short, a killed browser, and the
  version from before Insert station.

### Bug: a double click on Insert station loses a position, with no warning and no Undo

- **Input.** Note Coarse and Buff at station 1. Press Next station and choose Directly below, which leaves the Lantern
  Shale. Double-click Insert station, and then press Undo. A double tap, or Enter twice, inserts twice too.
- **Right answer.** She's told that station 2's position was cleared, and can get it back. The ticket has the other
  stations keep what she noted, and README.md makes an exception for this position on the ground that "The notice says
  so, and Undo brings it back". Remove station and New traverse both lose nothing to a double click. Two deliberate
  presses must still insert two stations, as in the ticket's case 3.
- **What it did.** The stations ran 1, 4, 3, 2. The notice about the position was replaced at once by "Station 4
  inserted before station 3", which mentions no loss. Undo left 1, 3, 2, and wasn't offered again. After removing
  station 3, the traverse looked as it had, but station 2 had no position and listed 24 units.

### For the owner to decide

Each of these was seen. They follow README.md or come from the browser, but could hurt a user.

1. **Should a whole traverse be so easy to lose?** Press New traverse by mistake, and then Insert station, which is just
   above it on a phone. Undo now takes back only the insertion, and the old traverse is gone for good. Next station, a
   reload or waiting ten seconds also ends the offer. Nothing asks first.
2. **Should a doubt pass along a position?** Station 1 has Laminated and Brisk fizz, and is the Withen Siltstone, "In
   doubt: no record for acid". Station 2 has only Directly below. Its advice and its row in the log name the Pencil Gill
   Shale by position, with no warning, though that rests wholly on the doubtful fit.
3. **Should the latest notes outlast a crash?** Five stations were noted in half a minute, and the browser was killed
   20 seconds later. It reopened with station 1 alone, and said nothing. A browser can take a minute to write what a
   page saves (`stet doc PAGES.saving`).
4. **Should a station say that its neighbor is contradictory?** Station 1 has Coarse, Buff and Fingernail marks it, so
   nothing fits. Station 2 has Same unit, and lists all 24 with no sign that its position rules out nothing.
5. **Should a tab that once failed to save be able to recover?** With storage full, add a station in one tab, and open
   another station in a second tab. Then free the space. The first tab still saves nothing, and a reload loses all that
   was noted there since. It does warn throughout. Without the second tab's change, it recovers.
6. **Is a tab on the old version still a risk?** After an insertion in a new tab, the old one says "this is a new one",
   but goes on showing the last traverse that it could read. Its next choice saves that over the newer one. The inserted
   station then vanishes from the new tab with no notice, and is only under "traverse.unread".
7. **Should a removed number be used again?** Remove station 4 of four, and Next station is 4 again, as the ticket's
   rule implies. The old 4 may already be on a sample bag.
