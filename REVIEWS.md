# Reviews

## 2027-01-09, of 2b652f8

**No bug was found.**

### What was tried

The built page was played in Chromium by mouse, keys and emulated touch, in windows from 320 by 568 to
1280 by 800.

- The ticket's eight cases give its lines.
- 400 days of random holds, on each weekday and in open season, were opened as kept evenings at 390 by
  750. Every verdict, time of granting, missed wish's line and count of eruptions agreed with a model
  written apart from the code, which was given the plumes of a native build. Every ledger balanced.
- In 48 rounds of random holds, pauses and moves of the clock, a reload and Continue gave the same
  clock, gauges, tours and ledger.
- In a native build of the rules, the height that's shown for a held geyser was the top of its eruption
  at each of 307,000 moments. Each of 5,000 days of open season had four to six parties.
- Double clicks, keys under a dialog and across closing, dragging the chart to closing, the browser's
  Back, a worse retry, sorting the table, saving a postcard, a stale and a frozen second tab, blocked and
  full storage, and killing the browser just after closing.

### For the owner to decide

None of these breaks the spec or README.md, but each could hurt a player. The likeliest come first.

1. **Retrying an evening of open season can lose it.** From a kept evening with 3 of 4, press the start
   of the chart and play on with no holds. See the evening now has 0 of 4, and nothing asked. Open
   season keeps its latest, even when that's a worse try at the same day.
2. **A missed wish's line can seem to contradict the table.** On Monday, hold Wren until 9:50 am, and
   again from 10:08 am. The Okafors wanted 26 m, and get "Closest: Wren at 10:00 am, 16 m, which is 10 m
   short." The table has that eruption at 9:50 am, 27 m, seen by the Okafor family. They saw only its
   tail, as README.md decides, but the page doesn't say that it went up too early.
3. **On a phone, Pause does nothing while another finger is holding a vent.** With one finger down on
   Hold Heron, a tap on Pause left the clock running. Resume is the same. This was emulated touch, so
   try it on a real phone.
4. **A swipe on the scene lets go of a tapped vent, and doesn't scroll.** At 390 by 750, with the hand
   left on Wren, a swipe up toward the chart on either half of the scene opened Wren.
5. **An evening that the browser wouldn't save isn't saved once it will.** Fill the storage, dismiss the
   warning and finish Monday with 3 of 3. Free the storage, play some of Tuesday and reload. Tuesday and
   Monday's stars are kept, but its evening is gone.
6. **Damaged stars go without a word.** With the saved `records` cut short, the first screen has no stars
   and offers Begin Monday, and the next closing starts a new record. A damaged day gets a warning.
7. **Two tabs that close at the same instant can lose stars, as well as an evening.** A script took a
   Monday with 3 of 3 and one with 0 of 3 to closing. With up to 10 ms between them, both the evening and
   the stars ended at 0 of 3 in 7 of 16 tries. From 20 ms up, they never did. A player could hardly do
   this, since a day pauses when its window loses the focus.
