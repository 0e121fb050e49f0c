# Reviews

## 2027-01-09, of 2b652f8

**No bug was found.**

### What was tried

The built page was played in Chromium by mouse, keys and emulated touch, in windows from 320 by 568 to
1280 by 800.

- The ticket's eight cases give its lines.
- 400 days of random holds, on each weekday and in open season, were opened as kept evenings at 390 by
  750. Every verdict, time of granting, missed wish's line and count of eruptions agreed with a model
  written apart from the code, which was given the plumes of a native build. Every ledger balanced.
- In 48 rounds of random holds, pauses and moves of the clock, a reload and Continue gave the same
  clock, gauges, tours and ledger.
- In a native build of the rules, the height that's shown for a held geyser was the top of its eruption
  at each of 307,000 moments. Each of 5,000 days of open season had four to six parties.
- Double clicks, keys under a dialog and across closing, dragging the chart to closing, the browser's
  Back, a worse retry, sorting the table, saving a postcard, a stale and a frozen second tab, blocked and
  full storage, and killing the browser just after closing.

### For the owner to decide

None of these breaks the spec or README.md, but each could hurt a player. The likeliest come first.

1. **Retrying an evening of open season can lose it.** From a kept evening with 3 of 4, press the start
   of the chart and play on with no holds. See the evening now has 0 of 4, and nothing asked. Open
   season keeps its latest, even when that's a worse try at the same day.
2. **A missed wish's line can seem to contradict the table.** On Monday, hold Wren until 9:50 am, and
   again from 10:08 am. The Okafors wanted 26 m, and get "Closest: Wren at 10:00 am, 16 m, which is 10 m
   short." The table has that eruption at 9:50 am, 27 m, seen by the Okafor family. They saw only its
   tail, as README.md decides, but the page doesn't say that it went up too early.
3. **On a phone, Pause does nothing while another finger is holding a vent.** With one finger down on
   Hold Heron, a tap on Pause left the clock running. Resume is the same. This was emulated touch, so
   try it on a real phone.
4. **A swipe on the scene lets go of a tapped vent, and doesn't scroll.** At 390 by 750, with the hand
   left on Wren, a swipe up toward the chart on either half of the scene opened Wren.
5. **An evening that the browser wouldn't save isn't saved once it will.** Fill the storage, dismiss the
   warning and finish Monday with 3 of 3. Free the storage, play some of Tuesday and reload. Tuesday and
   Monday's stars are kept, but its evening is gone.
6. **Damaged stars go without a word.** With the saved `records` cut short, the first screen has no stars
   and offers Begin Monday, and the next closing starts a new record. A damaged day gets a warning.
7. **Two tabs that close at the same instant can lose stars, as well as an evening.** A script took a
   Monday with 3 of 3 and one with 0 of 3 to closing. With up to 10 ms between them, both the evening and
   the stars ended at 0 of 3 in 7 of 16 tries. From 20 ms up, they never did. A player could hardly do
   this, since a day pauses when its window loses the focus.

## 2027-01-09, a second review, of ecfb585

**Two bugs were found, both in touching the chart while a day is played.** Both were seen with Chromium's
emulated touch, and not on a real phone, which may tell gestures apart at other distances.

### Bugs

Each starts from the same place. At 390 by 750, on Monday, hold Wren from opening until 10:12 am, and pause
at 12:50 pm, with 2 of 3 granted. Scroll down to the chart.

1. **Scrolling the page from the chart can send the day back.**
   - **Input.** Put a finger on the chart at 11 am. Move it 5 px right and 2 up, then to 10 right and 6 up,
     and then straight up for another 115 px, as a thumb does in an arc.
   - **Right answer.** The page scrolls, and the clock stays at 12:50 pm. README.md says "A finger that
     scrolls the page from the chart moves nothing."
   - **What it did.** The page scrolled 109 px, and the clock went to 11:12 am, with 1 of 3 granted. The
     clock is out of view as this happens. Resume then forgot the later part, and Pine Creek School's wish
     with it, in the saved day too. A sideways start of 9, 10 or 12 px both scrolled and moved the clock in
     every try, and one of 6 or 8 px only scrolled.
2. **Pinching to enlarge the chart sends the day back.**
   - **Input.** Put two fingers on the chart, 20 px to either side of 11 am, and spread them sideways by
     2 px each per frame, for 30 frames.
   - **Right answer.** The page zooms, and the clock stays at 12:50 pm. README.md moves the clock for a
     press or a drag, and this player only wanted a closer look.
   - **What it did.** The page zoomed to 2.7 times, and the clock went to 11:42 am, with 1 of 3 granted.
     Resume then forgot the later part, as above. The clock moved in every try, from 1 to 10 px per frame.

Go forward undoes either, if the player notices before resuming. The evening's chart has neither bug.

### What else was tried

This review looked where the first didn't, and found no other bug.

- The sound that the page really puts out, measured at the browser's output. There's sound in play, and none
  after Mute, Pause, going back, How to play, leaving or closing.
- The keys after a focused button is disabled, after a click on a canvas and with capitals, and the order of Tab.
- Phones on their side, tablets, short laptops and 2560 by 1300, and large text and forced colors.
- The pictures on the postcards of a perfect Thursday to Sunday, and the log of each weekday with no holds.
- A day of 440 eruptions, which opened in under half a second. Its sorted table had all of them, over 18 pages.
- Dealing 60 days of open season on a processor slowed four times, which took half a second at most. Opening
  and leaving a day and an evening 60 times left no elements, listeners or animations behind.
- In a native build of the rules, all 32 weekday wishes can be granted from Try this visit again, after a
  day with no holds. At 57,000 moments of random play, moving the hand straight across gave the height
  that was shown, or one meter more.

### For the owner to decide

1. **The ranger's coaching can lose a visit that's tried again.** Finish Tuesday with no holds, try the
   Lindqvist twins' visit again, and do just as the radio says. At 11:15 am it says "Release Heron now!",
   though Wren is about to stop, and they leave with "Closest: both at 11:15 am, for 2 min." The coaching
   does win the day from opening.
2. **The postcards go blank if the browser restarts its graphics.** With an evening open, crash Chromium's
   graphics process. Every picture was still blank five seconds later, though the words stayed.
3. **A phone on its side can't show the clock and the Hold buttons together.** At 844 by 390, the buttons
   and "Ready for 43 m" are below the window. Only 390 by 750 is promised.
4. **The log can seem to contradict itself.** Friday with no holds has "Tallest of the day: Heron, 31 m.
   Only I saw it.", and then the Brass Band "Saw only Heron at 31 m and Wren at 20 m." They're two
   eruptions of the same height.
5. **Narrow screens and large text cut words off.** At 320 px, Wren's panel covers the end of Heron's
   "Ready for 43 m" and of its gauges. At 390 px with the browser's text at 24 px, the first screen scrolls
   sideways once there's a kept evening and an unfinished day.
