# Two Geysers, One Spring

This is a game in a web page, in which you time two geysers for the visitors to a park. Heron and Wren
both draw on one underground chamber, the Kettle, and you're the spirit of the mountain. Your only power
is to hold one vent shut, which delays that geyser, builds its pressure and feeds its neighbor.

Parties of visitors come wishing for a tall plume, for one geyser and then the other, or for both
together, and each wish that you grant earns a star. A day takes about two minutes, and ends with the
ranger's log and a postcard of what each party saw. There are seven weekdays, and an open season that
deals new days.

## Running it

The game is written in Stet. With Stet installed, run these from this folder.

    stet run        # serves the game at http://127.0.0.1:8080
    stet test       # runs the tests, which need Chromium
    stet prove      # proves the claims
    stet release    # writes the site to site/dist

## Your first day

1. Choose **Begin Monday**.
2. Click or tap **Hold Wren**. Your hand stays on its vent.
3. Choose **Open the park**, and watch the clock. The ranger calls for a release at 10:00 am, but this
   once, keep holding.
4. At 10:12 am, about eighteen seconds in, choose **Release Wren**. If you miss the moment, drag along
   the chart under the scene until the clock shows 10:12 am, release Wren, and choose **Resume**.
5. Leave both vents open until closing. All three wishes are granted, and the evening is headed
   "Everyone went home happy".

The ranger talks you through Monday and Tuesday, and **How to play** explains the rest.

## What's proved, and what's only tested

The proofs hold for any weather and any holds. They assume that no number overflows, and a day's totals
stay in the tens of thousands. Each link leads to the exact rules.

| Subject | This is proved | This is only tested |
|-|-|-|
| [The basin](#the-basin) | No water is made or lost, and an eruption starts from heat and pressure, never from the tours. | How heat and pressure are worked out, how long and high an eruption goes, and how much it cools and drains. |
| [Wishes](#wishes) | A party credits just what it was there to see. | Splitting the day into eruptions. |
| [Your hand](#your-hand) | Presses don't end each other or stick. | That the page passes on what you press. |
| [Looking ahead](#looking-ahead) | The height that's shown is the tallest in the two minutes or so after a release. The forecast is true of average weather. | That the plume goes no higher later. |
| [The ranger](#the-ranger) | Heeding the call for both together grants the wish. | That the call comes when it should, and that all the other coaching, the outlooks and How to play are true. |
| [The evening](#the-evening) | A photograph's moment bears out the verdict, and a missed wish's line is about the right moment. | That the picture is of that moment, that a turn is caught at its tallest, and the words and figures of the line, the log and the postcards. |
| [Going back](#going-back) | Going back leaves no trace. | What the buttons and the chart do, stray touches included. |
| [Kept days](#kept-days) | A kept day comes back the same, and a worse try never costs a star or an evening. | That days are saved and cleared when they should be, counting their wishes, and comparing with what the browser really has. |
| [The days](#the-days) | A day of open season can be won. That's checked as each is dealt. | That the weekdays can be won, that open season keeps four parties (for thirty seeds), and that a seed always deals the same day (for a hundred). |
| [The page](#the-page) | A phone picks the right parties to show. | Everything else that's shown or heard. |

The tests play the page in Chromium by mouse, keys and emulated touch, and read back its words, its
layout and samples of its pixels. They also reload it, play in two tabs at once, damage what's saved and
fill the browser's storage. They catch most of a canvas's lettering on its way there, and check which
sounds are asked for.

No test hears what the browser then plays, sees the table's colors, or checks the scenery, which
includes a postcard's greeting and the signs for the spring and the creek. Nor can one send a key that
comes up under another name, as A does on a Mac once Option is down.

## Limits

- Stet's pages are experimental. The game has been tried only in Chromium, and not on a real phone or
  with a pen.
- A phone on its side, or 320 px wide, doesn't fit everything. With large text, a phone's first screen
  can scroll sideways.
- A swipe on the scene is a press, and doesn't scroll. So it can let go of a vent that you tapped.
- A dialog's buttons don't answer while another finger is down.
- Except for both together, the ranger's calls don't check the time that's left, so one can come too
  late for a party.
- A perfect day has little slack. Open season is rehearsed by a player who's never late, and the same
  way, a second late, wins about half of its days outright. On Saturday, the one known solution wins
  about a third of the time if each move slips separately by up to two minutes.
- The evening can seem to contradict itself. A party that caught only the tail of an eruption is told
  of a later start and a lower height than the table has. And the day's tallest plume can be one that
  only the ranger saw, though a party saw another just as tall.
- The postcards' pictures go blank if the browser restarts its graphics while they're showing.
- An evening that a full browser wouldn't save isn't saved later, unless you finish that day again.
- If the saved stars are damaged, they're lost without a warning.
- If two tabs reach the same day's closing within a few milliseconds of each other, one may overwrite
  the other's evening and stars. A browser that's killed, and not closed, can lose its last minute of
  saves.

## The rules

You needn't read these to play. They settle what SPEC.md left open, and one that begins with ✓ is proved.

### The basin

The park moves in ticks, five to a minute. A day's record is the hold and the two plumes at each tick.

- ✓ Water is counted in whole barrels. The Kettle and each chamber hold just what they opened with, plus
  what came in, less what went out, and the ledger's two sides have the same total. There's a plume
  exactly when water leaves by that vent, and the creek gets just what the Kettle has no room for as the
  spring comes in.
- ✓ A quiet geyser starts exactly when its vent is open, and its chamber has water and has reached both
  its boiling point and its bursting pressure.
- ✓ No plume is over 53 m, which is all that the scene has room for.
- ✓ A held vent never erupts, so holding an eruption cuts it short. While its chamber is boiling and has
  water, it feeds its neighbor, which an open one never does.
- ✓ Each tick of an eruption takes heat from the Kettle and from the neighbor's chamber.
- ✓ Two days with the same weather and holds go alike, whoever is booked, and the record has just the
  plumes that were really there.
- The Kettle is the passages that both geysers depend on. An eruption leaves it and the neighbor's
  chamber cooler and no fuller than they would have been. In average weather the day's first one drains
  and cools the Kettle outright, and when the spring is low a strong one draws the neighbor's water down.
  But the spring and the rock can hide the loss. In a week with no holds, a quarter of the eruptions
  lower the Kettle by under 50 of its 4,000 barrels, and two not at all.
- A hold builds height up to a point. It then wanders with the weather and the neighbor, by as much as
  9 m on Thursday, so a longer hold needn't go higher.
- A hold makes the neighbor erupt more often, and mostly brings its next eruption sooner.

### Wishes

- ✓ A tall plume has to come from the geyser that's named. Both together has to last three minutes. One
  and then the other is three minutes of each alone, with no overlap in between.
- ✓ A wish is granted at the first moment when what the party saw meets it, and stays granted.
- ✓ An eruption that's under way when a party arrives counts from that moment on. Nothing before it
  arrives or after it leaves changes its verdict, its message, its photographs' moments or its miss.
- ✓ An eruption is seen by just the parties that were there for any part of it.

### Your hand

- Press on a geyser, or its button, to hold it until you let go. A tap leaves your hand there until the
  next press. **A** and **D**, or the left and right arrows, do the same.
- If two presses are down at once, the later has the hand. A second press on one vent isn't a new tap.
- ✓ Lifting one press never ends another. Lifting a long hold opens its vent, and so does lifting a second
  press that has taken it over, however brief.
- While one finger holds a vent, another can tap any button along the day's top, and the hand does what
  it does for that button's key. A finger that slides off does nothing, even if it comes back.

### The clock

- An hour takes fifteen seconds. The day pauses when you look away, and you can move your hand while
  it's paused.
- **P** pauses, **F** is fast forward, **B** goes back, **N** goes forward, **R** starts the day over,
  **M** mutes, and **?** opens How to play.

### Looking ahead

- ✓ The height that's shown for a held geyser is the tallest that it stands in the twelve ticks after you
  let go and leave both vents open, or until closing.
- That's also the top of its whole eruption. Moving your hand straight to the other geyser can add a
  meter, and on the seven weekdays has never been seen to lower it.
- ✓ The dotted forecast covers the next 90 minutes, or up to closing. It's what the basin would do in the
  day's average weather if your hand stayed where it is, so it's only a guess.

### The ranger

- Monday and Tuesday show their outlook above the coaching until the park opens. The other days show
  theirs all day.
- Following the coaching wins its two days, even if you're a second late throughout.
- When Wren is up alone for a party that wants both together, the ranger looks ahead in the real weather.
  The call to release comes just when letting go would grant the wish before the party leaves or both
  geysers fall quiet. Otherwise you're told to hold Heron. If that call will still come in this eruption,
  or letting go would grant the wish after a lull, "this isn't the moment". If not, it's too late for this
  eruption, though another may come. Whoever follows the coaching from that call gets the wish.
- ✓ If you let go at a moment when that call is made, and leave both vents open, the party gets its wish
  before leaving.

### The evening

- ✓ A photograph's moment is in the visit. For a granted wish, it's when the wished-for plume was at the
  tallest that the party saw, or when both were up, or one moment from each of the two turns that granted
  it, in order. For a missed wish, it has a plume if the party saw any, though that needn't be the one
  that its line names.
- A turn is photographed at its tallest.

A party that misses its wish gets one line about how close it came. That's on its postcard, at the end of
its entry in the log, and in the list of tours. It's worked out from the record, so every kept evening has
it, and it splits a visit into eruptions as the table does.

- ✓ A party has a line from the moment that it leaves without its wish, unless it saw no plume at all. The
  log and the list give the same one.
- ✓ For a tall plume, it's about that geyser's tallest eruption, when that began and how far short it
  fell, or says that the geyser didn't play.
- ✓ For both together, it's about the longest unbroken overlap, or says that they weren't up together.
- ✓ For one and then the other, it takes the geyser whose longest turn alone was the shorter, and Heron
  in a tie. It's about that turn if it was under three minutes, or says that there was none. If both had
  three minutes, it's about the first overlap after the first turn that lasted so long.
- ✓ Otherwise the earlier wins a tie, and lengths are compared to the tick.
- ✓ What's under way when the party arrives begins then, and has only the height and length that the party
  saw. A line is never about a moment outside the visit, or a height or length that would have been enough.

### Going back

- **Go back** and **Go forward** move the clock 15 minutes. Pressing or dragging on the chart goes to the
  nearest whole minute.
- ✓ The clock stops at opening and at the furthest moment played, and moving it forgets nothing. The water
  and the record are then just what playing straight through to that moment gives, and the vent for your
  hand is the one that was held just before. Playing on leaves nothing of the later part.
- Moving pauses the day, with no horn or chime, and leaves your hand as if you'd tapped that vent. The
  verdicts, the log and the postcards come from the day as it then stands. The later part stays on the
  chart, faded, until you resume.
- A finger that has gone over 16 px sideways on the chart is dragging. Until then it can turn and scroll
  the page.
- A touch that ends up scrolling or zooming the page, that another finger joins on the chart, or that's
  interrupted, leaves the clock, the hand, the later part and the saved day as they were. It may leave a
  running day paused. So the clock follows a finger, but the move is only saved when the finger lifts,
  and only then does a drag to closing show the evening. Resuming meanwhile goes on from where it is.
- In the evening, a missed wish's postcard has **Try this visit again**, which goes to 60 minutes before
  that party arrives, or to opening. The evening's chart can be pressed too. Either turns fast forward
  off. Going forward to closing shows the evening again.
- Going back costs no star, and a day counts only when it reaches closing.

### Kept days

- The browser keeps one unfinished day, and the first screen leads with **Continue**. A paused day loses
  nothing, and a running one five park minutes at most. There's nothing to keep of a day whose park has
  never opened.
- Reaching closing or starting over clears it. Beginning a day, or going back into an evening, asks
  before it forgets an unfinished one.
- ✓ Any day that you've played can be read back from what's saved of it. Given the same weather, it comes
  back at the same moment and with the same later part.
- ✓ Of two evenings of a weekday, or of one dealt day, the one with more wishes granted is kept, and the
  later in a tie. A different dealt day replaces open season's evening, whatever its result.
- ✓ Recording a result lowers no day's stars.
- Stars are kept apart from evenings, so those from before evenings were kept stay, and don't count in
  choosing one. **See the evening** changes nothing.
- With two tabs, the unfinished day is the one that was last played. Running a day or moving its clock
  is playing it, and looking at it or leaving it isn't. A tab that starts over or reaches closing
  doesn't clear a day that the other has played since.
- ✓ A saved day is refused if it's empty, runs past closing, or is saved as the wrong day's evening. So is
  an unfinished day that's saved as an evening, or the reverse.
- A day that's refused or can't be read is dropped alone, and the page says so once. That's when the page
  opens or next needs its kept days, so an idle tab deletes nothing.
- If the browser won't save, the page says so, and keeps your days until it's closed or reloaded.

### The days

- Each weekday always has the same weather, so it can be learned.
- Every wish of a weekday can be granted, even if all of the moves are two minutes early or all are two
  minutes late, and none is granted by doing nothing.
- ✓ One way of holding grants all the wishes of a day of open season, and doing nothing grants none. Each
  day is rehearsed as it's dealt, and any party that doesn't fit is dropped.

### The page

- On a phone of 390 by 750, the clock, Pause, Go back, Go forward, the scene, both Hold buttons, and the
  wish and countdown of the parties at hand show without scrolling. The chart, the whole list of tours and
  the ledger are below them.
- ✓ The parties at hand are just those that are present, or else the next one due.
- A countdown is rounded up to the minute, and how long something lasted is rounded down.
- A line never breaks inside a time, or between a figure and its unit.
- A bus parks beside the boardwalk, and its road runs well clear of the visitors' heads.
- Mute means silence: no rumble, hiss, horn or chime. A chime that has already begun dies away, which
  takes a second and a half at most.

## The code

**Some of it must never change.** A day is kept as its holds and which day it was, and is played through
again when it's opened. So a change to the basin, to a weekday's plan, or to how `season.stet` and
`rehearsal.stet` deal open season, would change kept days. The coaching is free to change.

The code is in `site/src/`, where `app.stet` is the page.

- `game.stet` has the day that's being played, `playback.stet` runs and moves its clock, and `hand.stet`
  hears the keys and pointers that hold a vent.
- `navigation.stet` has the ways into and out of a day, and `screens.stet` which screen is showing.
- `saving.stet` has what this tab saves. `shelf.stet` keeps the days in the browser, and `records.stet`
  the stars.
- `sound.stet` decides what's heard, and plays it through the port in `speakers.stet`.
- `views/` has the screens and their parts. Its `fingers.stet` has the button that answers a second finger.
- `draw/` paints the canvases from the day's record, so a postcard can repaint any moment. Lettering goes
  through a port, so that a test can read it.
- `rules/` has the rules and their claims, with no state or views.
  - The basin: `basin`, `chamber`, `geyser`, `water`, `weather`, `accounts`, `day`, `eruption`, `forecast`.
  - Visits: `wish`, `tour`, `standing`, `miss`.
  - Words: `visit_words`, `miss_words`, `log`, `postcard`, `durations`, `phrases`.
  - The days: `week`, `season`, `rehearsal`.
  - Coaching: `advice`, and `joining` for its look ahead.
  - Presses: `grip`, `hand`, `chart_press`.
  - Going back and keeping: `attempt`, `kept`.

A file's tests are beside it. `kept_evenings.tests`, `two_tabs.tests` and `views/stray_touches.tests` each
span several files, and what tests share is in `helpers.tests` and `rules/helpers.tests`.

The page uses Stet's look, icons, dialog, shortcuts, tooltips, toasts and data_table. It leaves out
these.

- data_table for the ledger, which is eight fixed figures beside their bars, with nothing to sort.
- shortcuts for holding a vent, since that needs to hear a key come up.
- extra/gestures, which has no long press, and needs the browser not to scroll or zoom from the chart.
- toasts for a granted wish, which already shows in the scene and the list, where a toast would cover it.
- extra/undo, which keeps a copy for each step. Any moment of a day can be played again from its holds.
- storage's slots for kept days, which would take a declaration for each of the nine.
- tabs and menus, since each screen shows everything at once.
