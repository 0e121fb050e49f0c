# Two Geysers, One Spring

A game in a web page. Heron and Wren are two imaginary geysers that draw on the same underground
Kettle, and you're the spirit of the mountain. Your only power is to hold one vent shut, which delays
that geyser, builds its pressure and feeds its neighbor. Tour groups come hoping for a tall plume,
for one and then the other, or for both together. Each day ends with the ranger's log and a postcard
from every party, painted from what it really saw.

There are seven days of about two minutes each, and an open season that deals new ones.

    stet run               # serves the page at http://127.0.0.1:8080
    stet test --scripts    # needs Chromium
    stet prove
    stet release           # writes the site to site/dist

It's written in Stet, whose pages are experimental, and it has been tried only in Chromium.

## Playing

Press on a geyser, or its button, to hold it until you let go. A tap leaves your hand there until the
next press. **A** and **D**, or the left and right arrows, do the same. **P** pauses, **F** is fast
forward, **B** goes back, **N** goes forward, **R** starts the day over, **M** mutes, and **?** explains
the rest. The ranger talks you through Monday and Tuesday.

The spec left these open, and this is what was decided.

- An hour takes fifteen seconds. The day pauses when you look away, and you can move your hand while
  it's paused.
- If two presses are down at once, the later has the hand, and only its own end lets go. A second
  press on the same vent doesn't begin a new tap.
- While one finger holds a vent, another can tap any button along the day's top, and the hand does what
  it does for that button's key. A finger that slides off does nothing, even if it comes back.
- Holding a geyser that's erupting cuts it short.
- A bus parks beside the boardwalk, and its road runs well clear of the visitors' heads.
- No plume goes higher than 53 m, which is all that the scene has room for.
- A countdown is rounded up to the minute, and how long something lasted is rounded down.
- A line never breaks inside a time, or between a figure and its unit.
- A tall plume has to come from the geyser that's named. Both together has to last three minutes. One
  and then the other is three minutes of each alone, with no overlap in between.
- An eruption that's under way when a party arrives counts from that moment on.
- The two pictures of one and then the other are of the turns that granted it, each at its tallest.
- A longer hold needn't go higher. The height builds up to a point, and then wanders with the weather
  and the neighbor, by as much as 9 m on Thursday.
- The height that's shown for a held geyser is for letting go and leaving both vents open. Moving
  your hand straight to the other geyser can add a meter.
- When Wren is up alone for a party that wants both together, the ranger looks ahead in the real weather.
  The call to release comes just when letting go, and leaving both vents open, grants the wish before
  the party leaves or both geysers fall quiet. Otherwise you're told to hold Heron. If that call will
  still come in this eruption, or letting go would grant the wish after a lull, "this isn't the moment".
  If not, it's too late for this eruption, though another may come.
- The passages that both depend on are the Kettle. An eruption need only leave it and the neighbor's
  chamber cooler and no fuller than they would have been, and the spring and the rock can hide that.
  In a week with no holds, a quarter of the eruptions lower the Kettle by under 50 of its 4,000
  barrels, and two not at all.
- Monday and Tuesday show their outlook above the coaching until the park opens. The other days show
  theirs all day.
- On a phone of 390 by 750, the clock, Pause, Go back, Go forward, the scene, both Hold buttons, and the
  wish and countdown of each party that's present, or else of the next one due, show without
  scrolling. The chart, the whole list of tours and the ledger are below them.
- The dotted forecast covers the next 90 minutes, or up to closing.
- Mute means silence: no rumble, hiss, horn or chime. A chime that has already begun dies away, which
  takes a second and a half at most.
- Each weekday always has the same weather, so it can be learned.

It has these limits.

- A day is kept as its holds and which day it was, and is played through again when it's opened. So a
  later change to the basin, a weekday's plan or the way open season is dealt would change kept days.
  That's why open season's rehearsal holds as the ranger says, but doesn't look ahead for both together.
- The ranger's other calls don't check the time that's left, so one can come too late for a party.
- A browser has no lock on what it saves. If two tabs reach the same day's closing within a few
  milliseconds of each other, one may overwrite the other's evening and stars. A browser that's killed,
  and not closed, can lose its last minute of saves.
- A perfect day has little slack. Open season is rehearsed by a player who's never late, and the
  same way, a second late, wins about half of its days outright. On Saturday, the one known
  solution wins about a third of the time if each move slips separately by up to two minutes.

## How close a missed wish came

A party that leaves without its wish gets one line that says what went wrong, unless it saw no plume
at all. The same line is on its postcard, at the end of its entry in the log, and in the list of tours
from the moment that it leaves. It's worked out from the day's record, so every kept evening has it.

- **A tall plume** names the tallest eruption of that geyser, when it began and how far short it fell,
  or says that the geyser didn't play.
- **Both together** names the longest unbroken overlap, or says that they weren't up together.
- **One, then the other** takes the geyser whose longest turn alone was the shorter, and Heron in a
  tie. It names that turn if it was under three minutes, or says that there was none. If both had three
  minutes, it names the first overlap after the first turn that lasted so long.
- Otherwise the earlier wins a tie. Lengths are compared exactly, and then rounded down to be written.
- The line tells only of the visit. An eruption, turn or overlap that's under way when the party
  arrives begins then, and has only the height and length that the party saw. So its figures can differ
  from those in the table of eruptions.

## Going back

- **Go back** and **Go forward** move the clock 15 minutes, between opening and the furthest moment
  played. Pressing or dragging on the chart goes to the nearest whole minute, within the same limits.
- A touch that ends up scrolling or zooming the page, that another finger joins on the chart, or that's
  interrupted, leaves the clock, the hand, the later part and the saved day as they were. It may leave a
  running day paused. So the clock follows a finger, but the move is only saved when the finger lifts,
  and only then does a drag to closing show the evening. Resuming meanwhile goes on from where it is.
- A finger that has gone over 16 px sideways is dragging. Until then it can turn and scroll the page.
- Moving pauses the day, with no horn or chime, and everything is as it was at that moment. Your hand
  is on the vent that was held just before it, as if you'd tapped it.
- The later part of the day stays on the chart, faded, until you resume, which forgets it.
- In the evening, a missed wish's postcard has **Try this visit again**, which goes to 60 minutes before
  that party arrives, or to opening. The evening's chart can be pressed too. Either turns fast forward
  off. Going forward to closing shows the evening again.
- Going back costs no star, and a day counts only when it reaches closing.

## Coming back

- The browser keeps one unfinished day, with any faded part, and the first screen leads with
  **Continue**. A paused day loses nothing, and a running one five park minutes at most. There's nothing
  to keep of a day whose park has never opened.
- Reaching closing or starting over clears it. Beginning a day, or going back into an evening, asks
  before it forgets an unfinished one.
- Each weekday keeps the evening with the most wishes granted, and the later one in a tie. Open season
  chooses in the same way between tries at one dealt day, and finishing a different one replaces it,
  whatever the result. **See the evening** changes nothing. Stars are kept apart from evenings, so those
  from before evenings were kept stay, and don't count in that choice.
- With two tabs, the unfinished day is the one that was last played. Running a day or moving its clock
  is playing it, and looking at it or leaving it isn't. A tab that starts over or reaches closing
  doesn't clear a day that the other has played since.
- A kept day that can't be read, or isn't a possible day, is dropped alone, and the page says so once.
  That's when the page opens or next needs its kept days, so an idle tab deletes nothing.
- If the browser won't save, the page says so, and keeps your days until it's closed or reloaded.

## The rules that it keeps

These are proved, for any weather and any sequence of holds. The park moves in ticks, five to a minute,
and a day's record is the hold and the two plumes at each tick. The proofs assume that no number
overflows, and a day's totals stay in the tens of thousands.

The proofs cover the rules, and not the page around them. It's only tested that the page passes on
what you press, saves and clears days when it should, and words and draws the answers rightly.

- **All water is accounted for, in whole barrels.** The Kettle and each chamber hold just what they
  opened with, plus what came in, less what went out. The two sides of the ledger add up to the same
  total. There's a plume exactly when water leaves by that vent, and the creek gets just what the
  Kettle has no room for as the spring comes in.
- **An eruption starts from heat and pressure.** A quiet geyser starts exactly when its vent is open
  and its chamber has water, and has reached both its boiling point and its bursting pressure. No plume
  is over 53 m. How heat and pressure are worked out, and how long and high an eruption goes, are
  otherwise only tested.
- **A held vent never erupts,** and while its chamber is boiling and has water, it feeds its neighbor.
  An open one never feeds it.
- **Each tick of an eruption takes heat from the Kettle and from the neighbor's chamber.** How much
  cooler they are once the rock and the spring have acted too is only tested.
- **A day comes from its weather and your holds, and never from the tours.** Two days with the same
  weather and holds go alike, and the record has just the plumes that were really there.
- **Visitors credit only what they're there for.** Change anything before a party arrives or after it
  leaves, and its verdict, its message and the moments that it photographs are the same. A wish is
  granted exactly when what the party saw meets it, at the first such moment, and stays granted. An
  eruption is seen by just the parties that were there for any part of it. Splitting the record into
  eruptions is only tested.
- **A photograph's moment is in the visit, and bears out the verdict.** For a granted wish, it's when
  the wished-for plume was at the tallest that the party saw, or when both were up, or one moment from
  each of the two turns, in order. For a missed wish, it has a plume if the party saw any, though that
  needn't be the one that its line names. That the picture is painted of that moment is only tested.
- **A missed wish's line is true of the visit.** A party has one exactly when it has left without its
  wish and saw a plume. It's about the eruption, overlap or turn that the rules above choose, ties
  included, and says that there was none only if the party saw none. It's never about a moment outside
  the visit, or a height or length that would have been enough, and nothing outside the visit changes
  it. The log and the list give the party the same line. Writing the geyser, the time and the figures
  into the sentence, and that the postcard has it too, are only tested.
- **Going back leaves no trace.** The clock stops at opening and at the furthest moment played, and
  moving it forgets nothing. The water and the record are then just what playing straight through to
  that moment gives, and your hand goes to the vent that was held just before. Playing on leaves
  nothing of the later part. Verdicts, the log and the postcards come from the day as it then stands.
- **A kept day comes back the same,** at the same moment and with the same later part, given the same
  weather. Any day that you've played can be read back from what's saved of it. One that's empty, runs
  past closing, or is saved as the wrong day's evening is refused, and so is an unfinished day that's
  saved as an evening, or the reverse. That a day of open season is dealt the same weather and parties
  again is only tested.
- **A worse try never costs a star or an evening.** Recording a result lowers no day's stars. Of two
  evenings of a weekday, or of one dealt day, the one with more wishes granted is kept, and the later in
  a tie. A different dealt day replaces open season's evening. Counting the granted wishes, and comparing
  with what the browser really has, are only tested. Stars can still be lost if what's saved of them is
  damaged, which the page doesn't report, or if two tabs reach closing at the same instant.
- **Lifting one press never ends another, and a long hold never sticks.** Lifting a long hold opens its
  vent. If a second press on that vent has taken it over, lifting the second opens it, however brief
  that was.
- **The height that's shown for a held geyser** is the tallest that it stands in the twelve ticks
  (nearly two and a half minutes) after you let go and leave both vents open, or until closing. That it
  goes no higher later is only tested.
- **The ranger's call for both together is good.** If you let go at a moment when it's made, and leave
  both vents open, the party that it's for gets its wish before leaving. That the call comes when it
  should, and that the ranger is right to say that it's too late, are only tested.
- **The forecast covers the next 90 minutes, or up to closing.** It's what the basin would do in the
  day's average weather, if your hand stayed where it is.
- **The parties that a phone shows beside the scene** are just those that are present, or else the next
  one due.
- **A day of open season can be won.** One way of holding grants all of its wishes, and doing nothing
  grants none. That's so because each day is rehearsed as it's dealt, and any party that doesn't fit is
  dropped. That at least four are left is only tested, for thirty days.

These are only tested.

- On each of the seven days, a hold from opening builds height up to a point, after which it falls at
  times. A hold makes the neighbor erupt more often, and mostly brings its next eruption sooner.
- What the ranger and How to play say of the geysers is true of them. Each line of coaching is checked
  whenever it's said in generated play, and the lessons and outlooks are tried on the seven days. How
  to play is read back against a list of those lessons and of the rules above.
- In average weather, the day's first eruption drains and cools the Kettle. Beside a twin basin with
  no eruption, the Kettle and the neighbor's chamber are cooler and no fuller at every tick, for either
  geyser. When the spring is low, a strong eruption draws the neighbor's water down.
- The height that's shown for a held geyser is the top of its whole eruption. That's tried at every
  tick of the seven days, holding from opening or playing to win, and with generated weather and holds.
  In those seven days, moving the hand straight across never lowers it.
- Every wish of the seven days can be granted, even if all of the moves are two minutes early or all
  are two minutes late, and none is granted by doing nothing.
- The ranger's coaching wins its two days, even a second late, and whoever follows it from a call for
  both together gets that wish. The dotted forecast is a guess from the average weather, and is meant
  to drift.
- The words and figures of the log and the postcards, and that a turn is photographed at its tallest.
- A missed wish's line and the table of eruptions split a visit into the same eruptions. That's tried
  on generated visits, against a plain model of all of the line's rules.
- Everything on the page. The tests play it in Chromium by mouse, touch and keys, interrupt and
  overlap presses, open the tooltips, and read back the gauges, lists, ledger and table. They also
  sample the pixels of the plumes, the visitors, the buses, the chart and the postcards. They measure
  what's in view on a phone all through the seven days, and that figures stay on one line. They go
  back, reload, play in two tabs at once, damage what's saved and fill the browser's storage.
- Scrolling and pinching from the chart change nothing, and the top buttons answer a second finger.
  That's tried with Chromium's emulated touch, and not on a real phone or with a pen.
- The lettering on the canvases: the caves' temperatures, the wished and promised heights, the chart's
  hours and each photograph's time. The tests hear the words on their way to the canvas, and look at
  the pixels of just one cave's label and the chart's two names.
- The page asks for the rumble, the hiss, the horn and the chime, and for none of them while it's muted or
  when the clock is moved.

No test hears what the browser then plays, sees the table's colors, or checks the scenery, which
includes a postcard's greeting and the signs for the spring and the creek. Nor can one send a key that
comes up under another name, as A does on a Mac once Option is down.

## The code

- `site/src/rules/` is the basin, the tours and their near misses, the week, the log and going back,
  with no state or views.
- `site/src/draw/` paints the canvases. The park is a function of the day's record, which is how a
  postcard can repaint any moment. Lettering goes through a port, so that a test can read it.
- `site/src/game.stet` has the day that's being played. `playback.stet` runs and moves its clock,
  `hand.stet` hears the keys and pointers, and `saving.stet` says when it's kept. `navigation.stet` has
  the ways in and out, `screens.stet` which screen shows, and `site/src/views/` the screens.
- `site/src/shelf.stet` keeps days in the browser, by the rules in `rules/kept.stet`, and
  `records.stet` keeps the stars.
- `site/src/views/fingers.stet` has the button that answers a tap beside another finger.
- `site/src/sound.stet` decides what's heard, and plays it through the port in `speakers.stet`.

The page uses Stet's look, icons, dialog, shortcuts, tooltips, toasts and data_table. It leaves out
these.

- data_table for the ledger, which is eight fixed figures beside their bars, with nothing to sort.
- shortcuts for holding a vent, since that needs to hear a key come up.
- extra/gestures, which has no long press, and needs the browser not to scroll or zoom from the chart.
- toasts for a granted wish, which already shows in the scene and the list, where a toast would cover it.
- extra/undo, which keeps a copy for each step. Any moment of a day can be played again from its holds.
- storage's slots for kept days, which would take a declaration for each of the nine.
- tabs and menus, since each screen shows everything at once.
