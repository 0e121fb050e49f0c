// The first screen, where a day is chosen.
import icons { Icon }
import ../navigation
import ../records
import ../rules/kept { Choice }
import ../rules/week { Weekday }
import ../shelf
import ./asking
import ./cover { Cover }
import ./stars { Stars }

pub view Week() {
  <main class="week">
    <div class="cover"><Cover/></div>
    <div class="menu">
      <h1>"Two Geysers, " <span>"One Spring"</span></h1>
      <p>
        "You're the spirit of the mountain, and your only power is to hold one vent shut. "
        "Delay one geyser, feed the other, and put on a show while the visitors are here."
      </p>
      if shelf.unfinished is some(day) { <ContinueButton choice={day.choice} now={day.now}/> }
      <BeginButton/>
      <ol aria-label="Days">
        for weekday in Weekday.all {
          <li><DayButton weekday={weekday}/><EveningButton weekday={weekday}/></li>
        }
        <li>
          <button class="plain day season" on.click={asking.begin(navigation.deal())}>
            <b id={title_id(none)}>"Open season"</b>
            <small>"A new day every time"</small>
            <Icon name={icons.dices}/>
          </button>
          <EveningButton weekday={none}/>
        </li>
      </ol>
    </div>
  </main>
}

view ContinueButton(choice: Choice, now: Int) {
  live plan = choice.plan()

  <button class="primary begin" on.click={navigation.open(:unfinished)}>
    <Icon name={icons.play}/>
    "Continue {@plan.title}, {@plan.clock(now)}"
  </button>
}

view BeginButton() {
  live unplayed = records.first_unplayed()

  <button
    class="begin"
    class.primary={shelf.unfinished is none}
    on.click={asking.begin(
      if @unplayed is some(weekday) { :weekday(weekday) } else { navigation.deal() }
    )}
  >
    <Icon name={icons.play}/>
    if @unplayed is some(weekday) { "Begin {weekday.plan().title}" } else { "Begin a new day" }
  </button>
}

view DayButton(weekday: Weekday) {
  live plan = weekday.plan()

  <button class="plain day {weekday.name}" on.click={asking.begin(:weekday(weekday))}>
    <b id={title_id(weekday)}>{@plan.title}</b>
    <small>{@plan.theme}</small>
    <Stars earned={records.best(weekday) else 0} out_of={@plan.tours.size}/>
  </button>
}

// With no weekday, this is for open season.
view EveningButton(weekday: Weekday?) {
  if shelf.day_in(:evening(weekday)) is not none {
    <button
      class="small see"
      aria-describedby={title_id(weekday)}
      on.click={navigation.open(:evening(weekday))}
    >
      "See the evening"
    </button>
  }
}

fn title_id(weekday: Weekday?) -> HtmlName { "title-{weekday?.name else "season"}" }
