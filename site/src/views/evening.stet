// The end of a day.
import icons { Icon }
import ../game
import ../navigation
import ../rules/log { write_log }
import ./asking
import ./eruptions { Eruptions }
import ./ledger { Ledger }
import ./postcards { Postcards }
import ./prose { Prose }
import ./stars { Stars }
import ./timeline { Timeline }

pub view Evening() {
  <main class="evening">
    <header>
      <hgroup>
        <h1 tabindex="-1" autofocus>{headline(game.granted, game.plan.tours.size)}</h1>
        <p>
          <Stars earned={game.granted} out_of={game.plan.tours.size}/>
          <span>"{game.plan.title}: {game.granted} of {game.plan.tours.size} wishes granted"</span>
        </p>
      </hgroup>
      <div class="row">
        <button class="ghost" on.click={navigation.leave()}>"Choose a day"</button>
        <button on.click={asking.begin(game.choice)}>
          <Icon name={icons.rotate_ccw}/>"Play it again"
        </button>
        <Onward/>
      </div>
    </header>
    <Postcards/>
    <Timeline
      follows_drags={false}
      on.move={if value is :go_to(tick) and tick < game.day.now() { asking.return_to(tick) }}
    />
    <div class="papers">
      <div class="column"><Log/><Ledger basin={game.day.basin}/></div>
      <Eruptions/>
    </div>
  </main>
}

view Onward() {
  if game.choice.day_of_week()?.next() is some(next) {
    <button class="primary" on.click={asking.begin(:weekday(next))}>
      "On to {next.plan().title}"
      <Icon name={icons.arrow_right}/>
    </button>
  } else {
    <button class="primary" on.click={asking.begin(navigation.deal())}>
      "A new day"
      <Icon name={icons.dices}/>
    </button>
  }
}

fn headline(granted: Int, wishes: Int) -> Str {
  if granted == wishes { return "Everyone went home happy" }
  if granted == 0 { return "The mountain kept its secrets" }
  if granted * 2 >= wishes { "A good day in the basin" } else { "A day with its moments" }
}

view Log() {
  <section class="log" aria-label="Ranger's log">
    <h2>"Ranger's log" <small>"Kettle Basin, {game.plan.title}"</small></h2>
    <ol>
      for i, entry in write_log(game.plan, game.day) key i {
        <li>
          <time><Prose words={game.plan.clock(entry.tick)}/></time>
          <span><Prose words={entry.words}/></span>
        </li>
      }
    </ol>
  </section>
}
