// A line from the ranger: coaching on the first days, and the day's outlook on the rest. A coached
// day has its outlook too, until the park opens.
import icons { Icon }
import ../game
import ../hand
import ../rules/advice { Step, next_step }
import ./prose { Prose }

pub view Radio() {
  live step = if game.plan.is_coached { some(next_step(game.plan.tours, game.day)) } else { none }
  live is_urgent = @step is some(step) and step.vent() != hand.held

  <div>
    if game.plan.is_coached and game.day.now() == 0 { <p class="outlook">{game.plan.outlook}</p> }
    <p class="radio" class.urgent={@is_urgent} role="status">
      <Icon name={icons.radio}/>
      <span><Prose words={words(@step)}/></span>
    </p>
  </div>
}

fn words(coaching: Step?) -> Text {
  step = coaching else return game.plan.outlook
  is_ready_to_open = game.day.now() == 0 and step.vent() == hand.held
  if is_ready_to_open { "Open the park when you're ready." } else { step.words(hand.held) }
}
