// A line from the ranger: coaching on the first days, and the day's outlook on the rest.
import icons { Icon }
import ../game
import ../rules/advice { next_step }

pub view Radio() {
  live step = if game.plan.is_coached { some(next_step(game.plan.tours, game.day)) } else { none }
  live is_urgent = @step is some(step) and step.vent() != game.held

  <p class="radio" class.urgent={@is_urgent} role="status">
    <Icon name={icons.radio}/>
    <span>
      if @step is some(step) { {step.words(game.held)} } else { {game.plan.outlook} }
    </span>
  </p>
}
