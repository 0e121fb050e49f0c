// The ways into a day, and the way out. They differ only in which day they load, and in what they
// do to the saved one. All of them reset the same things, in `enter`.
import ./game
import ./playback
import ./rules/attempt { Attempt }
import ./rules/day { Day }
import ./rules/kept { Choice, Place }
import ./rules/season { seeds }
import ./rules/week { Plan }
import ./saving
import ./screens { Screen }

pub fn deal() -> Choice { :open_season(Random.below(seeds)) }

pub fn begin(choice: Choice) { start_afresh(choice, choice.plan()) }

pub fn play_again() { start_afresh(game.choice, game.plan) }

fn start_afresh(take choice: Choice, take plan: Plan) {
  saving.forget_day()
  attempt = Attempt(Day(plan.weather, plan.length))
  game.load(choice, plan, attempt)
  enter(:play)
}

// Shows a kept day where it was left, and saves nothing.
pub fn open(place: Place) {
  kept = saving.take_up(place) else return
  plan = kept.choice.plan()
  attempt = kept.reopen(plan)
  game.load(kept.choice, plan, attempt)
  enter(if game.day.is_over() { :evening } else { :play })
}

// From the evening, back into its day, which is then saved as the unfinished one.
pub fn return_to(tick: Int) {
  enter(:play)
  playback.go_to(tick)
}

pub fn leave() {
  playback.stand_by()
  enter(:week)
}

fn enter(screen: Screen) {
  playback.reset()
  screens.show(screen)
}
