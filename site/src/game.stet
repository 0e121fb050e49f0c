// The day that's being played, and what follows from it. navigation.stet chooses the day, and
// playback.stet moves it along.
import ./hand
import ./rules/attempt { Attempt }
import ./rules/day { Day }
import ./rules/forecast { forecast, height_if_released }
import ./rules/kept { Choice }
import ./rules/week { Plan }

pub var choice = Choice.weekday(:monday)
pub var plan = @choice.plan()
pub var attempt = Attempt(Day(@plan.weather, @plan.length))

pub live day = @attempt.day
pub live granted = @plan.granted(@day.film)
pub live ahead = forecast(@day, hand.held)

pub live promised_height = if hand.held is some(geyser) {
  height_if_released(@day, geyser)
} else {
  none
}

pub live clock = @plan.clock(@day.now())

// The plan is that of the choice. It's passed in because dealing a day of open season is slow.
pub fn load(take chosen: Choice, take its_plan: Plan, take played: Attempt) {
  (@choice, @plan, @attempt) = (chosen, its_plan, played)
}

pub fn step() { @attempt.step(hand.held) }

pub fn go_to(tick: Int) { @attempt.go_to(tick) }

pub fn forget_the_rest() { @attempt.forget_the_rest() }
