// Times are in tenths of a second, so that some presses are taps and some aren't.
type Tenths = Int where 0 <= it <= 9
type Finger = Int where 1 <= it <= 2

type Change =
  | press(Geyser, Finger, Tenths)
  | toggle(Geyser)
  | rest_on(Geyser?)
  | lift(Finger, Tenths)
  | cancel(Finger)
  | interrupt

fn apply(edit hand: Hand, change: Change) {
  match change {
    :press(geyser, id, time) => hand.press(geyser, :pointer(id), F64(time) * 100.0)
    :toggle(geyser) => hand.toggle(geyser)
    :rest_on(vent) => hand.rest_on(vent)
    :lift(id, time) => hand.end(:lifted(:pointer(id), F64(time) * 100.0))
    :cancel(id) => hand.end(:canceled(:pointer(id)))
    :interrupt => hand.end(:interrupted)
  }
}

test "a hand that's put back is as if only the ends of presses had come since its mark" (
  before: List<Change>,
  since: List<Change>,
) {
  var hand = Hand()
  for change in before { apply(edit hand, change) }
  var undisturbed = copy hand
  hand.mark()
  for change in since {
    apply(edit hand, change)
    if change is :lift(_, _) | :cancel(_) | :interrupt { apply(edit undisturbed, change) }
  }

  hand.put_back()
  expect hand.grip == undisturbed.grip
}
