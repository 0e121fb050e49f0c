// The ways into a day that would forget the unfinished one, and so ask first.
import widgets/dialog
import ../navigation
import ../rules/kept { Choice }
import ../shelf

pub action begin(choice: Choice) {
  skip if running

  if await make_room() { navigation.begin(choice) }
}

pub action return_to(tick: Int) {
  skip if running

  if await make_room() { navigation.return_to(tick) }
}

fn make_room() -> Bool {
  shelf.read_again()
  day = shelf.unfinished else return true
  plan = day.choice.plan()

  // The time comes early in the line, so that it never breaks.
  is_agreed = await dialog.confirm(
    "Forget your unfinished day?",
    detail: "{plan.title}, {plan.clock(day.now)}, will be lost, since only one unfinished day is kept.",
    accept: "Forget it",
  )
  if is_agreed { shelf.forget_unfinished(day) }
  is_agreed
}
