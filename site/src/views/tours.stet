// The day's bookings, and how each visit is going.
import icons { Icon }
import ../game
import ../rules/standing { at_hand, standing_of }
import ../rules/tour { Tour }
import ../rules/visit_words { describe_countdown, describe_visit, describe_wish }
import ./prose { Prose }

pub view Tours() {
  <section aria-label="Tours">
    <header>
      <h2>"Today's tours"</h2>
      <span class="score" role="status">"{game.granted} of {game.plan.tours.size} granted"</span>
    </header>
    <ol>
      for tour in game.plan.tours key tour.arrives {
        <Booking
          tour={tour}
          party="{tour.name}, {game.plan.clock(tour.arrives)}"
          visit={describe_visit(game.plan, tour, game.day.film)}
        />
      }
    </ol>
  </section>
}

// A narrow screen has the whole list further down, so it shows these beside the scene.
pub view ToursAtHand() {
  live tours = at_hand(game.plan.tours, game.day.now())

  <ol class="at-hand" aria-label="Here now, or due next">
    for tour in @tours key tour.arrives {
      <Booking tour={tour} party={tour.name} visit={describe_countdown(tour, game.day.now())}/>
    }
    if @tours.is_empty() { <li class="nobody">"No more parties today"</li> }
  </ol>
}

view Booking(tour: Tour, party: Str, visit: Str) {
  live standing = standing_of(tour, game.day.film)

  <li class="tour {@standing.name}">
    <span class="sign"><Sign tour={tour} is_granted={@standing == :granted}/></span>
    <div>
      <b class="wish"><Prose words={describe_wish(tour.wish).alone}/></b>
      <span class="party"><Prose words={party}/></span>
      <span class="visit"><Prose words={visit}/></span>
    </div>
  </li>
}

view Sign(tour: Tour, is_granted: Bool) {
  if is_granted {
    <Icon name={icons.star}/>
  } else {
    match tour.wish {
      :tall(geyser, _) => <span class={geyser.name}><Icon name={icons.arrow_up_to_line}/></span>
      :alternating => <Icon name={icons.arrow_right_left}/>
      :together => <Icon name={icons.plus}/>
    }
  }
}
