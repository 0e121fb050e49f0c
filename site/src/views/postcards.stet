// A postcard from each party.
import browser
import icons { Icon }
import ../draw/pen { Pen }
import ../draw/photograph { draw_postcard }
import ../game
import ../rules/day { ticks_per_minute }
import ../rules/miss_words { describe_miss }
import ../rules/postcard { message, photographs }
import ../rules/tour { Tour }
import ../rules/visit_words { describe_wish }
import ./asking
import ./prose { Prose }

// A visit is tried again from this long before its party arrives.
const run_up = 60 * ticks_per_minute

pub view Postcards() {
  <ul class="postcards" aria-label="Postcards">
    for index, tour in game.plan.tours key index { <Postcard index={index} tour={tour}/> }
  </ul>
}

view Postcard(index: Int, tour: Tour) {
  // There are three wordings of each message, so the second three cards are shifted by one.
  live voice = game.plan.weather.seed + index + index / 3
  live is_granted = tour.is_granted(game.day.film)
  live times = photographs(tour, game.day.film).map(tick => game.plan.clock(tick)).join(" and ")

  <li class="postcard">
    <canvas
      id="postcard-{index}"
      role="img"
      aria-label="The basin at {@times}"
      on.mount={paint(element, tour)}
    ></canvas>
    <div class="back">
      <div>
        <p class="message"><Prose words={message(tour, game.day.film, @voice)}/></p>
        if describe_miss(game.plan, tour, game.day.film) is some(line) {
          <p class="closest"><Prose words={line}/></p>
        }
      </div>
      <span class="stamp" class.granted={@is_granted}>
        <Icon name={if @is_granted { icons.star } else { icons.cloud }}/>
        if @is_granted { "Granted" } else { "Missed" }
      </span>
      <p class="sender">
        <b id="sender-{index}">{tour.name}</b>
        <small><Prose words="Wished for: {describe_wish(tour.wish).alone}"/></small>
      </p>
      <button
        class="ghost icon"
        aria-label="Save the postcard from {tour.name}"
        data-tip="Save this picture"
        on.click={await save(tour)}
      >
        <Icon name={icons.download}/>
      </button>
      if not @is_granted {
        <button
          class="again"
          aria-describedby="sender-{index}"
          on.click={asking.return_to(tour.arrives - run_up)}
        >
          <Icon name={icons.step_back}/>
          "Try this visit again"
        </button>
      }
    </div>
  </li>
}

fn paint(canvas: HTMLCanvasElement, tour: Tour) {
  canvas.width = 900
  canvas.height = 640
  context = canvas.get_context("2d") else return
  pen = Pen(context, F64(canvas.width), F64(canvas.height))
  draw_postcard(pen, game.plan, game.day, photographs(tour, game.day.film))
}

fn save(tour: Tour) {
  canvas = document.create_element("canvas")
  paint(canvas, tour)
  picture = await canvas.blob("image/png") else return
  Files.download(File([picture], "{game.plan.title} - {tour.name}.png"))
}
