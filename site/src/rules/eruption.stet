// The separate eruptions in a stretch of film.
import ./geyser { Geyser }
import ./wish { Frame }

// It plays from the frame `starts` until just before `ends`, and first stands tallest at `peak`.
pub data Eruption { geyser: Geyser, starts: Int, ends: Int, peak: Int, meters: Int }

// In the order that they began.
pub fn eruptions(film: [Frame]) -> List<Eruption> {
  (eruptions_of(:heron, film) + eruptions_of(:wren, film)).sorted_by(eruption => eruption.starts)
}

fn eruptions_of(geyser: Geyser, film: [Frame]) -> List<Eruption> {
  var found: List<Eruption> = []
  for tick, frame in film {
    meters = frame.of(geyser)
    if meters <= 0 { continue }
    if found.last()?.ends != tick {
      found.push(Eruption { geyser, starts: tick, ends: tick, peak: tick, meters })
    }

    edit latest = found[found.size - 1]
    latest.ends = tick + 1
    if meters > latest.meters { latest = Eruption { ..latest, peak: tick, meters } }
  }

  found
}
