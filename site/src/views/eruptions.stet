// Every eruption of the day, and who was there for it.
import fields
import extra/data_table
import ../game
import ../rules/durations { span }
import ../rules/eruption { Eruption, eruptions }
import ../rules/log { witnesses }
import ./prose { Prose }

pub data Row { began: Int, geyser: Text, meters: Int, ticks: Int, seen_by: Text }

pub Row is fields.Fields

fn row_of(eruption: Eruption) -> Row {
  Row {
    began: eruption.starts,
    geyser: eruption.geyser.title,
    meters: eruption.meters,
    ticks: eruption.ends - eruption.starts,
    seen_by: witnesses(game.plan.tours, eruption).map(tour => tour.name).join(", "),
  }
}

pub view Eruptions() {
  live columns = [
    data_table.column("geyser", "Geyser", width: 90),
    data_table.column("began", "Began", width: 90),
    data_table.column("meters", "Height", width: 92, numeric: true),
    data_table.column("ticks", "Lasted", width: 92, numeric: true),
    data_table.column("seen_by", "Seen by", width: 116),
  ]
  live rows = eruptions(game.day.film).map(eruption => row_of(eruption))
  live table = data_table.table(@rows, row => "{row.geyser} {row.began}", @columns)

  <div class="panel">
    <h2>"Today's eruptions"</h2>
    <data_table.Table
      table={@table}
      label="Eruptions"
      empty="Nothing erupted today."
      class="eruptions"
    >
      view cell(row, field) {
        match field {
          "began" => <Prose words={game.plan.clock(row.began)}/>
          "meters" => <Prose words="{row.meters} m"/>
          "ticks" => <Prose words={span(row.ticks)}/>
          "seen_by" if row.seen_by.is_empty() => <span class="muted">"Nobody"</span>
          else => "{@table.cell_text(row, field)}"
        }
      }
    </data_table.Table>
    if @table.page_count > 1 { <data_table.Footer table={@table}/> }
  </div>
}
