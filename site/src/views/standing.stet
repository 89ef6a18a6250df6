// How a night stands, as the closing screen tells it.
import fields
import extra/data_table
import ../rules/attempt { Attempt, Finish }
import ../rules/conductor { conductor_time }
import ../rules/nights { Leg, staircases_of }
import ../rules/outcome { in_seconds, stars }
import ../rules/staircases { depot }
import ./figures { Riders, Times }
import ./rating { Rating }

pub view NightStanding(attempt: Attempt) {
  <div class="standing">
    if attempt.is_finished() { <Result attempt={attempt}/> } else { <SoFar attempt={attempt}/> }
  </div>
}

view SoFar(attempt: Attempt) {
  total = attempt.total()

  <h2>"Night {attempt.night}: {Leg.all[attempt.finishes.size].name} staircase next"</h2>
  <dl class="figures">
    <div class="home">
      <dt>"Home so far"</dt><dd>"{total.riders.home} of {total.riders.total()}"</dd>
    </div>
    <div><dt>"Time so far"</dt><dd>{in_seconds(total.ticks)}</dd></div>
  </dl>
}

view Result(attempt: Attempt) {
  // This takes three whole rides to work out, so it's done just once.
  var conductor_ticks = staircases_of(attempt.night).map(conductor_time)

  live total = attempt.total()

  // The totals come last, where a small window still shows them along with the buttons.
  <Legs finishes={attempt.finishes} conductor_ticks={@conductor_ticks}/>
  <header>
    <h2>"All of night {attempt.night}"</h2>
    <Rating stars={stars(@total.riders.home, @total.riders.total())}/>
  </header>
  <Riders riders={@total.riders}/>
  <Times ticks={@total.ticks} conductor_ticks={@conductor_ticks.sum()}/>
}

data LegRow { staircase: Text, home: Text, others: Text, time: Text, conductor: Text }
LegRow is fields.Fields

fn leg_row(leg: Leg, finish: Finish, conductor_ticks: Int) -> LegRow {
  LegRow {
    staircase: leg.title,
    home: "{finish.riders.home} of {finish.riders.total()}",
    others: "{finish.riders.astray} astray, {finish.riders.aboard} in the {depot}",
    time: in_seconds(finish.ticks),
    conductor: "conductor {in_seconds(conductor_ticks)}",
  }
}

view Legs(finishes: [Finish], conductor_ticks: [Int]) {
  live rows = Leg.all.map(leg => leg_row(leg, finishes[Int(leg)], conductor_ticks[Int(leg)]))
  live columns = [
    data_table.column("staircase", "Staircase", sortable: false),
    data_table.column("home", "Home", sortable: false),
    data_table.column("time", "Time", sortable: false),
  ]
  live table = data_table.table(@rows, it => it.staircase, @columns)

  <data_table.Table class="legs" table={@table} label="The night's staircases" cards={false}>
    view cell(row, field) {
      match field {
        "home" => { <div>{row.home}</div><small>{row.others}</small> }
        "time" => { <div>{row.time}</div><small>{row.conductor}</small> }
        else => "{row.staircase}"
      }
    }
  </data_table.Table>
}
