// The closing map, with a list of where each party ended up.
import fields
import extra/data_table
import ../game
import ../rules/conductor { conductor_time }
import ../rules/outcome { destination_of, headline, in_seconds, stars }
import ../rules/passengers { Passenger }
import ../rules/staircases { Station, depot }
import ./onward { Onward }
import ./picture { Picture }
import ./rating { Rating }

data Journey { party: Text, riders: Int, wanted: Text, got_off: Text, ended_up: Text }
Journey is fields.Fields

fn journey(passenger: Passenger, stations: [Station]) -> Journey {
  Journey {
    party: passenger.party.name,
    riders: passenger.party.riders,
    wanted: passenger.party.line.terminus,
    got_off: passenger.exit.map(exit => "via {stations[exit.station].name}") else "never got off",
    ended_up: destination_of(passenger).title(),
  }
}

pub view Closing() {
  // This takes a whole ride to work out, so it's done just once.
  var conductor_ticks = conductor_time(game.current.staircase)

  <div class="closing">
    <Picture class="map" subject={:closing_map}/>
    <section>
      <header>
        <hgroup><p>{game.current.staircase.title}</p><h1>{headline(game.score)}</h1></hgroup>
        <Rating stars={stars(game.score.home, game.score.total())}/>
      </header>
      <dl class="figures">
        <div class="home"><dt>"Home"</dt><dd>"{game.score.home} of {game.score.total()}"</dd></div>
        <div class.astray={game.score.astray > 0}>
          <dt>"Astray"</dt><dd>"{game.score.astray}"</dd>
        </div>
        <div><dt>"In the {depot}"</dt><dd>"{game.score.aboard}"</dd></div>
      </dl>
      <Times ticks={game.current.open_ticks} conductor_ticks={@conductor_ticks}/>
      <RecordNews riders={game.score.total()}/>
      <Onward/>
      <Journeys/>
    </section>
  </div>
}

view Times(ticks: Int, conductor_ticks: Int) {
  <dl class="figures times">
    <div><dt>"Time"</dt><dd>{in_seconds(ticks)}</dd></div>
    <div><dt>"Conductor's time"</dt><dd>{in_seconds(conductor_ticks)}</dd></div>
  </dl>
}

view RecordNews(riders: Int) {
  news = game.news else return

  <p class="news">
    match news {
      :set => "New record set!"
      :beaten(record) => {
        time = record.ticks.map(ticks => " in {in_seconds(ticks)}") else ""
        "Record beaten! It was {record.home} of {riders}{time}."
      }
    }
  </p>
}

view Journeys() {
  // One page holds every party of the longest staircase.
  var query = data_table.Query { page_size: 50 }

  // Mishaps make the best reading, so they come first.
  live passengers =
    game.current.passengers.sorted_by(it => (it.fate() == :home, it.fate() == :aboard))
  live journeys = @passengers.map(it => journey(it, game.current.stations))
  live columns = [data_table.column("party", "Party"), data_table.column("ended_up", "Ended up")]
  live table =
    data_table.table(@journeys, it => it.party, @columns, @query, on.query: @query = value)

  <data_table.Table class="journeys" table={@table} label="Where everybody ended up" cards={false}>
    view cell(row, field) {
      if field == "ended_up" {
        <div class={if row.ended_up == row.wanted { "home" } else { "astray" }}>
          {row.ended_up}
        </div>
        <small>{row.got_off}</small>
      } else {
        <div>{row.party}</div>
        <small>"{row.riders} for the {row.wanted}"</small>
      }
    }
  </data_table.Table>
}
