// The closing map, with a list of where each party ended up.
import fields
import extra/data_table
import ../rules/conductor { conductor_time }
import ../rules/ending { Ending }
import ../rules/outcome { destination_of, headline, in_seconds, stars }
import ../rules/passengers { Passenger }
import ../rules/ride { Ride }
import ../rules/staircases { Station }
import ./figures { Riders, Times }
import ./onward { Onward }
import ./picture { Picture }
import ./rating { Rating }
import ./standing { NightStanding }

data Journey { party: Text, riders: Int, wanted: Text, got_off: Text, ended_up: Text }
Journey is fields.Fields

fn journey(passenger: Passenger, stations: [Station]) -> Journey {
  Journey {
    party: passenger.party.name,
    riders: passenger.party.riders,
    wanted: passenger.party.line.terminus,
    got_off: passenger.exit.map(exit => "via {stations[exit.station].name}") else "never got off",
    ended_up: destination_of(passenger).title(),
  }
}

pub view Closing(ending: Ending) {
  // This takes a whole ride to work out, so it's done just once.
  var conductor_ticks = conductor_time(ending.ride.staircase)

  live riders = ending.riders()

  <div class="closing">
    <Picture class="map" subject={:closing_map}/>
    <div class="side-panel">
      if ending.is_unsaved {
        <p class="unsaved" role="alert">"This ride couldn't be saved on this device."</p>
      }
      <section>
        <header>
          <hgroup><p>{ending.ride.staircase.title}</p><h1>{headline(@riders)}</h1></hgroup>
          <Rating stars={stars(@riders.home, @riders.total())}/>
        </header>
        <Riders riders={@riders}/>
        <Times ticks={ending.ride.open_ticks} conductor_ticks={@conductor_ticks}/>
        if ending.night() is some(attempt) { <NightStanding attempt={attempt}/> }
        <Notice ending={ending}/>
        <Onward ending={ending}/>
        <Journeys ride={ending.ride}/>
      </section>
    </div>
  </div>
}

view Notice(ending: Ending) {
  match (ending.entry, ending.news()) {
    (:night(:too_late(_)), _) => <p class="news astray">
      "This ride didn't count. Another tab finished this staircase first."
    </p>
    (:night(:displaced), _) => <p class="news astray">
      "This ride didn't count. Another tab has started a night in this one's place."
    </p>
    (_, some(:set)) => <p class="news">"New record set!"</p>
    (_, some(:beaten(record))) => {
      time = record.ticks.map(ticks => " in {in_seconds(ticks)}") else ""
      <p class="news">"Record beaten! It was {record.home} of {ending.riders_at_stake()}{time}."</p>
    }
    (_, none) => {}
  }
}

view Journeys(ride: Ride) {
  // One page holds every party of the longest staircase.
  var query = data_table.Query { page_size: 50 }

  // Mishaps make the best reading, so they come first.
  live passengers = ride.passengers.sorted_by(it => (it.fate() == :home, it.fate() == :aboard))
  live journeys = @passengers.map(it => journey(it, ride.staircase.stations))
  live columns = [data_table.column("party", "Party"), data_table.column("ended_up", "Ended up")]
  live table =
    data_table.table(@journeys, it => it.party, @columns, @query, on.query: @query = value)

  <data_table.Table class="journeys" table={@table} label="Where everybody ended up" cards={false}>
    view cell(row, field) {
      if field == "ended_up" {
        <div class={if row.ended_up == row.wanted { "home" } else { "astray" }}>
          {row.ended_up}
        </div>
        <small>{row.got_off}</small>
      } else {
        <div>{row.party}</div>
        <small>"{row.riders} for the {row.wanted}"</small>
      }
    }
  </data_table.Table>
}
