// The Night Service. A night is three staircases, which are drawn from its number alone. Saved
// records and shared links go by that number, so nothing here may change what a number draws.
import random { Rng }
import time { Date, days_between }
import ./lines { Line }
import ./staircases { Staircase, Station }

pub const last_night = 9999
const first_date = Date { year: 2027, month: 1, day: 1 }

pub type Night = Int where 1 <= it <= last_night

pub fn night_on(date: Date) -> Night { Night.of(days_between(first_date, date) + 1) else 1 }

pub fn read_night(typed: Str) -> Night? { Night.of(try typed.trim().parse_digits(10)) }

// A night's staircases, in the order that they're ridden.
pub table Leg | title: Str | stations: Size | interchanges: Size | seconds: Int {
  first       | "First"    | 4              | 1                  | 24
  second      | "Second"   | 5              | 2                  | 20
  third       | "Third"    | 6              | 4                  | 17
}

pub const staircases_per_night = Leg.all.size

// Saved nights have this many, and the claims about them go by it.
claim staircases_per_night == 3

const station_names: List<Text> = [
  "Angel Delight", "Baker's Treat", "Banoffee Bank", "Battenberg", "Brandy Snap", "Brittle Hill",
  "Bubble Yard", "Butterscotch", "Candy Wharf", "Caramel Town", "Chiffon Lane", "Cobbler's End",
  "Compote Quay", "Crumble Court", "Dollop Hill", "Earl's Curd", "Eclair Square", "Fizzbury Park",
  "Flan Street", "Flummery", "Fondant Fields", "Fudge Ferry", "Ginger Gate", "Glaze Inn",
  "Jellygate", "Jujube Place", "Junket Halt", "King's Crust", "Ladle Grove", "Macaroon Mile",
  "Marzipan Arch", "Nougat Hill", "Parkin Lane", "Pavlova Park", "Pectin Rye", "Praline Pier",
  "Ripple Road", "Sherbet Bush", "Sorbet Sidings", "Syllabub", "Tapioca Town", "Toffee Cross",
  "Treacle Well", "Truffle Park", "Vanilla Vale",
]

pub fn staircases_of(night: Night) -> List<Staircase> {
  var rng = random.new(night), staircases = List<Staircase>()
  var names = rng.sample(station_names, Leg.all.sum(it => it.stations))
  for index, leg in Leg.all {
    var stations = List<Station>()
    for lines in draw_calls(edit rng, leg) {
      stations.push(Station { name: names.pop() else panic("each station has a name"), lines })
    }

    title = "Night {night}, staircase {index + 1} of {staircases_per_night}"
    staircases.push(Staircase { title, seconds: leg.seconds, stations })
  }

  staircases
}

pub fn riders_on(night: Night) -> Int { staircases_of(night).sum(it => it.riders()) }

// The lines at each station. They're dealt from a pack that has two of each, until a deal leaves
// every line's calls apart.
fn draw_calls(edit rng: Rng, leg: Leg) -> List<List<Line>> {
  var hands = List.filled_by(leg.stations, i => if i < leg.interchanges { 2 } else { 1 })
  rng.shuffle(edit hands)
  loop {
    var pack = Line.all.flat_map(line => [line, line])
    rng.shuffle(edit pack)
    calls = List.filled_by(hands.size, i => {
      pack[hands[..i].sum()..hands[..i + 1].sum()].sorted_by(line => Int(line))
    })

    if are_apart(calls) { return calls }
  }
}

// Whether no line is twice at one station, or at two that are neighbors.
fn are_apart(calls: [List<Line>]) -> Bool {
  for i in 1..calls.size {
    nearby = calls[i - 1] + calls[i]
    if Set.of(nearby).size < nearby.size { return false }
  }

  true
}
