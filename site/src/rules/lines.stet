// The connecting lines. Each has a tower of its color, and they're listed from the tallest down.
//
// A period is the ticks that the tower takes to sway there and back. Neighbors are about a fifth
// apart, so that a drifting tempo wakes one, and none is double another, so that a true tempo
// doesn't.
pub table Line | flavor: Str | terminus: Str | hue: Int | period: Int {
  raspberry    | "Raspberry" | "Seaside"     | 342      | 132
  blueberry    | "Blueberry" | "Airport"     | 203      | 106
  lemon        | "Lemon"     | "Bandstand"   | 47       | 86
  grape        | "Grape"     | "Observatory" | 274      | 72
  mint         | "Mint"      | "Zoo"         | 150      | 58
}

// The letter that tells a line apart for someone who can't go by its color.
pub fn Line.letter(self) -> Text { @flavor.first_bytes(1) }
