// Draws the revellers. Each wears the color of the line that they want, wherever they end up.
import browser
import math { pi }
import ../rules/parties { Party }
import ./brush { Pen, disc, gold, ink, placed, polygon, polyline, slab, stroke, tint }
import ./point { at }

pub type Mood = calm | cheering | aghast

const skin_tones = ["#ffd9b8", "#b9794d", "#f2b98c", "#94603f", "#ffe6cf"]

// Draws a party shoulder to shoulder, with its feet at the origin.
pub fn draw_party(pen: Pen, party: Party, mood: Mood, width: F64) {
  gap = min(19.0, width / F64(party.riders))
  for member in 0..party.riders {
    across = F64(member) - F64(party.riders - 1) / 2.0
    feet = at(across * gap, -3.0 * F64(member % 2))
    placed(pen, feet, 0.09 * across, 1.0, () => draw_rider(pen, party, member, mood))
  }
}

// A rider is about 18 wide and 40 tall, with their feet at the origin.
pub fn draw_rider(pen: Pen, party: Party, member: Int, mood: Mood) {
  skin = skin_tones[(member + party.name.size) % skin_tones.size]
  if mood != :calm {
    polyline(pen, [at(-12.0, -22.0), at(0.0, -7.0), at(12.0, -22.0)], 3.2, skin)
  }

  slab(pen, at(0.0, -8.0), at(15.0, 16.0), 6.0, tint(party.line, lightness: 62.0))
  stroke(pen, 1.3, ink)
  disc(pen, at(0.0, -21.0), 8.0, skin)
  stroke(pen, 1.3, ink)
  draw_face(pen, mood)
  placed(pen, at(0.0, -27.0), 0.0, 1.0, () => draw_costume(pen, party))
}

fn draw_face(pen: Pen, mood: Mood) {
  for x in [-2.4, 3.4] { disc(pen, at(x, -22.0), 1.2, ink) }
  if mood == :aghast {
    disc(pen, at(0.5, -17.2), 2.3, ink)
  } else {
    pen.begin_path()
    pen.arc(0.5, -19.5, 3.2, 0.5, pi - 0.5)
    stroke(pen, 1.2, ink)
  }
}

// The origin is the top of the head.
fn draw_costume(pen: Pen, party: Party) {
  color = tint(party.line, lightness: 70.0)
  match party.costume {
    :party_hat => {
      polygon(pen, [at(-6.0, 0.0), at(0.0, -15.0), at(6.0, 0.0)], color)
      disc(pen, at(0.0, -15.0), 2.5, gold)
    }
    :top_hat => {
      slab(pen, at(0.0, -6.0), at(11.0, 13.0), 1.5, color)
      slab(pen, at(0.0, 0.0), at(19.0, 3.0), 1.5, ink)
    }
    :cap => {
      slab(pen, at(0.0, -2.0), at(15.0, 7.0), 3.5, color)
      slab(pen, at(4.0, 1.0), at(16.0, 2.6), 1.3, ink)
    }
    :crown => {
      points = List.filled_by(5, i => at(4.0 * F64(i - 2), 6.0 * F64(i % 2) - 10.0))
      polygon(pen, points + [at(6.0, 1.0), at(-6.0, 1.0)], gold)
    }
    :ears => for x in [-5.0, 5.0] { slab(pen, at(x, -4.0), at(6.0, 12.0), 3.0, color) }
    :feelers => {
      polyline(pen, [at(-6.0, -11.0), at(0.0, -1.0), at(6.0, -11.0)], 1.5, color)
      for x in [-6.0, 6.0] { disc(pen, at(x, -11.0), 2.8, color) }
    }
    :horn => {
      slab(pen, at(0.0, -3.0), at(13.0, 9.0), 2.0, "#e5344f")
      polygon(
        pen,
        [at(1.0, 9.5), at(11.0, 5.0), at(15.0, -3.0), at(19.0, 11.0), at(12.0, 9.0), at(2.0, 12.0)],
        gold,
      )
      stroke(pen, 1.0, ink)
    }
  }
}
