// How one tower sways. It's a weight on a damped spring, and knows nothing of beats or scores.
// The numbers are whole, so that a ride goes the same way on every screen, and can be proved.
import math { tau }

pub const ticks_per_second = 100

// The speed that one full squeeze adds, which alone makes a tower lean this far.
pub const full_push = 1_000_000

// A tower that leans this far toward the platform rings its bell, and flings a party.
pub const bell_lean = 4 * full_push

// Jelly never quite settles. A swing this small isn't damped, so there's a sway to join in with.
pub const idle_swing = full_push

const kept_each_sway = 0.9
const one = 1_000_000

// A fraction from 0 to 1, in millionths.
type Share = Int where 0 <= it <= one

// What one tick does to a sway: it turns it through an angle, and keeps a share of its speed.
pub type Spring { cos: Share, sin: Share, kept: Share } where cos * cos + sin * sin <= one * one

// Makes the spring that sways there and back in `period` ticks.
pub fn Spring.new(period: Int) -> Spring {
  angle = tau / F64(period)

  // Only the speed is damped, and on average that's half of the swing.
  kept = kept_each_sway.pow(2.0 / F64(period))
  Spring { cos: share(angle.cos()), sin: share(angle.sin()), kept: share(kept) }
}

fn share(fraction: F64) -> Share { (fraction * F64(one)).to_int_clamped(0, one) }

// Both are positive toward the platform. A speed is measured by the lean that it would turn into.
pub data Sway { lean: Int = 0, speed: Int = 0 }

// The square of how wide the tower is swinging.
pub spec fn energy(sway: Sway) -> Int { sway.lean * sway.lean + sway.speed * sway.speed }

pub fn Sway.after_tick(self, spring: Spring) -> Sway {
  // Left alone, a tower never swings wider.
  claim energy(result) <= energy(self)

  turned = @turned(spring)
  if @lean * @lean + @speed * @speed <= idle_swing * idle_swing { return turned }
  Sway { ..turned, speed: scaled_down(turned.speed * spring.kept) }
}

pub fn Sway.smothered(self) -> Sway {
  claim energy(result) <= energy(self)

  Sway { ..self, speed: @speed * 95 / 100 }
}

fn Sway.turned(self, spring: Spring) -> Sway {
  claim energy(result) <= energy(self)

  lean = spring.cos * @lean + spring.sin * @speed
  speed = spring.cos * @speed - spring.sin * @lean

  // A turn scales the energy by cos² + sin², which a Spring keeps from exceeding one.
  spec gain = spring.cos * spring.cos + spring.sin * spring.sin
  prove lean * lean + speed * speed == gain * energy(self)
  prove gain * energy(self) <= one * one * energy(self)
  Sway { lean: scaled_down(lean), speed: scaled_down(speed) }
}

// This rounds toward zero, so that rounding can't feed a swing.
fn scaled_down(millionths: Int) -> Int {
  claim one * one * (result * result) <= millionths * millionths

  millionths / one
}

pub fn Sway.pushed(self, push: Int) -> Sway {
  // A push widens a swing that's heading for the platform, and narrows one that's rushing away.
  claim if push > 0 and @speed >= 0 { energy(result) > energy(self) }
  claim if push > 0 and 2 * @speed < -push { energy(result) < energy(self) }

  Sway { ..self, speed: @speed + push }
}

// Of two moments in one swing, the nearer to upright is the better for a push toward the platform.
pub proof fn upright_is_best(nearer: Sway, farther: Sway, push: Int) {
  require push > 0, energy(nearer) == energy(farther)
  require nearer.speed >= 0, nearer.lean.abs() <= farther.lean.abs()

  claim energy(nearer.pushed(push)) >= energy(farther.pushed(push))
}

// The same swing, this many sways earlier.
pub fn Sway.wound_back(self, sways: F64) -> Sway {
  (cos, sin) = ((tau * sways).cos(), (tau * sways).sin())
  (lean, speed) = (F64(@lean), F64(@speed))
  Sway {
    lean: (cos * lean - sin * speed).to_int_clamped(),
    speed: (cos * speed + sin * lean).to_int_clamped(),
  }
}

// How far the tower leans, where 1 is at the bell.
pub fn Sway.tilt(self) -> F64 { F64(@lean) / F64(bell_lean) }

// How fast it's heading for the platform, where 1 would carry it from upright to the bell.
pub fn Sway.rush(self) -> F64 { F64(@speed) / F64(bell_lean) }

// How wide it's swinging, where 1 just reaches the bell.
pub fn Sway.swing(self) -> F64 { @tilt().hypot(@rush()) }

// Whether it's swinging under a quarter as wide as a landing makes it.
pub fn Sway.is_nearly_still(self) -> Bool {
  16 * (@lean * @lean + @speed * @speed) < idle_swing * idle_swing
}

// How well a push would match the sway just now, from 1 on the beat to -1 dead against it.
pub fn Sway.timing(self) -> F64 {
  if @swing() == 0.0 { 1.0 } else { @rush() / @swing() }
}

// Whether the tower has passed this lean since `before`, on its way toward the platform.
pub fn Sway.has_passed(self, lean: Int, before: Sway) -> Bool { before.lean < lean <= @lean }
