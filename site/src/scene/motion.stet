// How far along the lake's movements are. First the bubbles freeze where they are, from the bottom
// up, and then they slide into place.
import ./layout { Bubble }

const freeze_seconds = 1.1
const slide_starts = 1.3
const slide_seconds = 1.9

// `age` is the seconds since the purchases arrived.
pub type Motion { age: F64 = 0.0 }

pub fn Motion.new() -> Motion { Motion {} }

pub fn Motion.advance(edit self, seconds: F64) {
  @age = min(@age + seconds, slide_starts + slide_seconds)
}

pub fn Motion.has_settled(self) -> Bool { @age >= slide_starts + slide_seconds }

// This goes from 0 to 1 as the columns form.
pub fn Motion.gathered(self) -> F64 { ((@age - slide_starts) / slide_seconds).clamp(0.0, 1.0) }

pub data Pose { x: F64, y: F64, radius: F64 }

pub fn Motion.pose(self, bubble: Bubble, lake_height: F64) -> Pose {
  depth = bubble.y / lake_height
  grown = eased(staggered(@age / freeze_seconds, 1.0 - depth))
  slid = eased(staggered(@gathered(), depth))
  Pose {
    x: bubble.x + (1.0 - slid) * (bubble.start_x - bubble.x),
    y: bubble.y,
    radius: grown * bubble.radius,
  }
}

// One bubble's share of a movement that passes through them all. Its `turn` is from 0 to 1.
fn staggered(progress: F64, turn: F64) -> F64 { (1.6 * progress - 0.6 * turn).clamp(0.0, 1.0) }

fn eased(progress: F64) -> F64 { progress * progress * (3.0 - 2.0 * progress) }
