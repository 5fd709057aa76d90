// How far along the lake's movements are. First the bubbles freeze where they are, from the bottom
// up, and then they slide into place. A melted column's bubbles rise to the surface.
import ./layout { Bubble }

const freeze_seconds = 1.1
const slide_starts = 1.3
const slide_ends = 3.2
const melt_seconds = 2.2
const refreeze_seconds = 0.9

// `age` is the seconds since the purchases arrived. `thaws` goes from 0 to 1 for each stack that
// melts, and back again, so a change of mind just turns the movement around.
pub type Motion { pub readonly age: F64 = 0.0, thaws: Map<Int, F64> = Map<Int, F64>() }

pub fn Motion.new() -> Motion { Motion {} }

pub fn Motion.advance(edit self, seconds: F64, melted: [Int]) {
  @age = min(@age + seconds, slide_ends)
  if @gathered() < 1.0 { return }
  for id in melted { _ = @thaws.get_or_insert(id, 0.0) }
  for id, edit thaw in @thaws {
    change = if melted.has(id) { seconds / melt_seconds } else { -seconds / refreeze_seconds }
    thaw = (thaw + change).clamp(0.0, 1.0)
  }
}

pub fn Motion.has_settled(self, melted: [Int]) -> Bool {
  @gathered() == 1.0
    and melted.all(id => @thaw(id) == 1.0)
    and @thaws.all((id, thaw) => thaw == 0.0 or melted.has(id))
}

pub fn Motion.thaw(self, id: Int) -> F64 { @thaws.get(id) else 0.0 }

// This goes from 0 to 1 as the columns form.
pub fn Motion.gathered(self) -> F64 {
  ((@age - slide_starts) / (slide_ends - slide_starts)).clamp(0.0, 1.0)
}

pub data Pose { x: F64, y: F64, radius: F64 }

pub fn Motion.pose(self, bubble: Bubble, lake_height: F64) -> Pose {
  depth = bubble.y / lake_height
  grown = eased(staggered(@age / freeze_seconds, 1.0 - depth))
  slid = eased(staggered(@gathered(), depth))
  Pose {
    x: bubble.x + (1.0 - slid) * (bubble.start_x - bubble.x),
    y: bubble.y,
    radius: grown * bubble.radius,
  }
}

// A freed bubble wobbles upward, and shrinks to nothing as it escapes through the surface.
pub fn rising_pose(bubble: Bubble, thaw: F64, lake_height: F64) -> Pose {
  risen = staggered(thaw, bubble.y / lake_height)
  y = bubble.y * (1.0 - risen * risen)
  wobble = 7.0 * risen * (14.0 * risen + bubble.y).sin()
  Pose { x: bubble.x + wobble, y, radius: bubble.radius * min(1.0, y / 40.0) }
}

// One bubble's share of a movement that passes through them all. Its `turn` is from 0 to 1.
fn staggered(progress: F64, turn: F64) -> F64 { (1.6 * progress - 0.6 * turn).clamp(0.0, 1.0) }

fn eased(progress: F64) -> F64 { progress * progress * (3.0 - 2.0 * progress) }
