// The customer's silhouette, which is put together from parts. Each part is drawn for the right
// half, from the floor upward, and is mirrored for the left.
import random
import ./darkness { is_near_reason }
import ./geometry { Point }
import ./sketch { Frame, Stroke, Vec, vec }

// `profile` runs from the ankle to the waist. `inseam` is the height of the gap between the legs.
pub table Outfit | inseam: F64 | profile: Str {
  overcoat       | 9.8         | "5.2,9.8 8.6,9.6 ~8,15 7,20"
  skirt          | 5.5         | "5,5.5 9.6,5.5 ~9,13 6.6,20"
  jacket         | 14          | "5.8,3 6.2,16 7.4,16 7,20"
}

// `profile` runs from the waist to the shoulder.
pub table Arm | profile: Str {
  hanging     | "6.8,22.4 ~7.2,24.2 8.4,22.6 9.7,20.4 ~9.8,17.4 11.6,17.6 ~13.4,18.2 12.5,21.2 ~10.4,31.4 6,33.3"
  pocketed    | "~10.5,22.6 11.4,25.6 ~9.6,32 6,33.3"
  asking      | "6.8,22.6 ~7.4,24 9,22.6 12.2,22.3 ~15.2,21.6 15.1,24 ~14.8,26 12.2,25.4 10.4,26.2 ~9.6,32 6,33.3"
  waving      | "6.6,28 ~10,27 12.2,29.5 13.6,35.8 ~15.2,39.2 12.5,39.4 ~10,39.2 10.5,36.5 9.6,32.4 6,33.3"
}

// `profile` runs from the temple to the crown.
pub table Hat | profile: Str {
  bowler      | "4.4,41.6 6.8,41.8 ~7.4,43.2 4.4,43.2 ~4.4,48 0,48"
  top_hat     | "4.4,41.6 7,41.8 6.8,43.1 3.8,43.1 4.4,50.4 0,50.7"
  flat_cap    | "4.4,41.2 ~6.8,41.8 6,43.8 ~4.6,46.2 0,46.2"
  sou_wester  | "7.6,39.2 ~6.8,42.4 4.2,43.8 ~3.6,47.4 0,47.4"
  bobble_hat  | "4.9,41.4 4.9,43.4 ~4.4,46.4 1.4,47.2 ~2.8,50.4 0,50.4"
  bun         | "~6.2,43.8 2,45.2 ~3.6,49.2 0,49.2"
  curls       | "~7.4,40.4 5.7,42.6 ~6.6,45.6 3.6,45.4 ~2.6,48 0,46.6"
}

// Returns the hat's name as the command line spells it.
pub fn Hat.word(self) -> Text { @name.replace("_", "-") }

pub table Build | width: F64 | height: F64 {
  lanky         | 0.92       | 1
  middling      | 1          | 0.97
  stout         | 1.08       | 0.92
}

// This is a percentage of a grown-up's height.
pub type Height = Int where 60 <= it <= 100

pub data Customer {
  build: Build,
  outfit: Outfit,
  left_arm: Arm,
  right_arm: Arm,
  hat: Hat,
  height: Height = 100,
}

pub fn Customer.invent(edit rng: random.Rng) -> Customer {
  left_arm = pick(edit rng, Arm.all)
  Customer {
    build: pick(edit rng, Build.all),
    outfit: pick(edit rng, Outfit.all),
    left_arm,
    // Nobody waves with both hands in a pawnshop.
    right_arm: pick(edit rng, Arm.all.filter(arm => arm != :waving or left_arm != :waving)),
    hat: pick(edit rng, Hat.all),
  }
}

pub fn pick<T: Copy>(edit rng: random.Rng, choices: [T]) -> T { choices[rng.below(choices.size)] }

// The customer lies at a slant, or from the front they'd stand in the way of their own shadow.
pub const lying = Frame { origin: vec(55, 57.6), x_axis: vec(12, 5) / 13, y_axis: vec(5, -12) / 13 }

// Returns the frame that the right half is drawn in, on the floor.
pub fn Customer.frame(self) -> Frame { lying.scaled(@scale().x, @scale().y) }

// Returns how many millimeters one step of the drawing takes, across and up.
fn Customer.scale(self) -> Vec { vec(@build.width, @build.height) * (F64(@height) / 100) }

// Card is no easier to cut for a child, so these millimeters don't shrink. Each has a little over,
// since the cuts are rounded.
const narrowest_heel: F64 = 5.02
const narrowest_strip: F64 = 2.02

// These return how far from the middle a leg is drawn, at the heel and at the ankle.
fn Customer.stance(self) -> F64 { max(1.3, narrowest_strip / 2 / @scale().x) }
fn Customer.instep(self) -> F64 { max(1.6, @stance()) }

// Returns how much longer than usual the shoe is drawn, so that its heel is wide enough.
pub fn Customer.toe_room(self) -> F64 { max(0, @stance() + narrowest_heel / @scale().x - 7.3) }

// Returns the frames that the left arm and the right are drawn in.
pub fn Customer.arm_frames(self) -> (Frame, Frame) {
  (@arm_frame(@frame().mirrored(), @left_arm), @arm_frame(@frame(), @right_arm))
}

fn Customer.arm_frame(self, side: Frame, arm: Arm) -> Frame {
  @clear_of_reason(@clear_of_brim(side, arm), arm)
}

// At any scale narrower than this, the floor between a waving hand and a sou'wester is too thin.
const narrowest_wave: F64 = 0.66

fn Customer.clear_of_brim(self, side: Frame, arm: Arm) -> Frame {
  if arm != :waving or @hat != :sou_wester { return side }
  from_shoulder(side, max(1, narrowest_wave / @scale().x), 1)
}

// A grown-up's hand is above the reason, but a child's may be level with it, so that arm shrinks.
fn Customer.clear_of_reason(self, side: Frame, arm: Arm) -> Frame {
  edge = @waist_to_shoulder(arm)
  var frame = side
  while edge.any(at => is_near_reason(frame.place(at))) { frame = from_shoulder(frame, 0.99, 0.99) }
  frame
}

// Scales a frame, and leaves the shoulder where it was.
fn from_shoulder(side: Frame, x: F64, y: F64) -> Frame {
  side.moved(6 * (1 - x), 33.3 * (1 - y)).scaled(x, y)
}

// Two cuts, which stop short of each other at the heels. Both run from left to right.
pub data Silhouette { around: List<Point>, between_legs: List<Point> }

pub fn Customer.silhouette(self) -> Silhouette {
  right = @frame()
  left = right.mirrored()
  (left_arm, right_arm) = @arm_frames()
  inside_leg = "{@stance()},0 {@instep()},2.6 {@stance()},{@outfit.inseam} 0,{@outfit.inseam}"
  Silhouette {
    around: joined(@profile(left, @left_arm, left_arm), @profile(right, @right_arm, right_arm)),
    between_legs: joined(left.stroke(inside_leg), right.stroke(inside_leg)),
  }
}

fn Customer.profile(self, side: Frame, arm: Arm, arm_frame: Frame) -> Stroke {
  neck_and_cheek = "2.4,34.8 ~4.6,36 4.4,39.5"
  @toe_to_waist().map(at => side.place(at))
    + @waist_to_shoulder(arm).map(at => arm_frame.place(at))
    + side.stroke("{neck_and_cheek} {@hat.profile}")
}

const as_drawn = Frame { origin: vec(0, 0) }

fn Customer.toe_to_waist(self) -> Stroke {
  shoe = "{7.3 + @toe_room()},0 ~{7.5 + @toe_room()},2.2 4.9,2.8"
  outside_leg = @instep() + narrowest_strip / @scale().x
  as_drawn.stroke("{shoe} {@outfit.profile}").map(at => vec(max(at.x, outside_leg), at.y))
}

// An arm's profile may begin with a curve, which has to start from the outfit's last point.
fn Customer.waist_to_shoulder(self, arm: Arm) -> Stroke {
  waist = @outfit.profile.words().last() else panic("an outfit has no profile")
  as_drawn.stroke("{waist} {arm.profile}")[1..]
}

fn joined(left: Stroke, right: Stroke) -> List<Point> {
  var cut = (left + right.reversed()).map(at => at.exact())
  cut.dedup()
  cut
}

// Returns the two creases that the customer stands up on.
pub fn Silhouette.heels(self) -> List<List<Point>> {
  [
    [@around[0], @between_legs[0]],
    [@between_legs[@between_legs.size - 1], @around[@around.size - 1]],
  ]
}

// Returns the edge of the hole that the customer leaves.
pub fn Silhouette.outline(self) -> List<Point> { @around + @between_legs.reversed() }
