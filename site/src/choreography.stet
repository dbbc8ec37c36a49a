// Turns a solved street into one unbroken dance, in which every corner is rounded off.
import math { tau }
import ./motion { Scene, ease }
import ./point { Point, center }
import ./street { Position }

// The dance gathers itself for a turn before the first step, and settles for one after the last.
pub const start_time = -1.0

pub fn end_time(positions: [Position]) -> F64 { F64(positions.size) }

// Only this many turns of a ribbon are kept, so that a very long game still draws quickly.
const ribbon_turns = 40.0
const ribbon_points_a_turn = 14.0

// A guardian tries to keep a whole square between its center and anyone else's.
const berth = 100.0

// As in play, the guardians are half a turn ahead of the thieves. That takes one out of a square
// before two thieves close on it from both sides, when leaning from one would only meet the other.
const lead = 0.5

pub fn scene_at(positions: [Position], time: F64) -> Scene {
  var scene = motion.poses_at(positions, max(time, 0.0))
  for i in 0..scene.guardians.size { scene.guardians[i].at = guardian_at(positions, i, time) }
  for i in 0..scene.thieves.size {
    at = thief_at(positions, i, time)
    soon = thief_at(positions, i, time + 0.1)
    scene.thieves[i].at = at
    scene.thieves[i].stride = (time * tau).sin() * at.distance(soon) / 10.0
  }

  scene.with_room()
}

// The line that a guardian has swept so far.
pub fn ribbon(positions: [Position], guardian: Int, time: F64) -> List<Point> {
  line_until(time, moment => guardian_at(positions, guardian, moment))
}

pub fn footprints(positions: [Position], thief: Int, time: F64) -> List<Point> {
  line_until(time, moment => thief_at(positions, thief, moment))
}

fn line_until(time: F64, place: fn(F64) -> Point) -> List<Point> {
  from = max(start_time, (time - ribbon_turns).floor())
  count = ((time - from) * ribbon_points_a_turn).ceil().to_int_clamped(0, 1000)
  List.filled_by(count + 1, i => place(min(time, from + F64(i) / ribbon_points_a_turn)))
}

// A guardian circles its path the way that it spins, so one that's waiting dances too.
fn guardian_at(positions: [Position], guardian: Int, time: F64) -> Point {
  end = end_time(positions)
  swell = ease(time, start_time, start_time + 1.5) * ease(time, end, end - 1.5)
  middle = pivot(positions, guardian, time)
  var radius = swell * (38.0 + 9.0 * (time * 1.1).sin())

  for thief in 0..positions[0].thieves.size {
    radius *= room_to_circle(middle, thief_at(positions, thief, time))
  }

  for other in 0..positions[0].guardians.size {
    if other != guardian {
      radius *= room_to_circle(middle, pivot(positions, other, time))
    }
  }

  angle = time * tau * 0.42 * F64(positions[0].guardians[guardian].spin.quarters)
  middle.shifted(radius * angle.cos(), radius * angle.sin())
}

// A guardian draws in as anyone comes near, and keeps to its path once they're a square away.
fn room_to_circle(middle: Point, neighbor: Point) -> F64 {
  ease(middle.distance(neighbor), berth, 2.0 * berth)
}

// The point that a guardian circles, which leans off its path where a thief would pass too close.
fn pivot(positions: [Position], guardian: Int, time: F64) -> Point {
  var middle =
    glide(positions, time + lead / 2.0, position => center(position.guardians[guardian].at))
  for thief in 0..positions[0].thieves.size {
    passer = thief_at(positions, thief, time)
    gap = middle.distance(passer)
    if gap < berth { middle = passer.mixed(middle, berth / gap) }
  }

  middle
}

fn thief_at(positions: [Position], thief: Int, time: F64) -> Point {
  glide(positions, time - lead / 2.0, position => center(position.thieves[thief].at))
}

// A quadratic B-spline through the places where someone stood after each turn.
fn glide(positions: [Position], time: F64, place: fn(Position) -> Point) -> Point {
  (nearest, last) = (time.round(), positions.size - 1)
  before = place(positions[(nearest - 1.0).to_int_clamped(0, last)])
  middle = place(positions[nearest.to_int_clamped(0, last)])
  after = place(positions[(nearest + 1.0).to_int_clamped(0, last)])
  share = time - nearest + 0.5
  before.mixed(middle, 0.5 + share / 2.0).mixed(middle.mixed(after, share / 2.0), share)
}
