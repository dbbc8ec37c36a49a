// Where to draw everything partway through a turn. Time is counted in turns, so at 2.5 the third
// is half over.
import math
import ./grid { Direction, Spin, turned }
import ./point { Point, center }
import ./street { Position, Shop, Sign, Thief }

pub data GuardianPose { at: Point, spin: Spin }

// `degrees` runs clockwise from pointing right. `lift` goes from 0 to 1 as a thief ducks under.
pub data SignPose { at: Point, degrees: F64, lift: F64 = 0.0, pole: Int? }

// `stride` swings between -1 and 1 as he runs.
pub data ThiefPose { at: Point, faces_left: Bool, stride: F64, sack: List<Shop> }

pub data Scene { guardians: List<GuardianPose>, signs: List<SignPose>, thieves: List<ThiefPose> }

pub fn scene_at(positions: [Position], time: F64) -> Scene { poses_at(positions, time).with_room() }

// The guardian goes first, then the signs, and then the thieves, so that cause comes before effect.
pub fn poses_at(positions: [Position], time: F64) -> Scene {
  last = positions.size - 1
  turn = time.floor().to_int_clamped(0, last)
  (before, after) = (positions[turn], positions[min(turn + 1, last)])
  phase = time - F64(turn)

  guardians = List.filled_by(before.guardians.size, i => {
    at = center(before.guardians[i].at).mixed(center(after.guardians[i].at), ease(phase, 0.0, 0.5))
    GuardianPose { at, spin: before.guardians[i].spin }
  })

  thieves = List.filled_by(
    before.thieves.size,
    i => thief_pose(before.thieves[i], after.thieves[i], ease(phase, 0.5, 1.0)),
  )
  signs = List.filled_by(
    before.signs.size,
    i => sign_pose(before.signs[i], after.signs[i].points, ease(phase, 0.2, 0.7)),
  )
  Scene { guardians, signs, thieves }
}

// Rises smoothly from 0 to 1 as the time goes from `start` to `end`.
pub fn ease(time: F64, start: F64, end: F64) -> F64 {
  share = ((time - start) / (end - start)).clamp(0.0, 1.0)
  share * share * (3.0 - 2.0 * share)
}

fn thief_pose(before: Thief, after: Thief, share: F64) -> ThiefPose {
  ThiefPose {
    at: center(before.at).mixed(center(after.at), share),
    faces_left: (if share > 0.0 { after.heading } else { before.heading }) == :left,
    stride: if before.at == after.at { 0.0 } else { (share * math.tau).sin() },
    sack: if share > 0.8 { after.sack } else { before.sack },
  }
}

fn sign_pose(sign: Sign, points_next: Direction, share: F64) -> SignPose {
  at = center(sign.at)
  swing = Spin.all.first_where(spin => turned(sign.points, spin) == points_next)?.quarters else 0
  SignPose { at, degrees: 90.0 * (F64(Int(sign.points) - 1) + F64(swing) * share), pole: sign.pole }
}

// How far a thief has ducked under a sign, from 0 to 1.
pub fn Scene.crouch(self, thief: ThiefPose) -> F64 {
  @signs.map(sign => nearness(thief.at, sign.at)).max() else 0.0
}

// Rises from 0 to 1 as someone comes from the next square onto this one.
pub fn nearness(someone: Point, square: Point) -> F64 {
  ease(someone.distance(square), 100.0, 30.0)
}

// Lifts the signs over the thieves, and stands two thieves on one square shoulder to shoulder, so
// that nobody is hidden.
pub fn Scene.with_room(take self) -> Scene {
  for edit sign in @signs {
    sign.lift = @thieves.map(thief => nearness(thief.at, sign.at)).max() else 0.0
  }

  if @thieves.size == 2 {
    room = 20.0 * ease(@thieves[0].at.distance(@thieves[1].at), 80.0, 0.0)
    @thieves[0].at.x -= room
    @thieves[1].at.x += room
  }

  self
}
