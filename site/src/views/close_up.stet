// A stretch of one street from above, as a resident would see it.
import math { pi }
import random
import ../map/curve { Point }
import ../rules/layout { StreetId }
import ../rules/pavement { Score }

const width = 320
const height = 64

pub view CloseUp(id: StreetId, score: Score) {
  <svg viewBox="0 0 {width} {height}" aria-hidden="true">
    // Asphalt grays as it ages, and its paint fades.
    <rect width={width} height={height} fill="hsl(220 4% {52 - score / 3}%)"/>
    <path class="paint" d="M0 {height / 2}h{width}" stroke-opacity={0.15 + F64(score) / 118.0}/>
    <path class="cracks" d={cracks(id, max(88 - score, 0) / 3)}/>
    <path class="potholes" d={potholes(id, max(60 - score, 0) / 6)}/>
  </svg>
}

fn somewhere(edit rng: random.Rng) -> Point {
  Point { x: F64(rng.between(10, width - 10)), y: F64(rng.between(8, height - 8)) }
}

fn cracks(id: StreetId, count: Int) -> Text {
  var rng = random.stream(3, id), path = ""
  for _ in 0..count {
    path.add("M{somewhere(edit rng).written()}")
    (across, down) = (rng.between(-6, 6), rng.between(-4, 4))
    for _ in 0..6 {
      path.add("l{across + rng.between(-4, 4)} {down + rng.between(-4, 4)}")
    }
  }

  path
}

// A pothole is a ring of eight points, each at a slightly different distance from its center.
fn potholes(id: StreetId, count: Int) -> Text {
  var rng = random.stream(4, id), path = ""
  for _ in 0..count {
    (center, size) = (somewhere(edit rng), 4.0 + 5.0 * rng.float())
    for corner in 0..8 {
      (angle, radius) = (F64(corner) * pi / 4.0, size * (0.7 + 0.5 * rng.float()))
      point = center + Point { x: 1.5 * angle.cos(), y: angle.sin() } * radius
      path.add("{if corner == 0 { "M" } else { "L" }}{point.written()}")
    }

    path.add("z")
  }

  path
}
