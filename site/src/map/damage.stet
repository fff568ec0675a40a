// Where a street's cracks and potholes are drawn. Each street has its own places for them, so they
// build up from year to year and don't jump about.
import random
import ../rules/layout { StreetId }
import ../rules/pavement { Score }
import ./curve { Curve }

// A map can't show every pothole, so a street gets up to ten, from a score of 54 downward.
pub fn pothole_path(id: StreetId, curve: Curve, score: Score) -> Text {
  var rng = random.stream(1, id), path = ""
  for _ in 0..max(60 - score, 0) / 6 {
    at = curve.beside(0.12 + rng.float() * 0.76, rng.float() * 5.0 - 2.5)
    path.add("M{at.written()}l{(rng.float() * 2.0).to_fixed(1)} 0.4")
  }

  path
}

// Cracks run across the street, from a score of 69 downward.
pub fn crack_path(id: StreetId, curve: Curve, score: Score) -> Text {
  var rng = random.stream(2, id), path = ""
  for _ in 0..min(max(73 - score, 0) / 4, 9) {
    along = 0.12 + rng.float() * 0.76
    points = [-4.5, -1.5, 1.5, 4.5].map(side => curve.beside(along + rng.float() * 0.04, side))
    path.add("M{points.map(point => point.written()).join("L")}")
  }

  path
}
