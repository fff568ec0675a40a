// How much life a street's pavement has left, and the score that an inspector gives it.

pub const full_life = 1000
pub const most_coats = 3

// A quiet street uses up about 35 points of life in an ordinary year.
pub type Life = Int where 0 <= it <= full_life
pub type Score = Int where 0 <= it <= 100
pub type Coats = Int where 0 <= it <= most_coats

// `coats` counts the seals and overlays that were laid since the street was last repaved.
pub data Pavement { life: Life, coats: Coats = 0 }

pub table Grade | label: Str  | lowest: Score | highest: Score {
  excellent     | "Excellent" | 85            | 100
  good          | "Good"      | 70            | 84
  fair          | "Fair"      | 55            | 69
  poor          | "Poor"      | 30            | 54
  failed        | "Failed"    | 0             | 29
}

pub fn grade_of(score: Score) -> Grade {
  claim result.lowest <= score <= result.highest

  Grade.all.first_where(grade => score >= grade.lowest) else :failed
}

pub fn Grade.is_bad(self) -> Bool { self is :poor | :failed }

// The score falls slowly for the first half of a pavement's life, and fast once water gets in.
pub fn Pavement.score(self) -> Score {
  if @life >= 500 { return 70 + (@life - 500) * 30 / 500 }
  if @life >= 370 { return 55 + (@life - 370) * 15 / 130 }
  @life * 55 / 370
}

pub fn Pavement.grade(self) -> Grade { grade_of(@score()) }

pub fn Pavement.is_cracked(self) -> Bool { @score() < Grade.good.lowest }

pub proof fn more_life_never_scores_lower(less: Pavement, more: Pavement) {
  claim if less.life <= more.life { less.score() <= more.score() }
}
