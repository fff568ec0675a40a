// The frame that the charts share. Years run across it, and its axis starts at zero.
import ../rules/run { last_year }
import ../words

const width = 320
const height = 132
const left = 40.0
const right = 310.0
const top = 8.0
const bottom = 114.0

pub fn x_of(year: F64) -> F64 { left + (right - left) * year / F64(last_year) }
pub fn y_of(value: Int, most: Int) -> F64 { bottom - (bottom - top) * F64(value) / F64(most) }

// The points of a polyline that has a value for each year, from year 0.
pub fn points_of(values: [Int], most: Int) -> Text {
  List
    .filled_by(
      values.size,
      year => "{x_of(F64(year)).to_fixed(1)},{y_of(values[year], most).to_fixed(1)}",
    )
    .join(" ")
}

// The least round number that a value fits under. Its half is round too.
pub fn round_up(value: Int, least: Int) -> Int {
  var unit = least
  loop {
    for factor in [1, 2, 3, 4, 6, 8] {
      if unit * factor >= value { return unit * factor }
    }

    unit *= 10
  }
}

expect [0, 100, 101, 650, 801, 18_876].map(value => round_up(value, 100))
  == [100, 100, 200, 800, 1000, 20_000]

pub type Unit = count | percent | dollars

pub fn Unit.write(self, value: Int) -> Text {
  match self {
    :count => value.with_commas()
    :percent => "{value}%"
    :dollars => words.rough_dollars(value)
  }
}

pub view Chart(label: Str, most: Int, unit: Unit = :count, children: view()) {
  <svg viewBox="0 0 {width} {height}" role="img" aria-label={label}>
    for halves in 0..=2 {
      value = most * halves / 2
      y = y_of(value, most)
      <line x1={left} x2={right} y1={y} y2={y}/>
      <text class="value" x={left - 5.0} y={y}>{unit.write(value)}</text>
    }
    for year in 0..=last_year by 10 {
      <text class="year" x={x_of(F64(year))} y={height - 4}>{year}</text>
    }
    children()
  </svg>
}
