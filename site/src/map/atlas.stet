// The street plan that both towns share, and the state that its streets start in.
import random
import ../rules/layout { Class, Layout }
import ../rules/pavement { Pavement }
import ../rules/street { Inspection, Street, inspection_cycle }
import ../rules/town { Town }
import ./curve { Curve, Point, curves_through }

pub const width = 640
pub const height = 480
pub const usual_budget = 400_000

const feet_per_unit = 16.0

pub data Road { name: Text, class: Class, curves: List<Curve> }

// Each stop is a junction or an end, so a road has one block fewer than it has stops.
fn road(name: Str, class: Class, stops: [(Int, Int)]) -> Road {
  Road { name, class, curves: smooth(stops) }
}

pub fn smooth(stops: [(Int, Int)]) -> List<Curve> {
  curves_through(stops.map(((x, y)) => Point { x: F64(x), y: F64(y) }))
}

// The smallest roads come first, so that the larger ones are drawn over their ends.
pub const roads: List<Road> = [
  road("Orchard St", :local, [(62, 72), (146, 62), (236, 56), (326, 54)]),
  road("Maple St", :local, [(50, 338), (142, 334), (238, 332), (326, 328)]),
  road("Birch Ave", :local, [(62, 72), (52, 156), (48, 248), (50, 338), (62, 424)]),
  road("Church Ave", :local, [(146, 62), (142, 150), (140, 242), (142, 334), (150, 426)]),
  road("River Rd", :local, [(326, 54), (338, 142), (344, 236), (326, 328), (312, 420)]),
  road("Larch Loop", :local, [(484, 44), (562, 40), (596, 108), (566, 230)]),
  road("Heron Ln", :local, [(464, 326), (540, 312), (606, 328)]),
  road("Fox Hollow", :local, [(566, 230), (540, 312), (548, 418)]),
  road("School St", :collector, [
    (52, 156), (142, 150), (234, 146), (338, 142), (482, 134), (596, 108),
  ]),
  road("Mill Rd", :collector, [
    (62, 424), (150, 426), (242, 424), (312, 420), (452, 412), (548, 418), (644, 440),
  ]),
  road("Ridge Rd", :collector, [(484, 44), (482, 134), (472, 238), (464, 326), (452, 412)]),
  road("Depot Ave", :arterial, [
    (240, -4), (236, 56), (234, 146), (234, 238), (238, 332), (242, 424), (244, 484),
  ]),
  road("Main St", :arterial, [
    (-4, 252), (48, 248), (140, 242), (234, 238), (344, 236), (472, 238), (566, 230), (644, 220),
  ]),
]

// A street as the map knows it. Its position in `blocks` is its StreetId.
pub data Block { name: Text, layout: Layout, curve: Curve }

pub const blocks: List<Block> = roads.flat_map(it => blocks_of(it))

fn blocks_of(whole: Road) -> List<Block> {
  List.filled_by(whole.curves.size, at => {
    curve = whole.curves[at]
    feet = (curve.length() * feet_per_unit).round().to_int() else panic("a block has a length")
    layout = Layout { road: whole.name, class: whole.class, lane_feet: feet * whole.class.lanes }
    Block { name: "{at + 1}00 {whole.name}", layout, curve }
  })
}

pub const starting_town = Town { streets: starting_streets() }

// The town starts as many do: mostly decent, with a few streets that everyone complains about.
fn starting_streets() -> List<Street> {
  var rng = random.new(11)
  var lives = List.filled_by(blocks.size, rank => starting_life(rank * 100 / blocks.size))
  rng.shuffle(edit lives)

  List.filled_by(blocks.size, id => {
    age = id % inspection_cycle
    found = Pavement { life: min(lives[id] + age * 30, 1000) }
    pavement = Pavement { life: lives[id] }
    Street { layout: blocks[id].layout, pavement, inspection: Inspection { found, age } }
  })
}

fn starting_life(percentile: Int) -> Int {
  if percentile < 20 { 60 + percentile * 15 } else { 380 + (percentile - 20) * 7 }
}
