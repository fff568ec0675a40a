// The river, the parks, the houses and the road names, which are the same in both towns.
import random
import ./atlas { blocks, roads, smooth }
import ./curve { Curve, Point, path_of }

const river = smooth([(380, -20), (408, 70), (402, 170), (412, 270), (386, 370), (384, 500)])

data Park { center: Point, radius: F64 }

const parks: List<Park> = [
  Park { center: Point { x: 189.0, y: 194.0 }, radius: 33.0 },
  Park { center: Point { x: 100.0, y: 380.0 }, radius: 30.0 },
  Park { center: Point { x: 603.0, y: 380.0 }, radius: 32.0 },
]

data Label { name: Text, at: Point, degrees: F64 }
data House { at: Point, degrees: F64, size: F64 }

const labels: List<Label> = roads.map(road => label_for(road.name, road.curves))
const road_points: List<Point> = blocks.flat_map(block => block.curve.samples())
const river_points: List<Point> = river.flat_map(curve => curve.samples())
const houses: List<House> = place_houses()
const trees: List<Point> = place_trees()

fn label_for(name: Str, curves: [Curve]) -> Label {
  curve = curves[(curves.size - 1) / 2]
  Label { name, at: curve.beside(0.54, -16.0), degrees: curve.heading(0.5).degrees() }
}

fn is_near(point: Point, others: [Point], distance: F64) -> Bool {
  others.any(other => (other - point).length() < distance)
}

fn is_open_ground(point: Point) -> Bool {
  not is_near(point, road_points, 16.0)
    and not is_near(point, river_points, 30.0)
    and not labels.any(label => (label.at - point).length() < 30.0)
}

fn is_in_park(point: Point) -> Bool {
  parks.any(park => (park.center - point).length() < park.radius)
}

fn place_houses() -> List<House> {
  var rng = random.new(3), placed = List<House>()
  for block in blocks {
    for (along, side) in [0.2, 0.35, 0.5, 0.65, 0.8].flat_map(it => [(it, -19.0), (it, 19.0)]) {
      at = block.curve.beside(along, side)
      is_crowded = placed.any(house => (house.at - at).length() < 15.0)
      if is_crowded or is_in_park(at) or not is_open_ground(at) or rng.chance(0.15) { continue }
      degrees = block.curve.heading(along).degrees()
      placed.push(House { at, degrees, size: 8.0 + rng.float() * 3.0 })
    }
  }

  placed
}

fn place_trees() -> List<Point> {
  var rng = random.new(4), placed = List<Point>()
  for _ in 0..900 {
    at = Point { x: rng.float() * F64(atlas.width), y: rng.float() * F64(atlas.height) }
    is_crowded = is_near(at, placed, 11.0) or houses.any(house => (house.at - at).length() < 14.0)
    if is_open_ground(at) and not is_crowded and (is_in_park(at) or rng.chance(0.4)) {
      placed.push(at)
    }
  }

  placed
}

pub view Scenery() {
  <g aria-hidden="true">
    <rect class="ground" width={atlas.width} height={atlas.height}/>
    for i, park in parks key i {
      <circle class="park" cx={park.center.x} cy={park.center.y} r={park.radius}/>
    }
    <path class="bank" d={path_of(river)}/>
    <path class="river" d={path_of(river)}/>
    <path class="trees" d={trees.map(tree => "M{tree.written()}h0").join("")}/>
    for i, house in houses key i {
      <rect
        class="house"
        x={-house.size / 2.0}
        y="-4"
        width={house.size}
        height="8"
        transform="translate({house.at.written()}) rotate({house.degrees})"
      />
    }
    for label in labels key label.name {
      <text transform="translate({label.at.written()}) rotate({label.degrees})">{label.name}</text>
    }
  </g>
}
