// The map of one town, with each street in the color of its grade.
import random
import ../rules/layout { StreetId }
import ../rules/pavement { Pavement }
import ../rules/plan { Policy }
import ../state
import ../words
import ./atlas { blocks }
import ./curve { Point, path_of }
import ./damage
import ./markers { Markers }
import ./scenery { Scenery }

pub view TownMap(policy: Policy) {
  live winter = state.session.latest_year()?.given().conditions.winter else :mild

  <svg
    class="map after-{@winter.name}"
    viewBox="0 0 {atlas.width} {atlas.height}"
    role="img"
    aria-label="Map of {words.town_name(policy)}"
  >
    <Scenery/>
    for road in atlas.roads key road.name {
      <path class="curb class-{road.class.name}" d={path_of(road.curves)}/>
    }
    for id, street in state.session.town(policy).streets key id {
      pavement = if state.lens == :actual { street.pavement } else { street.inspection.found }
      <Surface id={id} pavement={pavement}/>
    }
    if state.is_playing { <Cars/> }
    if state.is_playing and @winter is :hard | :brutal { <Snowfall/> }
    <Markers policy={policy}/>
  </svg>
}

// Someone with no pointer opens a street from the list below the maps.
view Surface(id: StreetId, pavement: Pavement) {
  live score = pavement.score()
  curve = blocks[id].curve

  <g
    class="street grade-{pavement.grade().name}"
    role="presentation"
    data-street={id}
    data-tip="{blocks[id].name}: {@score} ({pavement.grade().name})"
    on.click={state.show_street(id)}
  >
    <path class="target" d={path_of([curve])}/>
    <path class="surface class-{blocks[id].layout.class.name}" d={path_of([curve])}/>
    <path class="cracks" d={damage.crack_path(id, curve, @score)}/>
    <path class="potholes" d={damage.pothole_path(id, curve, @score)}/>
  </g>
}

// The cars are the dashes of a line along each of the larger roads, which the styles keep moving.
view Cars() {
  for road in atlas.roads if road.class != :local key road.name {
    <path class="cars class-{road.class.name}" d={path_of(road.curves)}/>
  }
}

const snowflakes = scatter(160)

fn scatter(count: Int) -> Text {
  var rng = random.new(5), path = ""
  for _ in 0..count {
    flake = Point { x: F64(rng.below(atlas.width + 80)), y: F64(rng.between(-200, atlas.height)) }
    path.add("M{flake.written()}h0")
  }

  path
}

view Snowfall() { <path class="snowfall" d={snowflakes}/> }
