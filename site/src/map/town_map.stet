// The map of one town, with each street in the color of its grade.
import ../rules/layout { StreetId }
import ../rules/pavement { Pavement }
import ../rules/plan { Policy }
import ../state
import ../words
import ./atlas { blocks }
import ./curve { path_of }
import ./damage
import ./scenery { Scenery }

pub view TownMap(policy: Policy) {
  live winter = state.session.latest_year()?.given().conditions.winter else :mild

  <svg
    class="map after-{@winter.name}"
    viewBox="0 0 {atlas.width} {atlas.height}"
    role="img"
    aria-label="Map of {words.town_name(policy)}"
  >
    <Scenery/>
    for road in atlas.roads key road.name {
      <path class="curb class-{road.class.name}" d={path_of(road.curves)}/>
    }
    for id, street in state.session.town(policy).streets key id {
      <Surface id={id} pavement={street.pavement}/>
    }
  </svg>
}

view Surface(id: StreetId, pavement: Pavement) {
  live score = pavement.score()
  curve = blocks[id].curve

  <g class="street grade-{pavement.grade().name}" data-street={id}>
    <path class="surface class-{blocks[id].layout.class.name}" d={path_of([curve])}/>
    <path class="cracks" d={damage.crack_path(id, curve, @score)}/>
    <path class="potholes" d={damage.pothole_path(id, curve, @score)}/>
  </g>
}
