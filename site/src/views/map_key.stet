// The choice of what the maps show, and the key to their colors and signs.
import ../map/markers { Cone, Trench, Truck }
import ../rules/pavement { Grade }
import ../state

pub view MapKey() {
  <div class="map-key">
    <div class="segmented" role="group" aria-label="Show the streets">
      <button aria-pressed={state.lens == :actual} on.click={state.look_through(:actual)}>
        "As they are"
      </button>
      <button aria-pressed={state.lens == :inspected} on.click={state.look_through(:inspected)}>
        "As last inspected"
      </button>
    </div>
    <ul aria-label="Key to the maps">
      for grade in Grade.all { <li class="grade grade-{grade.name}">{grade.label}</li> }
      if state.lens == :actual {
        <Sign label="Work done"><Cone/></Sign>
        <Sign label="Utility dig"><Trench/></Sign>
        <Sign label="Trucks"><Truck/></Sign>
      } else {
        <Sign label="Work planned for the coming year"><Cone/></Sign>
      }
    </ul>
  </div>
}

view Sign(label: Str, children: view()) {
  <li><svg viewBox="-10 -10 20 20" aria-hidden="true">children()</svg>{label}</li>
}
