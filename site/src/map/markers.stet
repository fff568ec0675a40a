// The signs that stand on a map: cones for road work, and marks for digging and trucks.
import ../rules/conditions { Conditions }
import ../rules/job { Job }
import ../rules/plan { Policy }
import ../rules/treatment { Treatment }
import ../state
import ./atlas { blocks }

// The real streets have the year that has just ended, and the files have the year to come.
pub view Markers(policy: Policy) {
  <g class="markers" key={(state.session.shown, state.lens)}>
    if state.lens == :actual and state.session.latest_year() is some(year) {
      <Troubles conditions={year.given().conditions}/>
      <Cones jobs={year.of(policy).plan.funded()}/>
    } else if state.lens == :inspected and not state.session.is_at_end() {
      <Cones jobs={state.session.proposal(policy).funded()}/>
    }
    if policy == :upkeep {
      for i, request in state.requests key request.street {
        at = blocks[request.street].curve.at(0.7)
        <g data-request={request.street} transform="translate({at.written()})">
          <Bubble number={i + 1}/>
        </g>
      }
    }
  </g>
}

// The number matches the request's place at the hearing.
view Bubble(number: Int) {
  <path
    class="bubble"
    d="M0-2-5-9h-1a5 5 0 0 1-5-5v-9a5 5 0 0 1 5-5H6a5 5 0 0 1 5 5v9a5 5 0 0 1-5 5H5z"
  />
  <text y="-13.5">{number}</text>
}

view Cones(jobs: [Job]) {
  for job in jobs key job.street {
    at = blocks[job.street].curve.at(0.5)
    <g data-work={job.street} transform="translate({at.written()}) scale({size_of(job.treatment)})">
      <Cone/>
    </g>
  }
}

table size_of(treatment: Treatment) -> F64 {
  :seal    => 0.95
  :overlay => 1.25
  :repave  => 1.55
  :rebuild => 2.0
}

view Troubles(conditions: Conditions) {
  for id in conditions.dug_up {
    <g data-dug={id} transform="translate({blocks[id].curve.at(0.26).written()})"><Trench/></g>
  }
  for id, block in blocks if conditions.truck_road == block.layout.road key id {
    <g data-truck={id} transform="translate({block.curve.at(0.76).written()})"><Truck/></g>
  }
}

// Each sign is drawn around the origin, in a box of about 20 by 20.
pub view Cone() {
  <g class="sign">
    <path class="cone" d="M-7 6v-2.5h2.2L-1.3-9h2.6L4.8 3.5H7V6z"/>
    <path class="stripe" d="M-2.6-4h5.2l1 3.6h-7.2z"/>
  </g>
}

pub view Trench() {
  <g class="sign">
    <path class="trench" d="M0-9.5 9.5 0 0 9.5-9.5 0z"/>
    <path class="spade" d="M-1.8-4.5h3.6M0-4.5V0M-2 0h4v2L0 4.5-2 2z"/>
  </g>
}

pub view Truck() {
  <g class="sign">
    <path class="truck" d="M-9-6H3v3h3.5L9 0v4H-9z"/>
    <circle class="truck" cx="-5" cy="4.5" r="2.3"/>
    <circle class="truck" cx="5" cy="4.5" r="2.3"/>
  </g>
}
