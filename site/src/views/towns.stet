// The two towns side by side, each with its map and its headline figures.
import extra/zoomable { Zoom, Zoomable }
import ../map/town_map { TownMap }
import ../rules/figures
import ../rules/pavement { Grade }
import ../rules/plan { Policy }
import ../state
import ../words
import ./map_key { MapKey }

// The maps pan and zoom together, so that they always show the same streets.
var zoom = Zoom.new()

pub view Towns() {
  <div class="towns">
    for policy in Policy.all { <TownCard policy={policy}/> }
  </div>
  <MapKey/>
}

view TownCard(policy: Policy) {
  live standing = figures.standing(state.session.run, policy, state.session.shown)

  <section class="panel town town-{policy.name}" aria-label={words.town_name(policy)}>
    <header>
      <h2>{words.town_name(policy)}</h2>
      <p>{words.motto(policy, state.session.choices(policy))}</p>
    </header>
    <div class="frame">
      <Zoomable label="Streets of {words.town_name(policy)}" zoom={edit @zoom} most={4.0}>
        <TownMap policy={policy}/>
      </Zoomable>
      if state.lens == :inspected { <p class="lens">"Last inspections"</p> }
    </div>
    <GradeBar policy={policy}/>
    <dl>
      <div><dt>"Average score"</dt><dd>{@standing.score}</dd></div>
      <div><dt>"Poor or failed"</dt><dd>{@standing.bad_streets}</dd></div>
      <div><dt>"Rough driving"</dt><dd>"{@standing.rough_driving}%"</dd></div>
      <div><dt>"Potholes opened"</dt><dd>{@standing.potholes.with_commas()}</dd></div>
      <div><dt>"Repair backlog"</dt><dd>{words.rough_dollars(@standing.backlog)}</dd></div>
    </dl>
  </section>
}

// How many of the town's streets have each grade.
view GradeBar(policy: Policy) {
  live counts = Grade.all.map(grade => figures.count_graded(state.session.town(policy), grade))
  live summary = Grade.all.map(grade => "{@counts[Int(grade)]} {grade.name}").join(", ")

  <div class="grade-bar" role="img" aria-label="Streets: {@summary}">
    for grade in Grade.all {
      count = @counts[Int(grade)]
      <span class="grade-{grade.name}" style.flex-grow={count}>
        if count > 1 { {count} }
      </span>
    }
  </div>
}
