// The answer to the residents' question, worked out by the same rules that run the towns.
import ../rules/conditions { usual_wear }
import ../rules/job { Job, job_for }
import ../rules/layout { Layout }
import ../rules/pavement { Grade, Life, Pavement, full_life, grade_of }
import ../rules/run { last_year }
import ../rules/street { Inspection, Street }
import ../state
import ../words
import ./chart { Chart, points_of, x_of, y_of }

const typical = Layout { road: "", class: :local, lane_feet: 3000 }

// The same street, caught when it's good, fair, poor and failed.
const jobs: List<Job> = [620, 440, 290, 50].map(life => job_at(life))

fn job_at(life: Life) -> Job {
  pavement = Pavement { life }
  street = Street { layout: typical, pavement, inspection: Inspection { found: pavement } }
  job_for(0, street) else panic("each of these grades has a treatment")
}

const scores_left_alone: List<Int> = List.filled_by(last_year + 1, year => {
  Pavement { life: max(full_life - year * usual_wear(typical), 0) }.score()
})

pub view Explainer() {
  live choices = state.session.choices(:upkeep)
  (seal, rebuild) = (jobs[0], jobs[3])

  <div class="explainer">
    <p class="answer">
      "Why seal a decent street? Because the money that rebuilds one failed street would seal "
      <strong>"{rebuild.cost() / seal.cost()} decent ones"</strong>
      ", and buy "
      <strong>"{seal.days_per_dollar() / rebuild.days_per_dollar()} times the road life"</strong>
      ". The decent streets won't stay decent, either."
    </p>
    if @choices.counts_traffic {
      <p class="caveat">
        "That's between streets of one kind. {words.traffic_rule} So a busy road's repair can come "
        "ahead of a side street's seal."
      </p>
    }
    if @choices.promise is some(promise) {
      <p class="caveat">
        "{words.promise_rule(promise)} Even a seal waits until they're all paid for."
      </p>
    }
    if @choices.seals_with_whats_left {
      <p class="caveat">
        "A seal can be paid for while a job ahead of it waits. {words.sealing_rule(@choices)}"
      </p>
    }
    <section>
      <h3>"A new street that's left alone"</h3>
      <Decline/>
      <p class="muted">
        "Its score slips slowly for 13 years. Then water gets in, and it fails in 9 more."
      </p>
    </section>
    <section>
      <h3>"What one block costs, by when you catch it"</h3>
      <ol class="prices">
        for job in jobs key job.treatment { <Price job={job} best={seal}/> }
      </ol>
      <p class="muted">
        "The bars are the days of life that a dollar buys for a foot of one lane."
      </p>
    </section>
    <Assumptions/>
  </div>
}

view Decline() {
  <Chart label="A side street's score over thirty years with no work" most={100}>
    for grade in Grade.all {
      (top, bottom) = (y_of(min(grade.highest + 1, 100), 100), y_of(grade.lowest, 100))
      <g class="grade-{grade.name}">
        <rect x={x_of(0.0)} y={top} width={x_of(F64(last_year)) - x_of(0.0)} height={bottom - top}/>
        <text x={x_of(29.5)} y={(top + bottom) / 2.0}>{grade.label}</text>
      </g>
    }
    <polyline points={points_of(scores_left_alone, 100)}/>
  </Chart>
}

view Price(job: Job, best: Job) {
  <li class="work-{job.treatment.name}">
    <p>
      <strong>"{job.treatment.label} it when {grade_of(job.score).name}"</strong>
      <span>"{words.dollars(job.cost())} adds {job.years_bought().to_fixed(0)} years"</span>
    </p>
    <div class="value" style.width="{100 * job.days_per_dollar() / best.days_per_dollar()}%">
      "{job.days_per_dollar()} days"
    </div>
  </li>
}

view Assumptions() {
  <section>
    <h3>"How these towns work"</h3>
    <ul class="assumptions">
      <li>
        "Work is proposed from a street's last inspection, which can be three years old. "
        "If the street has slipped too far since, the work does half as much."
      </li>
      <li>
        "Each seal or overlay does less than the one before, and a street takes only three "
        "before it needs repaving."
      </li>
      <li>"Money that isn't spent is saved, and nothing is borrowed."</li>
      <li>
        "Rough driving is the share of driving that's on poor or failed streets. A side street's "
        "lane carries 200 vehicles a day, a through street's 600 and a main road's 1,200."
      </li>
      <li>"A mile-year is one more year of life for a mile of one lane."</li>
      <li>
        "The towns and their prices are made up. They show how the trade works, and "
        "aren't a forecast for yours."
      </li>
    </ul>
  </section>
}
