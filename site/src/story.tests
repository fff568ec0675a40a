// Whole runs of the real town. These check what the page says in general, and audit its rules with
// plain arithmetic that shares nothing with the planner.
import ./map/atlas
import ./rules/conditions { Seed }
import ./rules/figures { standing }
import ./rules/plan { Policy }
import ./rules/requests { requests_after }
import ./rules/run { Budget, Decision, Run, most_budget }

test "on the usual budget, upkeep ends well ahead whatever the winters" (seed: Seed) {
  var run = Run(seed, atlas.starting_town)
  while not run.is_over() { run.advance(Decision { budget: atlas.usual_budget }) }

  (ours, theirs) = (standing(run, :upkeep, 30), standing(run, :worst_first, 30))
  expect ours.score >= theirs.score + 15
  expect ours.potholes < theirs.potholes and ours.backlog < theirs.backlog
}

fn lead_on_largest_budget(seed: Seed) -> Int {
  var run = Run(seed, atlas.starting_town)
  while not run.is_over() { run.advance(Decision { budget: most_budget }) }

  standing(run, :upkeep, 30).score - standing(run, :worst_first, 30).score
}

// This seed has the widest gap of them all.
expect lead_on_largest_budget(620_765).abs() == 11

test "on the largest budget, the policy makes little difference" (seed: Seed) {
  expect lead_on_largest_budget(seed).abs() <= 11
}

test "an auditor finds nothing wrong" (seed: Seed, hearings: List<(Budget, Bool)>) {
  var run = Run(seed, atlas.starting_town)
  for (budget, says_yes) in hearings {
    asking = requests_after(run, run.years.size).map(request => request.street)
    run.advance(Decision { budget, granted: if says_yes { asking } else { [] } })
  }

  for policy in Policy.all {
    var bank = 0
    for passed, year in run.years {
      bank += hearings[passed].0
      for job in year.of(policy).plan.funded() {
        score = run.town(policy, passed).streets[job.street].inspection.found.score()
        (name, price) = price_list(score)
        expect job.treatment.name == name
        bank -= price * atlas.blocks[job.street].layout.lane_feet
      }

      expect bank >= 0 and bank == run.town(policy, passed + 1).savings
    }
  }
}

table price_list(score: Int) -> (Str, Int) {
  0..=29  => ("rebuild", 105)
  30..=54 => ("repave", 42)
  55..=69 => ("overlay", 13)
  70..=84 => ("seal", 4)
  else    => ("nothing", 0)
}

// Each year has another budget, and two years in three grant every request.
fn spending_in_a_busy_run(seed: Seed) -> List<Int> {
  var run = Run(seed, atlas.starting_town)
  for passed in 0..30 {
    asking = requests_after(run, passed).map(request => request.street)
    budget = (seed + passed * 7) % 29 * 25_000
    run.advance(Decision { budget, granted: if passed % 3 == 0 { [] } else { asking } })
  }

  // Weighing a job by its year and its street tells apart two runs with the same total.
  Policy.all.map(policy => run.years.sum(year => {
    year.of(policy).plan.funded().sum(job => job.cost() * year.given().year * (job.street + 1))
  }))
}

// These were recorded before a hearing could count traffic or promise a longest wait.
test spending_in_a_busy_run {
  0       => [4_070_609_931, 2_473_110_360]
  7       => [4_266_049_044, 2_331_349_020]
  41      => [5_315_327_961, 2_595_083_610]
  620_765 => [4_300_859_298, 2_847_640_110]
  999_999 => [4_675_354_790, 2_677_369_380]
}
