// Whole runs of the real town. These check what the page says in general, and audit its rules with
// plain arithmetic that shares nothing with the planner.
import ./map/atlas { starting_town }
import ./rules/choices { Choices }
import ./rules/conditions { Seed }
import ./rules/figures { standing }
import ./rules/plan { Policy }
import ./rules/plays { Hearing, play_hearings, play_steadily }
import ./rules/requests { prospect_of, requests_after }
import ./rules/run { Budget, Decision, Run, most_budget }

test "on the usual budget, upkeep ends well ahead whatever the winters" (seed: Seed) {
  run = play_steadily(seed, starting_town, atlas.usual_budget)
  (ours, theirs) = (standing(run, :upkeep, 30), standing(run, :worst_first, 30))
  expect ours.score >= theirs.score + 15
  expect ours.potholes < theirs.potholes and ours.backlog < theirs.backlog
}

fn lead_on_largest_budget(seed: Seed) -> Int {
  run = play_steadily(seed, starting_town, most_budget)
  standing(run, :upkeep, 30).score - standing(run, :worst_first, 30).score
}

// This seed has the widest gap of them all.
expect lead_on_largest_budget(620_765).abs() == 11

test "on the largest budget, the policy makes little difference" (seed: Seed) {
  expect lead_on_largest_budget(seed).abs() <= 11
}

test "an auditor finds nothing wrong" (seed: Seed, hearings: List<Hearing>) {
  run = play_hearings(seed, starting_town, hearings)
  for policy in Policy.all {
    var bank = 0
    for passed, year in run.years {
      bank += hearings[passed].budget
      for job in year.of(policy).plan.funded() {
        score = run.town(policy, passed).streets[job.street].inspection.found.score()
        (name, price) = price_list(score)
        expect job.treatment.name == name
        bank -= price * atlas.blocks[job.street].layout.lane_feet
      }

      expect bank >= 0 and bank == run.town(policy, passed + 1).savings
    }
  }
}

table price_list(score: Int) -> (Str, Int) {
  0..=29  => ("rebuild", 105)
  30..=54 => ("repave", 42)
  55..=69 => ("overlay", 13)
  70..=84 => ("seal", 4)
  else    => ("nothing", 0)
}

// These hearings come round again until the run is over, so that the waits grow long. Their budgets
// are halved, or few streets would wait at all.
fn play_lean_years(seed: Seed, hearings: [Hearing]) -> Run {
  thirty = List.filled_by(30, passed => hearings[passed % hearings.size])
  play_hearings(seed, starting_town, thirty.map(it => Hearing { ..it, budget: it.budget / 2 }))
}

type Hearings = List<Hearing> where it.size >= 1

test "an auditor who counts the waits finds Sealbury's work in order" (
  seed: Seed,
  hearings: Hearings,
) {
  var waits = List.filled(atlas.blocks.size, 0)
  for year in play_lean_years(seed, hearings).years {
    (plan, choices) = (year.upkeep.plan, year.decision.choices)
    promised = choices.promise?.years else 99
    turns = plan.queue.filter(job => not plan.accepted.has(job.street)).map(job => {
      vehicles = match atlas.blocks[job.street].layout.class.label {
        "Main road" if choices.counts_traffic => 1200
        "Through street" if choices.counts_traffic => 600
        else => 200
      }

      overdue_wait = if waits[job.street] >= promised { waits[job.street] } else { 0 }
      (-overdue_wait, -job.days_per_dollar() * vehicles, -job.idle_years, job.street)
    })

    expect turns == turns.sorted()

    paid = plan.funded().map(job => job.street)
    if paid.any(id => waits[id] < promised and not year.decision.granted.has(id)) {
      for id, wait in waits { expect wait < promised or paid.has(id) }
    }

    for id in paid { waits[id] = 0 }
    for id, street in year.upkeep.after.streets {
      if street.inspection.found.score() < 55 { waits[id] += 1 }
    }

    expect year.upkeep.after.streets.map(street => street.wait) == waits
  }
}

test "an auditor who goes down Sealbury's list pays for the same jobs" (
  seed: Seed,
  hearings: Hearings,
) {
  for year in play_lean_years(seed, hearings).years {
    (plan, choices) = (year.upkeep.plan, year.decision.choices)
    var left = year.decision.budget + year.upkeep.before.savings
    var paid = List<Int>(), has_skipped = false
    for job in plan.queue {
      (name, price) = price_list(job.score)
      if price * job.lane_feet <= left and (name == "seal" or not has_skipped) {
        paid.push(job.street)
        left -= price * job.lane_feet
      } else if choices.seals_with_whats_left and job.wait < (choices.promise?.years else 99) {
        has_skipped = true
      } else {
        break
      }
    }

    expect plan.funded().map(job => job.street) == paid and year.upkeep.after.savings == left
  }
}

test "a request that's said to be paid from savings is, when the year is run both ways" (
  seed: Seed,
  hearings: Hearings,
) {
  run = play_lean_years(seed, hearings)
  for passed, year in run.years {
    decision = year.decision
    for request in requests_after(run, passed) {
      prospect = prospect_of(request.street, year.upkeep.before, decision)
      :affordable(job, :savings(next, saved_without, saved_with)) = prospect else continue
      others = decision.granted.filter(id => id != request.street)
      with_it = decision.granted + [request.street]
      for (granted, saved) in [(others, saved_without), (with_it, saved_with)] {
        var outcome = copy run
        outcome.rewind_to(passed)
        outcome.advance(Decision { ..decision, granted })
        plan = outcome.years[passed].upkeep.plan
        expect outcome.town(:upkeep, passed + 1).savings == saved
        expect plan.queue.first_where(it => not plan.funded().has(it)) == next
      }

      expect saved_without - saved_with == job.cost()
    }
  }
}

test "no choice changes anything in Worstead" (seed: Seed, hearings: Hearings) {
  plain = hearings.map(it => Hearing { ..it, grants_all: false, choices: Choices {} })
  expect play_lean_years(seed, hearings).years.map(year => year.worst_first)
    == play_lean_years(seed, plain).years.map(year => year.worst_first)
}

// Each year has another budget, and two years in three grant every request.
fn spending_in_a_busy_run(seed: Seed, choices: Choices = Choices {}) -> List<Int> {
  hearings = List.filled_by(30, passed => {
    Hearing { budget: (seed + passed * 7) % 29 * 25_000, grants_all: passed % 3 != 0, choices }
  })

  run = play_hearings(seed, starting_town, hearings)

  // Weighing a job by its year and its street tells apart two runs with the same total.
  Policy.all.map(policy => run.years.sum(year => {
    year.of(policy).plan.funded().sum(job => job.cost() * year.given().year * (job.street + 1))
  }))
}

// These were recorded before a hearing could count traffic or promise a longest wait.
test spending_in_a_busy_run {
  0       => [4_070_609_931, 2_473_110_360]
  7       => [4_266_049_044, 2_331_349_020]
  41      => [5_315_327_961, 2_595_083_610]
  620_765 => [4_300_859_298, 2_847_640_110]
  999_999 => [4_675_354_790, 2_677_369_380]
}

// And these before Sealbury could seal with what's left.
expect spending_in_a_busy_run(7, choices: Choices { counts_traffic: true })
  == [4_648_259_739, 2_331_349_020]

expect spending_in_a_busy_run(41, choices: Choices { promise: :ten })
  == [4_995_186_895, 2_595_083_610]

expect spending_in_a_busy_run(999_999, choices: Choices { counts_traffic: true, promise: :twenty })
  == [4_917_273_594, 2_677_369_380]
