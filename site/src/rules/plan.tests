import ./choices { Promise }
import ./pavement { Life, Pavement }
import ./samples { side_street, waiting_street }

// These cost $105,000 to rebuild, $42,000 to repave, $13,000 to overlay and $4,000 to seal.
const streets: List<Street> = [50, 300, 900, 400, 600].map(life => side_street(life))

fn funded_streets(plan: Plan) -> List<StreetId> { plan.funded().map(job => job.street) }

test "upkeep buys the most life for each dollar first" {
  plan = Plan(streets, :upkeep, 120_000, [])
  expect plan.queue.map(job => job.street) == [4, 3, 1, 0]
  expect funded_streets(plan) == [4, 3, 1]
  expect (plan.spent, plan.left_over()) == (59_000, 61_000)
}

test "worst first saves up for its next street, though it could afford better ones" {
  plan = Plan(streets, :worst_first, 130_000, [])
  expect plan.queue.map(job => job.street) == [0, 1, 3, 4]
  expect funded_streets(plan) == [0] and plan.left_over() == 25_000
}

test "one dollar decides whether a job is funded" {
  expect funded_streets(Plan(streets, :upkeep, 17_000, [])) == [4, 3]
  expect funded_streets(Plan(streets, :upkeep, 16_999, [])) == [4]
}

test "no money, or no streets, is an empty plan" {
  expect Plan(streets, :upkeep, 0, [0]).spent == 0
  expect Plan([], :worst_first, 500, [0]).left_over() == 500
}

test "a granted request is paid first, and pushes other work out" {
  expect funded_streets(Plan(streets, :upkeep, 120_000, [0])) == [0, 4]
}

test "a grant is ignored if it's too dear, repeated, or for a street that needs nothing" {
  plan = Plan(streets, :upkeep, 100_000, [0, 1, 1, 2, 77, -1])
  expect plan.accepted == [1] and funded_streets(plan) == [1, 4, 3]
}

test "grants are accepted in the order that they were made, down to the last dollar" {
  expect funded_streets(Plan(streets, :upkeep, 147_000, [0, 1])) == [1, 0]
  expect Plan(streets, :upkeep, 146_999, [0, 1, 3]).accepted == [0, 3]
  expect Plan(streets, :upkeep, 146_999, [1, 0, 3]).accepted == [1, 3]
}

test "of two equal streets, the one that has waited longer goes first" {
  tied = [side_street(0), Street { ..side_street(0), idle_years: 9 }]
  expect funded_streets(Plan(tied, :worst_first, 105_000, [])) == [1]
}

test "of two streets that are alike on file, the one that's listed first goes first" {
  slipped = Street { ..side_street(600), pavement: Pavement { life: 10 } }
  tied = each([side_street(600), slipped], [slipped, side_street(600)])
  plan = Plan(tied, each(Policy.upkeep, :worst_first), 4000, [])
  expect funded_streets(plan) == [0] and plan.queue.map(job => job.days_bought) == [1728, 1728]
}

test "every grant that a plan accepts is funded" (
  lives: List<Life>,
  granted: List<u8>,
  money: u16,
) {
  town = lives.map(life => side_street(life))
  plan = Plan(town, :upkeep, Int(money) * 10, granted.map(id => Int(id % 8)))
  expect plan.accepted.all(id => plan.funded_job(id) is not none)
}

fn order_of(town: [Street], choices: Choices, granted: List<StreetId> = []) -> List<StreetId> {
  Plan(town, :upkeep, 500_000, granted, choices: choices).queue.map(job => job.street)
}

test "counting traffic multiplies a job's whole days per dollar by 1, 3 or 6" {
  town = [
    waiting_street(:local, 600, 0),
    waiting_street(:collector, 300, 0),
    waiting_street(:arterial, 0, 0),
    waiting_street(:arterial, 300, 0),
  ]
  choices = Choices { counts_traffic: true }
  expect jobs_for(town).map(job => job.days_per_dollar()) == [432, 121, 72, 108]
  expect jobs_for(town).map(job => choices.value_of(job)) == [432, 363, 432, 648]
  expect order_of(town, Choices {}) == [0, 1, 3, 2]
  expect order_of(town, choices) == [3, 0, 2, 1]

  // The seal and the rebuild tie, so the one that has gone longer without work goes first.
  expect order_of([town[0], Street { ..town[2], idle_years: 1 }], choices) == [1, 0]
}

// A seal, a repaving, and three rebuilds. The last of those is a main road's.
const waiting: List<Street> = [
  waiting_street(:local, 600, 0),
  waiting_street(:local, 300, 9),
  waiting_street(:local, 50, 10),
  waiting_street(:local, 50, 12),
  waiting_street(:arterial, 50, 10),
]

test "overdue streets go first, longest wait first, and equal waits keep their order" {
  expect order_of(waiting, Choices {}) == [0, 1, 2, 3, 4]
  expect order_of(waiting, Choices { promise: :fifteen }) == [0, 1, 2, 3, 4]
  expect order_of(waiting, Choices { promise: :ten }) == [3, 2, 4, 0, 1]
  expect order_of(waiting, Choices { promise: :five }) == [3, 2, 4, 1, 0]
  expect order_of(waiting, Choices { promise: :ten, counts_traffic: true }) == [3, 4, 2, 0, 1]
}

test "a grant goes ahead of the overdue streets" {
  expect order_of(waiting, Choices { promise: :ten }, granted: [1]) == [1, 3, 2, 4, 0]
}

test "the town saves for an overdue street, and the cheaper work behind it waits" {
  choices = Choices { promise: :ten }
  expect Plan(waiting, :upkeep, 104_999, [], choices: choices).spent == 0
  expect funded_streets(Plan(waiting, :upkeep, 209_999, [], choices: choices)) == [3]
}

test "no choice moves a street in a worst-first list" (choices: Choices) {
  expect Plan(waiting, :worst_first, 0, [], choices: choices).queue.map(job => job.street)
    == [2, 3, 4, 1, 0]
}

// With traffic counted, the line is a $42,000 repaving, seals at $8,000, $4,000 and $2,000, and a
// $1,300 overlay. The repaving has waited five years.
const blocked: List<Street> = [
  waiting_street(:arterial, 300, 5),
  side_street(600, lane_feet: 2000),
  side_street(600),
  side_street(600, lane_feet: 500),
  side_street(400, lane_feet: 100),
]

fn sealing(money: Dollars, promise: Promise? = none, granted: List<StreetId> = []) -> Plan {
  choices = Choices { counts_traffic: true, promise, seals_with_whats_left: true }
  Plan(blocked, :upkeep, money, granted, choices: choices)
}

test "what's left pays for each seal that it covers, in order and to the last dollar" {
  expect sealing(0).queue.map(job => job.street) == [0, 1, 2, 3, 4]
  expect funded_streets(sealing(14_000)) == [1, 2, 3] and sealing(14_000).left_over() == 0
  expect funded_streets(sealing(13_999)) == [1, 2]
  expect funded_streets(sealing(11_999)) == [1, 3]
  expect funded_streets(sealing(7999)) == [2, 3]
  expect funded_streets(sealing(1999)) == []
}

test "what's left pays for no other work, however cheap, and the rest is saved" {
  plan = sealing(41_999)
  expect funded_streets(plan) == [1, 2, 3] and plan.left_over() == 27_999
}

fn statuses(plan: Plan) -> List<Status> {
  List.filled_by(plan.queue.size, place => plan.status_at(place))
}

test "only the seals behind a job that's too dear are paid from what's left" {
  plan = sealing(52_000)
  expect funded_streets(plan) == [0, 1, 3]
  expect statuses(plan) == [
    :paid_in_turn,
    :paid_in_turn,
    :waits(2, :too_little_left),
    :sealed_with_whats_left,
    :waits(2, :not_a_seal),
  ]
  expect statuses(sealing(57_300)) == List<Status>.filled(5, :paid_in_turn)
  expect sealing(57_300).funded().size == 5
}

test "only an accepted grant stands as granted, and a job that waits has the reason" {
  plan = Plan(streets, :upkeep, 46_000, [0, 1])
  expect [0, 1, 2].map(id => plan.place_of(id)) == [some(3), some(0), none]
  expect statuses(plan)
    == [:granted, :paid_in_turn, :waits(2, :always_saved), :waits(2, :always_saved)]
  expect statuses(sealing(41_999, promise: :five))
    == List<Status>.filled(5, :waits(0, :saved_for_overdue))
}

test "a grant is paid before what's left is counted, and only once" {
  expect funded_streets(sealing(14_000, granted: [4])) == [4, 1, 2]
  expect funded_streets(sealing(12_000, granted: [3])) == [3, 1]
}

test "what's left is saved while an overdue street goes unpaid, and seals once it's paid" {
  expect sealing(41_999, promise: :five).spent == 0
  expect funded_streets(sealing(41_999, promise: :five, granted: [3])) == [3]
  expect funded_streets(sealing(46_000, promise: :five)) == [0, 2]
  expect funded_streets(sealing(41_999, promise: :ten)) == [1, 2, 3]
}
