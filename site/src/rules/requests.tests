import ./conditions { Seed }
import ./pavement { Pavement }
import ./plays { play, play_steadily }
import ./samples { side_street, waiting_street }
import ./street { Street }

// These cost $105,000 to rebuild, $42,000 to repave, $13,000 to overlay and $4,000 to seal.
const hamlet = Town { streets: [50, 300, 400, 600].map(life => side_street(life)) }

fn outlook(street: StreetId, budget: Int, granted: List<StreetId> = []) -> Text {
  match prospect_of(street, hamlet, Decision { budget, granted }) {
    :nothing_suits => "nothing suits"
    :planned(_) => "planned"
    :affordable(_, :work(displaced)) => "displaces {displaced.map(job => "{job.street}").join(" ")}"
    :affordable(_, :savings(next, without, saved)) => "saves {saved} of {without} for {next.street}"
    :too_dear(_, shortfall) => "short by {shortfall}"
  }
}

test "a request names the work that it would push out, before and after it's granted" {
  expect outlook(0, 110_000) == "displaces 2 1"
  expect outlook(0, 110_000, granted: [0]) == "displaces 2 1"
}

test "a request that's paid from savings names the first unpaid job, before and after it's granted" {
  // A $42,000 repaving of a main road heads the line, ahead of a $13,000 overlay.
  town = Town { streets: [waiting_street(:arterial, 300, 0), side_street(400)] }
  grants: List<List<StreetId>> = [[], [1]]
  decision = Decision {
    budget: 41_000,
    granted: each(grants),
    choices: Choices { counts_traffic: true },
  }

  :affordable(_, :savings(next, without, saved)) =
    prospect_of(1, town, decision) else panic("it has no rival")
  expect (next.street, without, saved) == (0, 41_000, 28_000)
}

test "a request that's in the plan needs no grant, until another pushes it out" {
  expect outlook(1, 150_000) == "planned"
  expect outlook(1, 150_000, granted: [0]) == "displaces 3 2"
}

test "a request that's too dear says by how much, after the other grants" {
  expect outlook(0, 104_999) == "short by 1"
  expect outlook(0, 110_000, granted: [1]) == "short by 37000"
}

test "a shortfall counts an earlier grant that would take the new money first" {
  // At $105,000 the repaving is paid ahead of it, so the rebuild needs $147,000.
  expect outlook(0, 105_000, granted: [1]) == "short by 42000"
  expect outlook(0, 40_000, granted: [1]) == "short by 107000"
}

test "what a request pushes out follows counting traffic, and a promise" {
  // The money pays for any one of these rebuilds.
  town = Town {
    streets: [
      waiting_street(:local, 50, 0), waiting_street(:arterial, 50, 0),
      waiting_street(:local, 50, 5),
    ],
  }

  expect prospect_of(0, town, Decision { budget: 105_000 }) is :planned(_)
  for (choices, loser) in [(Choices { counts_traffic: true }, 1), (Choices { promise: :five }, 2)] {
    decision = Decision { budget: 105_000, choices }
    :affordable(_, :work(displaced)) =
      prospect_of(0, town, decision) else panic("it can be granted")
    expect displaced.map(job => job.street) == [loser]
    expect prospect_of(loser, town, decision) is :planned(_)
  }
}

test "a seal that's paid from what's left is already planned, and a grant can push it out" {
  // A $42,000 repaving heads the line, and then come a $4,000 seal and a $13,000 overlay.
  town = Town { streets: [waiting_street(:arterial, 300, 0), side_street(600), side_street(400)] }
  choices = Choices { counts_traffic: true, seals_with_whats_left: true }
  decision = Decision { budget: 16_999, choices }
  expect prospect_of(1, town, decision) is :planned(_)
  :affordable(_, :work(displaced)) = prospect_of(2, town, decision) else panic("it can be granted")
  expect displaced.map(job => job.street) == [1]
}

test "a request can't get work that the last inspection doesn't call for" {
  town = Town { streets: [Street { ..side_street(900), pavement: Pavement { life: 10 } }] }
  expect prospect_of(0, town, Decision { budget: 500_000, granted: [0] }) == :nothing_suits
}

test "a resident comes back four times, unless the street is fixed" {
  decisions = [0, 0, 0, 0, 0, 105_000].map(budget => Decision { budget })
  run = play(1, Town { streets: [side_street(50)] }, decisions)
  asked = List.filled_by(7, years => requests_after(run, years).first()?.times_asked else 0)
  expect asked == [1, 2, 3, 4, 0, 1, 0]
}

test "a hearing has at most three requests, for different bad streets" (seed: Seed, years: u8) {
  town = Town { streets: List.filled_by(9, id => side_street(id * 100)) }
  run = play_steadily(seed, town, 50_000, years: years % 30)
  streets = requests_after(run, years % 30).map(it => it.street)
  expect streets.size <= 3 and Set.of(streets).size == streets.size
  expect streets.all(id => run.town(:upkeep, years % 30).streets[id].pavement.score() < 55)
}

type Few = Int where 0 <= it <= 3

// Her own request may be among those that have been granted already.
test "what a resident is told comes true" (thousands: u8, granted: List<Few>, street: Few) {
  decision = Decision { budget: Int(thousands) * 1000, granted: granted.map(id => Int(id)) }
  refusal = Decision { ..decision, granted: decision.granted.filter(id => id != street) }
  grant = Decision { ..decision, granted: decision.granted + [street] }
  (if_refused, if_granted) = (treated_after(refusal), treated_after(grant))
  match prospect_of(street, hamlet, decision) {
    :nothing_suits => panic("some work suits each of these streets")
    :planned(_) => expect if_refused.has(street) and if_granted.has(street)
    :affordable(_, :work(displaced)) => {
      expect if_granted.has(street) and not if_refused.has(street)
      expect displaced.map(job => job.street).sorted()
        == if_refused.filter(id => not if_granted.has(id))
    }
    :affordable(_, :savings(_, _, _)) =>
      panic("each of these jobs costs more than those ahead of it")
    :too_dear(_, shortfall) => {
      expect shortfall > 0 and not if_granted.has(street)
      enough = grant.budget + shortfall
      expect treated_after(Decision { ..grant, budget: enough }).has(street)
      expect not treated_after(Decision { ..grant, budget: enough - 1 }).has(street)
    }
  }
}

// The streets that end the year better than they began it.
fn treated_after(decision: Decision) -> List<StreetId> {
  run = play(1, hamlet, [decision])
  after = run.town(:upkeep, 1).streets
  [0, 1, 2, 3].filter(id => after[id].pavement.life > hamlet.streets[id].pavement.life)
}
