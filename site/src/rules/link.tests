import ./plays { Hearing, play_hearings }
import ./samples { side_street }

const hamlet = Town { streets: [50, 600, 300].map(life => side_street(life)) }

test "a link has the seed, and each year's budget and grants" {
  run = read_run("12-150000.2.0-0", hamlet) else panic("it's a good link")
  expect run.seed == 12
  expect run.years.map(year => year.decision)
    == [Decision { budget: 150_000, granted: [2, 0] }, Decision { budget: 0 }]
}

test "a link has each year's choices, and a year that names none has them all off" {
  text = "12-150000tw10.2-0t-0w5-0"
  run = read_run(text, hamlet) else panic("it's a good link")
  expect run.years.map(year => year.decision) == [
    Decision {
      budget: 150_000,
      granted: [2],
      choices: Choices { counts_traffic: true, promise: :ten },
    },
    Decision { budget: 0, choices: Choices { counts_traffic: true } },
    Decision { budget: 0, choices: Choices { promise: :five } },
    Decision { budget: 0 },
  ]
  expect write(run) == text
}

test "a link says which years sealed with what's left" {
  text = "12-150000tsw10.2-0s-0t"
  run = read_run(text, hamlet) else panic("it's a good link")
  expect run.years.map(year => year.decision.choices) == [
    Choices { counts_traffic: true, promise: :ten, seals_with_whats_left: true },
    Choices { seals_with_whats_left: true },
    Choices { counts_traffic: true },
  ]
  expect write(run) == text
  expect read_run(each("7-s", "7s", "7-5ss", "7-5st", "7-5w5s", "7-5.0s"), hamlet) is none
}

test "a link can't make a choice that a hearing doesn't offer" {
  expect read_run(
    each("7-5w", "7-5w0", "7-5w7", "7-5w5t", "7-5tt", "7-5w5w5", "7-t", "7t", "7-5.0t"),
    hamlet,
  ) is none
}

test "any run reads back from its link" (seed: Seed, hearings: List<Hearing>) {
  run = play_hearings(seed, hamlet, hearings.map(it => Hearing { ..it, budget: it.budget / 20 }))
  expect read_run(write(run), hamlet) == run
}

test "a damaged link is refused" {
  expect read_run(
    each("", "x", "-7", "7-", "7--5", "1000000", "7-1200001", "7-5.", "7-5.x"),
    hamlet,
  ) is none
}

test "a link can't grant what nobody asked for, or grant it twice" {
  expect read_run(each("7-9000.1", "7-9000.99", "7-9000.0.0"), hamlet) is none
}

test "a link has at most thirty years" {
  expect read_run("7" + "-0".repeat(30), hamlet)?.years.size == 30
  expect read_run("7" + "-0".repeat(31), hamlet) is none
}

test "no text makes the reader panic" (text: Text) { _ = read_run(text, hamlet) }
