import test_tabs { css, open_tab }
import ../reference { usual_run }

with test_tabs

// A chart has 9 units across for each year, from 40, and 106 units up from 114.
test "each town's line runs from its first score to the one on its card" {
  tab = open_tab("/")
  tab.type("Year", "20")
  tab.type("Year", "10")
  for (policy, end) in [("upkeep", "130.0,38.7"), ("worst_first", "130.0,71.6")] {
    points = tab.attribute(css(".scores .town-{policy} polyline"), "points") else ""
    expect points.split(' ').list().size == 11
    expect points.starts_with("40.0,43.0 ") and points.ends_with(end)
  }
}

test "rough driving is charted from 25% in each town to 33% and 86%" {
  tab = open_tab("/")
  tab.type("Year", "30")
  expect tab.texts(css(".rough .value")) == ["0%", "50%", "100%"]
  for (policy, end) in [("upkeep", "310.0,79.0"), ("worst_first", "310.0,22.8")] {
    points = tab.attribute(css(".rough .town-{policy} polyline"), "points") else ""
    expect points.split(' ').list().size == 31
    expect points.starts_with("40.0,87.5 ") and points.ends_with(end)
  }
}

test "a year's bar stacks its treatments, on an axis that both towns share" {
  tab = open_tab("/")
  tab.click("Next year")
  expect tab.texts(css(".spending .value")) == ["$0", "$200k", "$400k", "$0", "$200k", "$400k"]
  plan = usual_run(1).years[0].upkeep.plan
  sealing = plan.funded().filter(job => job.treatment == :seal).sum(job => job.lane_feet * 4)
  expect tab.attribute(css(".town-upkeep rect.work-seal"), "height")
    == (106.0 * F64(sealing) / 400_000.0).to_fixed(1)
  expect tab.attribute(css(".town-upkeep rect.work-overlay"), "y")
    == (114.0 - 106.0 * F64(plan.spent) / 400_000.0).to_fixed(1)
  expect tab.count(css(".spending.town-worst_first rect")) == 1
}

test "the keys total each treatment over the years shown" {
  tab = open_tab("/")
  expect tab.texts(css(".spending.town-upkeep b")) == ["$0", "$0", "$0", "$0"]
  tab.type("Year", "8")
  for policy in Policy.all {
    jobs = usual_run(8).years.flat_map(year => year.of(policy).plan.funded())
    totals =
      Treatment.all.map(kind => jobs.filter(job => job.treatment == kind).sum(job => job.cost()))
    expect tab.texts(css(".spending.town-{policy.name} b")) == totals.map(words.rough_dollars)
  }
}
