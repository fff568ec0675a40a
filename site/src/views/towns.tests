import test_tabs { BrowserTab, becomes_true, css, open_tab, wait }
import ../map/atlas { blocks }
import ../readings { year_shown }
import ../reference { usual_run }

with test_tabs

test "each town shows its own figures for the year on the timeline" {
  tab = open_tab("/")
  tab.type("Year", "20")
  tab.type("Year", "10")
  expect tab.texts(css(".town-upkeep dd")) == ["71", "5", "17%", "1,970", "$1.7M"]
  expect tab.texts(css(".town-worst_first dd")) == ["40", "31", "62%", "3,397", "$9.4M"]
  expect tab.texts(css(".town-worst_first .grade-bar .grade-failed")) == ["23"]
  expect tab.count(css(".town-worst_first .street.grade-failed")) == 23
}

test "Sealbury's motto follows the choices of the year on the timeline" {
  tab = open_tab("/?run=7-400000-400000t-400000w5-400000ts" + "-400000tw5".repeat(26))
  for (year, motto) in [
    ("0", "Your town buys the most road life per dollar"),
    ("1", "Your town weighs road life per dollar by traffic"),
    ("2", "Your town puts overdue streets first, then life per dollar"),
    ("3", "Your town weighs road life per dollar by traffic, and seals with what's left"),
    ("30", "Your town puts overdue streets first, then life per dollar × traffic"),
  ] {
    tab.type("Year", year)
    expect tab.texts(css(".town header p"))
      == [motto, "The twin town always fixes its worst streets first"]
  }
}

test "the maps color each street by its true state, or by its last inspection" {
  tab = open_tab("/")
  tab.type("Year", "6")
  run = usual_run(6)
  for policy in Policy.all {
    streets = run.town(policy, 6).streets
    expect streets.any(street => street.pavement.grade() != street.inspection.found.grade())
    for lens in state.Lens.all {
      tab.click(if lens == :actual { "As they are" } else { "As last inspected" })
      for id, street in streets {
        seen = if lens == :actual { street.pavement } else { street.inspection.found }
        expect tab.count(css(".town-{policy.name} .grade-{seen.grade().name}[data-street='{id}']"))
          == 1
      }
    }
  }
}

test "cones stand on the work that was done, or on the work that's planned" {
  tab = open_tab("/")
  expect tab.count(css("[data-work]")) == 0
  tab.type("Year", "3")
  run = usual_run(4)
  for (lens, year) in [("As they are", 3), ("As last inspected", 4)] {
    tab.click(lens)
    for policy in Policy.all {
      jobs = run.years[year - 1].of(policy).plan.funded().map(job => job.street)
      expect tab.count(css(".town-{policy.name} [data-work]")) == jobs.size
      expect jobs.all(id => tab.count(css(".town-{policy.name} [data-work='{id}']")) == 1)
    }
  }
}

test "both maps have the same digging" {
  tab = open_tab("/")
  tab.click("Next year")
  dug_up = usual_run(1).years[0].given().conditions.dug_up
  expect tab.count(css("[data-dug]")) == 2 * dug_up.size
  expect dug_up.all(id => tab.count(css("[data-dug='{id}']")) == 2)
}

test "trucks stand on each block of the road that the news names" {
  tab = open_tab("/")
  year = usual_run(30).years.first_where(it => it.given().conditions.truck_road is not none)
    else panic("some year has a detour")
  road = year.given().conditions.truck_road else panic("this one does")
  tab.type("Year", "{year.given().year}")
  expect tab.has_text(css(".news"), "trucks detoured along {road},")
  for id, block in blocks {
    expect tab.count(css("[data-truck='{id}']")) == if block.name.ends_with(road) { 2 } else { 0 }
  }
}

test "a failed street is drawn with potholes and cracks, until it's rebuilt" {
  tab = open_tab("/")
  street = ".town-upkeep [data-street='2']"

  // 300 Orchard St starts with a score of 11. Each mark in a path begins with an M.
  expect tab.attribute(css("{street} .potholes"), "d")?.bytes.count(c => c == 'M') == 8
  expect tab.attribute(css("{street} .cracks"), "d")?.bytes.count(c => c == 'M') == 9
  tab.click("Grant 300 Orchard St")
  tab.click("Next year")
  expect tab.attribute(css("{street} .potholes"), "d") == ""
  expect tab.attribute(css("{street} .cracks"), "d") == ""
}

const tooltip = css("[role=tooltip]")

test "a street's tooltip goes when the map changes, and has the new score when it's pointed at again" {
  set_time_limit(2m)
  tab = open_tab("/")
  street = css(".town-worst_first [data-tip^='300 Main St']")
  tab.click("Run")
  for (year, score) in [(1, "91 (excellent)"), (12, "40 (poor)"), (16, "2 (failed)")] {
    expect becomes_true(30s, () => year_shown(tab) == year)
    expect tab.count(tooltip) == 0
    tab.hover(css(".town-worst_first [data-tip^='400 Main St']"))
    tab.hover(street)
    wait(500ms)
    expect tab.texts(tooltip) == ["300 Main St: {score}"]
  }

  tab.type("Year", "11")
  tab.hover(css("h1"))
  tab.hover(street)
  wait(500ms)
  expect tab.texts(tooltip) == ["300 Main St: 57 (fair)"]
  tab.press("i")
  wait(500ms)
  expect tab.texts(tooltip).all(tip => tip == "300 Main St: 70 (good)")
}

// The ways in which a map can change under a pointer that's resting on it.
type Unattended = run | fast_run | keys | undo

test "a tooltip never disagrees with its street, however the map changes" {
  set_time_limit(2m)
  (way, policy) = (each(Unattended.all), each(Policy.all))
  tab = open_tab("/?run=7" + "-400000".repeat(9))
  street = css(".town-{policy.name} [data-tip^='300 Main St']")
  match way {
    :run => tab.click("Run")
    :fast_run => for button in ["Fast", "Run"] { tab.click(button) }
    :keys => {}
    :undo => for button in ["New winters", "Next year"] { tab.click(button) }
  }

  tab.hover(street)
  expect becomes_true(2s, () => tab.count(tooltip) == 1)
  keys: List<Text> = match way {
    :keys => ["n", "i", "b", "i"]
    :undo => ["F8", "enter"]
    else => []
  }

  first = tab.attribute(street, "data-tip")
  var has_changed = false
  always(
    () => tab.texts(tooltip).all(tip => tip == tab.attribute(street, "data-tip")),
    () => {
      for key in keys {
        tab.press(key)
        wait(500ms)
        has_changed = has_changed or tab.attribute(street, "data-tip") != first
      }

      wait(3s)
    },
  )

  expect has_changed or tab.attribute(street, "data-tip") != first
}

test "showing the last inspections changes the maps, and leaves the bars and the figures true" {
  tab = open_tab("/")
  tab.type("Year", "12")
  for failed_on_map in [24, 23] {
    expect tab.count(css(".town-worst_first .street.grade-failed")) == failed_on_map
    expect tab.texts(css(".town-worst_first .grade-bar .grade-failed")) == ["24"]
    expect tab.texts(css(".town-upkeep dd")) == ["69", "7", "25%", "2,166", "$2.1M"]
    expect tab.texts(css(".town-worst_first dd")) == ["35", "36", "76%", "4,501", "$10.4M"]
    tab.press("i")
  }
}

// How many times as wide as its frame each town's map is drawn.
fn zooms(tab: BrowserTab) -> List<Text> {
  Policy.all.map(policy => {
    frame = ".town-{policy.name} .frame"
    (tab.bounding_box(css("{frame} .map")).width / tab.bounding_box(css(frame)).width).to_fixed(1)
  })
}

test "the maps zoom together, and stay zoomed as the years run" {
  set_time_limit(2m)
  tab = open_tab("/")
  expect zooms(tab) == ["1.0", "1.0"]
  tab.click(css(".town-upkeep [aria-label='Zoom in']"))
  wait(1s)
  expect zooms(tab) == ["2.0", "2.0"]
  tab.click("Next year")
  wait(1s)
  expect tab.is_visible("Year 2 budget hearing") and zooms(tab) == ["2.0", "2.0"]
}
