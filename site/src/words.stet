// How the page puts names, sums and events into words.
import ./rules/choices { Choices, Promise }
import ./rules/conditions { Conditions }
import ./rules/job { Job }
import ./rules/layout { Class }
import ./rules/plan { Policy }
import ./rules/street { Inspection }
import ./rules/treatment { Treatment }

pub table town_name(policy: Policy) -> Str {
  :upkeep      => "Sealbury"
  :worst_first => "Worstead"
}

pub fn motto(policy: Policy, choices: Choices) -> Text {
  if policy == :worst_first { return "The twin town always fixes its worst streets first" }
  sealing = if choices.seals_with_whats_left { ", and seals with what's left" } else { "" }
  "{sealbury_motto(choices.counts_traffic, choices.promise is not none)}{sealing}"
}

table sealbury_motto(counts_traffic: Bool, has_promised: Bool) -> Str {
  false | false => "Your town buys the most road life per dollar"
  true  | false => "Your town weighs road life per dollar by traffic"
  false | true  => "Your town puts overdue streets first, then life per dollar"
  true  | true  => "Your town puts overdue streets first, then life per dollar × traffic"
}

pub const traffic_rule: Text = "Sealbury counts traffic, so it multiplies days per dollar by "
  + "{Class.collector.weight} on a through street and {Class.arterial.weight} on a main road."

pub fn promise_rule(promise: Promise) -> Text {
  "Sealbury has promised a longest wait of {promise.years} years, so overdue streets come next "
    + "after any grants, longest wait first."
}

pub fn sealing_rule(choices: Choices) -> Text {
  rule = "When a job is too dear, Sealbury goes on down its list, pays for each seal that the "
    + "money left covers, and saves the rest."
  if choices.promise is none { return rule }
  "{rule} It adds no seal while an overdue street goes unpaid."
}

pub const saving_for_overdue = "What's left is saved for overdue work, not seals."

pub fn dollars(amount: Int) -> Text { "${amount.with_commas()}" }

// For headline figures and axes, where the last dollar doesn't matter.
pub fn rough_dollars(amount: Int) -> Text {
  thousands = (amount + 500) / 1000
  if thousands >= 1000 { return "${(F64(amount) / 1_000_000.0).to_fixed(1)}M" }
  if thousands == 0 { dollars(amount) } else { "${thousands}k" }
}

expect [0, 412_600, 999_700, 11_724_000].map(rough_dollars) == ["$0", "$413k", "$1.0M", "$11.7M"]

pub fn news(conditions: Conditions) -> Text {
  traffic = match conditions.traffic - 100 {
    0 => "traffic as at the start"
    1.. => "traffic {conditions.traffic - 100}% above the start"
    else => "traffic {100 - conditions.traffic}% below the start"
  }

  trucks = if conditions.truck_road is some(road) { ", trucks detoured along {road}" } else { "" }
  dug_up = conditions.dug_up.size.with_noun("street", "streets")
  "{conditions.winter.label} winter, {traffic}{trucks}, and {dug_up} dug up by utilities."
}

expect news(Conditions { winter: :hard, traffic: 98, truck_road: "Elm St", dug_up: [4] })
  == "Hard winter, traffic 2% below the start, trucks detoured along Elm St, and 1 street dug up by utilities."

pub fn replaced(first_year: Int, last_year: Int) -> Text {
  if first_year == last_year { return "Year {first_year} was replaced." }
  "Years {first_year} to {last_year} were replaced."
}

expect replaced(30, 30) == "Year 30 was replaced."

// Such as "12 seals, 1 rebuild".
pub fn work(jobs: [Job]) -> Text {
  if jobs.is_empty() { return "No work" }
  var parts = List<Text>()
  for treatment in Treatment.all {
    count = jobs.count(job => job.treatment == treatment)
    if count > 0 {
      parts.push(count.with_noun(treatment.name, "{treatment.name}s"))
    }
  }

  parts.join(", ")
}

// Such as "61 (fair), 2 years ago".
pub fn finding(inspection: Inspection) -> Text {
  when = if inspection.age == 0 {
    "this spring"
  } else {
    "{inspection.age.with_noun("year", "years")} ago"
  }

  "{inspection.found.score()} ({inspection.found.grade().name}), {when}"
}

// This is for an inspection that no treatment suits.
pub fn why_no_work(inspection: Inspection) -> Str {
  if inspection.found.grade() == :excellent { return "It needed no work at the time." }
  "It can't take a fourth coat, and wasn't yet bad enough to repave."
}

pub fn price(job: Job) -> Text { "{job.treatment.label} for {dollars(job.cost())}." }

// Such as "10 years, overdue".
pub fn wait(years: Int, choices: Choices) -> Text {
  years.with_noun("year", "years") + if choices.is_overdue(years) { ", overdue" } else { "" }
}

// The figure that Sealbury ranks a job by, with its working if traffic counts.
pub fn value(job: Job, choices: Choices) -> Text {
  figure = choices.value_of(job).with_commas()
  if choices.counts_traffic {
    "{job.days_per_dollar()} × {job.class.weight} = {figure}"
  } else {
    figure
  }
}
