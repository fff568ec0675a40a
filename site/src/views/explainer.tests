import test_tabs { css, open_tab }

test "the explainer's prices and comparisons are right" with test_tabs {
  tab = open_tab("/")

  // The four jobs add 180, 340, 610 and 950 points of life, and a year uses 38.
  expect tab.texts(css(".prices span")) == [
    "$12,000 adds 5 years",
    "$39,000 adds 9 years",
    "$126,000 adds 16 years",
    "$315,000 adds 25 years",
  ]
  expect tab.texts(css(".prices .value")) == ["432 days", "251 days", "139 days", "86 days"]
  expect tab.texts(css(".answer strong")) == ["26 decent ones", "5 times the road life"]
}

test "a street that's left alone is good for 13 years, and fails in 9 more" {
  expect scores_left_alone.find_last_where(score => score >= 70) == 13
  expect scores_left_alone.find_where(score => score < 30) == 13 + 9
}

test "the answer says where the director's choices overrule it" with test_tabs {
  tab = open_tab("/")
  expect tab.count(css(".caveat")) == 0
  tab.click("Count traffic")
  tab.click("15 years")
  expect tab.texts(css(".caveat")) == [
    "That's between streets of one kind. Sealbury counts traffic, so it multiplies days per dollar "
      + "by 3 on a through street and 6 on a main road. So a busy road's repair can come ahead of "
      + "a side street's seal.",
    "Sealbury has promised a longest wait of 15 years, so overdue streets come next after any "
      + "grants, longest wait first. Even a seal waits until they're all paid for.",
  ]
  tab.click("Count traffic")
  expect tab.count(css(".caveat")) == 1 and tab.has_text(css(".caveat"), "15 years")
}

test "the answer says when Sealbury seals with what's left" with test_tabs {
  tab = open_tab("/")
  tab.click("Seal with what's left")
  expect tab.texts(css(".caveat")) == [
    "A seal can be paid for while a job ahead of it waits. When a job is too dear, Sealbury goes "
      + "on down its list, pays for each seal that the money left covers, and saves the rest.",
  ]
  tab.click("15 years")
  expect tab.texts(css(".caveat"))[1]
    .contains("It adds no seal while an overdue street goes unpaid.")
}
