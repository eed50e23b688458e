import test_tabs { css, open_tab }
import ../page_helpers { enter, percent_of }

with test_tabs

test "the budget adds up to the limit, and each deployment stays within it" {
  tab = open_tab("/")
  expect tab.texts(css(".budget li")) == ["275 in pools", "120 for a deploy", "5 spare"]
  expect percent_of(tab, ".budget .bar .running") == 69
  expect percent_of(tab, ".budget .bar .doubled") == 30
  expect tab.texts(css(".deployments b"))
    == ["Storefront", "Checkout", "Search", "Mailer", "Reports"]
  expect tab.texts(css(".deployments span"))
    == [395, 363, 308, 295, 289].map(n => "peaks at {n} of 400")
  expect percent_of(tab, ".deployments li:nth-child(2) .running") == 69
  expect percent_of(tab, ".deployments li:nth-child(2) .doubled") == 22
  expect tab.has_text(
    css(".deployments p"),
    "for Storefront, so the plan holds back 120 connections",
  )

  // Near the minimums, it's Checkout that has the most connections.
  enter(tab, "Connection limit", "113")
  expect tab.texts(css(".budget li")) == ["80 in pools", "32 for a deploy", "1 spare"]
  expect tab.has_text(css(".deployments p"), "for Checkout, so the plan holds back 32 connections")
  enter(tab, "Connection limit", "111")
  expect tab.count(css(".bar")) == 0
}
