import test_tabs { css, open_tab }

with test_tabs

test "every screen fits a phone" {
  set_time_limit(120s)

  tab = open_tab("/")
  tab.resize(360, 800)
  expect not tab.overflows_horizontally(css("html"))
  tab.click("Start with Drift")
  for section in Section.all {
    tab.click(section.label)
    expect not tab.overflows_horizontally(css("html"))
  }
}

test "pressing and typing at random never breaks the page" {
  set_time_limit(120s)

  tab = open_tab(each("/?app=1", "/?app=3&section=phrases"))
  tab.run_random_steps(60)
}

test "every tooltip on every screen can be reached with the keyboard" {
  set_time_limit(120s)

  mouse_only = css("[data-tip]:not(button, a[href], [tabindex='0'])")
  tab = open_tab("/")
  expect tab.count(css("[data-tip]")) > 0 and tab.count(mouse_only) == 0
  tab.click("Start with Drift")
  for section in Section.all {
    tab.click(section.label)
    expect tab.count(mouse_only) == 0
  }
}
