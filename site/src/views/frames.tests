import test_tabs { css, open_tab }
import ../example { example_book }
import ./steps { open_book, stored_book }

with test_tabs

test "a click outside closes a cleanup's preview but not a form, and changes nothing" {
  set_time_limit(120s)

  (section, opener, stays_open) = each(
    ("listings", "Clean up all", false),
    ("bans", "Clean up banned words", false),
    ("listings", "Edit listing", true),
    ("phrases", "Edit brown noise", true),
  )
  tab = open_book(example_book(), "/?app=1&section={section}")
  tab.click(opener)
  tab.point_at(css("dialog"), -20.0, 20.0)
  tab.pointer_down()
  tab.pointer_up()
  expect tab.count(css("dialog")) == if stays_open { 1 } else { 0 }
  expect stored_book(tab) == example_book() and tab.is_disabled("Undo")
}

test "saving closes each form" {
  set_time_limit(120s)

  (section, opener) = each(
    ("listings", "App settings"),
    ("listings", "Edit listing"),
    ("listings", "Edit what's live"),
    ("markets", "Edit Mexico"),
    ("bans", "Rename this client"),
  )
  tab = open_tab("/?app=1&section={section}")
  tab.click(opener)
  expect tab.count(css("dialog")) == 1
  tab.click("Save")
  expect tab.count(css("dialog")) == 0
}
