import test_tabs { css, open_tab }
import ./steps { keywords }

with test_tabs

test "an app keeps its bans if another tab renames its client while its settings are open" {
  (editor, other) = (open_tab("/?app=1&listing=2"), open_tab("/?app=1&section=bans"))
  editor.click("App settings")
  other.click("Rename this client")
  other.type("Client name", "Aurora")
  other.click("Save")
  editor.type("Title limit", "40")
  editor.click("Save")
  expect editor.texts(css(".identity p")) == ["Aurora"]
  expect editor.is_visible("free in keywords, banned")
}

test "renaming a listing keeps the keywords that another tab saved meanwhile" {
  (editor, other) = (open_tab("/?app=3"), open_tab("/?app=3"))
  editor.click("Edit listing")
  other.click("Use these keywords")
  editor.type("Language", "English")
  editor.click("Save")
  expect keywords(other) == "weekly,dinner,list,prep,faciles,recettes,yummy,kitchen"
}
