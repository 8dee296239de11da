import test_tabs { css, open_tab, role }
import ./steps { figures, rows }

with test_tabs

test "each market shows its listings and its coverage" {
  tab = open_tab("/?app=3")
  tab.click("Markets")
  expect rows(tab)
    == ["Canada | English (Canada), French | 4 of 7 | 53%", "France | French | 3 of 5 | 61%"]
}

test "taking a listing out of a market previews the loss" {
  tab = open_tab("/?app=3&section=markets")
  tab.click("Edit Canada")
  tab.click("Remove: French")
  expect tab.texts(css("dialog .lost li")) == ["liste de courses Canada −80"]
  tab.click("Save")
  expect rows(tab)[0] == "Canada | English (Canada) | 3 of 7 | 34%"
}

test "a new market needs a name of its own, and can want every phrase" {
  tab = open_tab("/?app=3&section=markets")
  tab.click("Add market")
  tab.type("Name", "france")
  expect tab.is_disabled("Save")
  tab.type("Name", "Belgium")
  tab.click("All of the app's phrases are wanted here")
  tab.type("Listings that count here", "fr")
  tab.click(role(:option, "French"))
  tab.click("Save")
  expect rows(tab)[2] == "Belgium | French | 3 of 8 | 34%"
}

test "a deleted market no longer counts toward the points" {
  tab = open_tab("/?app=3&section=markets")
  tab.click("Edit France")
  tab.click("Delete")
  expect figures(tab).starts_with("53% | 225 of 420")
}

test "the form of a market that another tab deletes becomes one that adds a market" {
  (editor, other) = (open_tab("/?app=3&section=markets"), open_tab("/?app=3&section=markets"))
  editor.click("Edit France")
  other.click("Edit France")
  other.click("Delete")
  expect editor.texts(css("dialog h2")) == ["Add a market"] and rows(other).size == 1
  editor.click("Save")
  expect rows(other)[1] == "France | French | 0 of 0 | 0%"
}
