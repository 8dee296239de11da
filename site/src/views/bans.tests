import test_tabs { BrowserTab, css, open_tab, wait }
import ../rules/fixtures { app_of, book_of, listing, new_drafts, phrase }
import ./steps { ban, listed_bans, open_app, rows, store_book }

with test_tabs

test "a ban is found in each of the client's apps, and kept out of their proposals" {
  tab = open_tab("/?app=1&section=bans")
  ban(tab, "BROWN Pomodoro")
  expect tab.texts(css(".uses li")) == [
    "free Drift, English (UK), keywords",
    "free Drift, English (UK), keywords (live)",
    "pomodoro Tempo, English (US), subtitle",
  ]
  tab.click("Listings")
  expect tab.texts(css(".offer ins")) == ["noise", "fan"]
}

test "a ban belongs to one client, and leaves another's proposals alone" {
  tab = open_tab("/?app=3&section=bans")
  ban(tab, "prep brown")
  tab.click("Listings")
  expect tab.texts(css(".offer ins")).sorted() == ["faciles", "list", "recettes"]
  tab.visit("/?app=1")
  expect tab.texts(css(".offer ins")).sorted() == ["brown", "fan", "noise"]
}

test "a ban outlasts another that's made on a word's card, and a change of the client's name" {
  tab = open_tab("/?app=2")
  tab.click("pomodoro in subtitle, earning")
  tab.click("Ban")
  tab.click("Banned words")
  tab.click("Rename this client")
  tab.type("Client name", "Aurora")
  tab.click("Save")
  expect tab.texts(css(".uses li")) == [
    "free Drift, English (UK), keywords",
    "free Drift, English (UK), keywords (live)",
    "pomodoro Tempo, English (US), subtitle",
  ]
}

test "a word can be proposed again once its ban is lifted" {
  tab = open_tab("/?app=1&section=bans")
  tab.click("Remove: free")
  expect tab.is_visible("None of this client's listings has a banned word.")
  tab.click("Listings")
  expect tab.texts(css(".offer ins")).sorted() == ["brown", "fan", "free", "noise"]
}

test "a banned word that's in use links to its listing" {
  tab = open_tab(each("/?app=1&section=bans", "/?app=2&section=bans"))
  tab.click("Drift, English (UK), keywords")
  expect tab.is_visible("free in keywords, banned")
}

test "a client can be renamed, but not to another's name" {
  tab = open_tab("/?app=1&section=bans")
  tab.click("Rename this client")
  tab.type("Client name", "pantry labs")
  expect tab.is_disabled("Save")
  tab.type("Client name", "Aurora")
  tab.click("Save")
  expect tab.is_visible("Banned by Aurora")
}

test "a ban on a possessive is one ban, and a ban on a word catches its possessive" {
  phrases = [
    phrase("children's stories", 9), phrase("McDonald's menu", 8), phrase("Calm's stories", 7),
  ]
  tab = open_app(app_of([listing(1, "Drift", "")], phrases))
  tab.click("Banned words")
  ban(tab, "McDonald’s")
  ban(tab, "calm")
  expect listed_bans(tab) == ["mcdonald's", "calm"]

  tab.reload()
  tab.click("Phrases")
  expect rows(tab) == [
    "children's stories | 9 | None | Open needs children's, stories | –",
    "McDonald's menu | 8 | None | Blocked by the ban on “mcdonald's” | –",
    "Calm's stories | 7 | None | Blocked by the ban on “calm's” | –",
  ]
  tab.click("Listings")
  expect tab.texts(css(".proposed")) == ["children's,stories"]
}

test "a ban with no letter or digit is refused, and the page says why" {
  tab = open_tab("/?app=1&section=bans")
  ban(tab, "$$$")
  expect tab.texts(css(".bans .alert")) == ["“$$$” wasn't banned. A ban needs a letter or a digit."]
  expect listed_bans(tab) == ["free", "cure", "best"] and tab.is_disabled("Undo")
  ban(tab, "5")
  expect tab.count(css(".bans .alert")) == 0 and listed_bans(tab) == ["free", "cure", "best", "5"]
}

test "whatever is entered as a ban is listed or refused, and a refusal costs no other ban" {
  set_time_limit(120s)

  (entry, saved) =
    each(("'", ""), ("❤️", ""), ("+ +", ""), ("\u{200b}$", ""), ("c++", "c"), ("$5", "5"))
  (is_correction, beside) = (each(false, true), each("", "zen"))
  tab = open_tab("/?app=1&section=bans")
  if is_correction { tab.press_in("Words to ban", "backspace") }
  tab.type("Words to ban", entry)
  tab.paste("Words to ban", ",{beside}")
  tab.press("enter")

  is_refused = saved == ""
  corrected = if is_correction and not is_refused { "" } else { "best" }
  expected: List<Text> = ["free", "cure", corrected, saved, beside]
  expect listed_bans(tab) == expected.filter(it => it != "")
  expect tab.texts(css(".bans .alert")).any(text => text.contains("“{entry}”")) == is_refused
}

test "an entry that looks blank isn't one, and changes nothing" {
  tab = open_tab("/?app=1&section=bans")
  ban(tab, each(" ", "\u{200b}"))
  expect tab.count(css(".bans .alert")) == 0 and listed_bans(tab) == ["free", "cure", "best"]
}

test "a ban is found in live fields too, which are marked as live" {
  tab = open_app(new_drafts())
  tab.click("Banned words")
  ban(tab, "white")
  expect tab.texts(css(".uses li"))
    == ["white Drift, English, keywords (live)", "white Drift, Spanish, keywords"]
  tab.click("Remove: white")
  ban(tab, "sonidos")
  expect tab.texts(css(".uses a"))
    == ["Drift, Spanish, subtitle", "Drift, Spanish, subtitle (live)"]
}

test "a banned word that's split in the middle stops the change sheet, but isn't listed or counted" {
  set_time_limit(120s)

  tab = open_tab("/?app=2&section=bans")
  ban(tab, "McDonald's")
  tab.click("Listings")
  tab.click("Edit listing")
  tab.type("Title", "McDonald'sアプリ")
  expect tab.texts(css("dialog label small"))[0] == "13 of 30, 17 left"
  tab.click("Save")
  expect tab.texts(css(".offers .by-hand"))
    == ["Fix the title by hand. It has the banned word “mcdonald's”."]

  tab.click("Changes")
  expect tab.texts(css(".refusal li"))
    == ["English (US): the title field has the banned word “mcdonald's”."]
  expect tab.is_disabled("Download change sheet")

  tab.click("Banned words")
  expect tab.texts(css(".uses a"))
    == ["Drift, English (UK), keywords", "Drift, English (UK), keywords (live)"]

  // Drift's one field to fix has the ban on "free".
  tab.visit("/")
  expect tab.texts(css("thead th:nth-child(7)")) == ["Fields to fix"]
  expect tab.texts(css("tbody tr > :nth-child(7)"))[..2] == ["1", "0"]
}

fn chip(word: Str) -> Text { css(".bans .chip > span", text: word) }

test "a double click opens a ban for correction, and one Undo takes the correction back" {
  tab = open_tab("/?app=1&section=bans")
  tab.double_click(chip("cure"))
  expect tab.is_focused("Words to ban") and tab.value("Words to ban") == "cure"
  ban(tab, "cures")
  expect listed_bans(tab) == ["free", "cures", "best"]
  tab.click("Undo")
  expect listed_bans(tab) == ["free", "cure", "best"] and tab.is_disabled("Undo")
}

test "a ban that's double-clicked and left as it was changes nothing" {
  tab = open_tab("/?app=1&section=bans")
  tab.double_click(chip("free"))
  tab.press(each("enter", "escape"))
  expect listed_bans(tab) == ["free", "cure", "best"] and tab.is_disabled("Undo")
}

// Long and short ones, in several rows, so that any part of one could slide into another's place.
const uneven: List<Text> = ["subscription", "no", "top", "x", "guaranteed", "miraculously", "cure"]

fn open_uneven() -> BrowserTab {
  tab = open_app(app_of([], []), uneven.join(" "))
  tab.resize(360, 800)
  tab.click("Banned words")
  tab
}

fn press_and_pause(tab: BrowserTab) {
  tab.pointer_down()
  tab.pointer_up()
  wait(2s)
}

test "however a ban is pressed, correcting it changes that ban alone" {
  set_time_limit(120s)

  (tab, is_slow) = (open_uneven(), each(false, true))
  for at, word in uneven {
    area = tab.bounding_box(chip(word))
    for x in [1.0, area.width - 1.0] {
      tab.point_at(chip(word), x, area.height / 2.0)
      if is_slow {
        press_and_pause(tab)
        press_and_pause(tab)
      } else {
        tab.double_click(chip(word))
      }

      expect tab.is_focused("Words to ban") and tab.value("Words to ban") == word
      ban(tab, "zen")
      expect listed_bans(tab) == uneven[..at] + ["zen"] + uneven[at + 1..]
      tab.click("Undo")
      expect tab.is_disabled("Undo")
    }
  }
}

test "opening a ban in a list that's longer than the screen moves no other" {
  set_time_limit(120s)

  tab = open_app(app_of([], []), List.filled_by(150, i => "word{i}").join(" "))
  tab.resize(360, 800)
  tab.click("Banned words")
  at = each(0, 149)
  tab.hover(chip("word{at}"))
  before = tab.bounding_boxes(css(".bans .chip"))
  tab.click(chip("word{at}"))
  expect tab.bounding_boxes(css(".bans .chip")) == before[..at] + before[at + 1..]
}

test "a double click on a ban's cross lifts that ban alone, whatever key comes next" {
  set_time_limit(120s)

  (tab, key) = (open_uneven(), each("enter", "space", "delete"))
  for word in uneven[..4] {
    tab.double_click("Remove: {word}")
    tab.press(key)
    expect listed_bans(tab) == uneven.filter(other => other != word)
    tab.click("Undo")
  }
}

test "correcting or removing a ban keeps one that another tab has just added" {
  tab = open_app(app_of([], []), "free cure")
  tab.click("Banned words")
  newer = book_of(app_of([], []), "best free cure")
  is_heard = each(false, true)
  if each(false, true) {
    tab.click(chip("cure"))
    store_book(tab, newer, is_heard)
    ban(tab, "cures")
    expect listed_bans(tab).sorted() == ["best", "cures", "free"]
  } else {
    store_book(tab, newer, is_heard)
    tab.click("Remove: cure")
    expect listed_bans(tab).sorted() == ["best", "free"]
  }
}
