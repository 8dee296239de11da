import test_tabs { BrowserTab, css, open_tab }
import ./steps { keywords, stored_text }

with test_tabs

test "an app keeps its bans if another tab renames its client while its settings are open" {
  (editor, other) = (open_tab("/?app=1&listing=2"), open_tab("/?app=1&section=bans"))
  editor.click("App settings")
  other.click("Rename this client")
  other.type("Client name", "Aurora")
  other.click("Save")
  editor.type("Title limit", "40")
  editor.click("Save")
  expect editor.texts(css(".identity p")) == ["Aurora"]
  expect editor.is_visible("free in keywords, banned")
}

test "renaming a listing keeps the keywords that another tab saved meanwhile" {
  (editor, other) = (open_tab("/?app=3"), open_tab("/?app=3"))
  editor.click("Edit listing")
  other.click("Use these keywords")
  editor.type("Language", "English")
  editor.click("Save")
  expect keywords(other) == "weekly,dinner,list,prep,faciles,recettes,yummy,kitchen"
}

test "a double click on a market's cross takes out that market alone, whatever key comes next" {
  tab = open_tab("/?app=1&section=phrases")
  tab.click("Edit sleep sounds")
  tab.double_click("Remove: {each("Mexico", "United States", "United Kingdom")}")
  tab.press("delete")
  expect tab.count(css("dialog .chip")) == 3
}

type Edit = enter(label: Text, text: Text) | press(label: Text)

// `edits` has one for each of the form's fields.
data Form { address: Text, opener: Text, edits: List<Edit> }

const all_forms: List<Form> = [
  Form {
    address: "/?app=3",
    opener: "App settings",
    edits: [
      :enter("App name", "Pantry"),
      :enter("Client name", "Northlight Studio"),
      :enter("Title limit", "41"),
      :enter("Subtitle limit", "42"),
      :enter("Keyword limit", "43"),
    ],
  },
  Form {
    address: "/?app=3",
    opener: "Edit listing",
    edits: [
      :enter("Language", "English"),
      :enter("Title", "Pantry"),
      :enter("Subtitle", "Soups"),
      :enter("Keywords", "stew"),
      :press("Remove: Canada"),
    ],
  },
  Form {
    address: "/?app=3",
    opener: "Edit what's live",
    edits: [:enter("Title", "Pantry"), :enter("Subtitle", "Soups"), :enter("Keywords", "stew")],
  },
  Form {
    address: "/?app=3&section=phrases",
    opener: "Edit meal prep",
    edits: [
      :enter("Words", "Meal Prep"),
      :enter("Value score", "99"),
      :press("Remove: France"),
    ],
  },
  Form {
    address: "/?app=3&section=markets",
    opener: "Edit Canada",
    edits: [
      :enter("Name", "Quebec"),
      :press("Remove: French"),
    ],
  },
  Form {
    address: "/?app=3&section=bans",
    opener: "Rename this client",
    edits: [:enter("Client name", "Aurora")],
  },
]

fn save_edits(tab: BrowserTab, edits: [Edit]) {
  for it in edits {
    match it {
      :enter(label, text) => tab.type(label, text)
      :press(label) => tab.click(label)
    }
  }

  tab.click("Save")
}

test "two tabs that edit different fields of any form save what one tab would have" {
  set_time_limit(120s)

  form = all_forms[each(0..all_forms.size)]
  alone = open_tab(form.address, browser: "alone")
  alone.click(form.opener)
  save_edits(alone, form.edits)

  at = each(0..form.edits.size)
  (editor, other) = (open_tab(form.address), open_tab(form.address))
  editor.click(form.opener)
  other.click(form.opener)
  save_edits(other, [form.edits[at]])
  save_edits(editor, form.edits[..at] + form.edits[at + 1..])
  expect stored_text(editor) == stored_text(alone)
}
