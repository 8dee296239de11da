import test_tabs { BrowserTab, css, open_tab }
import ./steps { from_the_left, save_fields }

with test_tabs

// A field's boxes from left to right, without the blank ones. An Arabic word is one box.
fn boxes(tab: BrowserTab, field: Field) -> Text {
  from_the_left(tab, ".field-{field.name} .box:not(.free)").join("")
}

fn backward(text: Str) -> Text { unicode.graphemes(text).list().reversed().join("") }

test "a field that mixes directions reads as it was typed" {
  set_time_limit(120s)

  tab = open_tab("/?app=1")
  tab.resize(each(1280, 390), 800)
  save_fields(tab, "Edit listing", "Drift: צלילי שינה", "نوم هادئ 24/7 iPhone", "גשם,dog,live,2048")
  expect boxes(tab, :title) == "Drift:{backward("צלילישינה")}"
  expect boxes(tab, :subtitle) == "iPhone24/7{"هادئ"}{"نوم"}"
  expect boxes(tab, :keywords) == "dog,live,2048,{backward("גשם")}"
  expect tab.texts(css(".sheet .counter"))
    == ["17 of 30, 13 left", "20 of 30, 10 left", "17 of 100, 83 left"]
  expect not tab.overflows_horizontally(css("html"))

  tab.click("dog in keywords, unused")
  expect tab.texts(css(".word-card strong")) == ["dog"]
}
