import test_tabs { BrowserTab, css }

// Teaches calls that are written as in "B- -ING", where the hyphen says whose each one is.
pub fn teach(tab: BrowserTab, written: Str) {
  for call in written.words() {
    field = if call.starts_with("-") { "Mali sings endings" } else { "Kiri sings beginnings" }
    tab.type(field, call)
    tab.press_in(field, "enter")
  }
}

// Returns the text of everything that matches a selector, with spaces between.
pub fn shown(tab: BrowserTab, selector: Str) -> Text { tab.texts(css(selector)).join(" ") }
