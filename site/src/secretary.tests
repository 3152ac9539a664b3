// What page tests do and read, in the secretary's terms.
import test_tabs { BrowserTab, css, role }
import ./rules/counts { Counts, Field }

pub fn enter(tab: BrowserTab, label: Str, text: Str) {
  tab.type(role(:field, label), text)
  tab.press("enter")
}

// Fills in the whole form, from the top.
pub fn enter_counts(tab: BrowserTab, typed: Counts) {
  for field in Field.all { enter(tab, field.label, "{typed.get(field)}") }
}

// The numbers in the form, from the top.
pub fn shown_counts(tab: BrowserTab) -> Text {
  Field.all.map(field => tab.value(role(:field, field.label))).join(" ")
}

pub fn headline(tab: BrowserTab) -> Text { tab.texts(css(".answer h2, .answer .tag")).join(" ") }

pub fn reasons(tab: BrowserTab) -> List<Text> { tab.texts(css(".answer li")) }

// Picks from the menu of the chair with this label, such as "Greta: Yet to vote".
pub fn mark(tab: BrowserTab, chair: Str, status: Str) {
  tab.click(chair)
  tab.click(css("[role=menuitemradio] span", text: status))
}
