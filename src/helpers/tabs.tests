// Using and reading the page.
import test_tabs { BrowserTab, css }

pub fn sign_in_by_form(tab: BrowserTab, name: Str, password: Str) {
  tab.type("Email", "{name}@example.com")
  tab.type("Password", password)
  tab.click(css("form button", text: "Sign in"))
}

// The next steps of a test would otherwise find the list of suggestions in their way.
pub fn enter_layer(tab: BrowserTab, label: Str, number: Int) {
  tab.type(label, "{number}")
  tab.press("tab")
}

pub fn choose_layer(tab: BrowserTab, number: Int) {
  tab.click(css(".layer[aria-label^='Layer {number},']"))
}

// The date that's drawn in each box, in order of layer number.
pub fn drawn_dates(tab: BrowserTab) -> Text { tab.texts(css(".layer-date")).join(", ") }
