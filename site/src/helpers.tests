import test_tabs { BrowserTab }

// Types in a field and presses Enter, which is when a number takes effect.
pub fn enter(tab: BrowserTab, field: Str, text: Str) {
  tab.type(field, text)
  tab.press("enter")
}
