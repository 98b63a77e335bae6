import browser

// An element also gets a blur event as the tab or the window is left, but stays the active one.
pub fn is_only_away(blur: EventHandle) -> Bool {
  element = browser.event_of(blur)?.target?.as<browser.Element>() else return false
  element.contains(document.active_element)
}
