// Tracks whether a mouse or a pen is on a control.
import browser
import page

pub helper track_pointer() {
  // What it's on. `:hover` won't do, since it stays after a finger's tap, and is lost for a frame
  // when one button takes another's place.
  var pointed: browser.Element? = none

  fn point(event: browser.PointerEvent, at: EventTarget?) {
    if event.pointer_type != "touch" { @pointed = at?.as<browser.Element>() }
  }

  task watch_pointer {
    document.on_pointerover(event => point(event, event.target), capture: true)
    document.on_pointerout(event => point(event, none), capture: true)
    await sleep(forever)
  }

  pub fn is_on_control() -> Bool {
    // A chooser's open list isn't part of the page. `:is` forgives a browser that has no `:open`.
    element = @pointed else return page.rect("select:is(:open)") is not none
    element.closest("button, select, input") is not none
  }
}
