// Scrolls to keep the chart's lit beat in sight, together with the pots. It shows nothing.
import browser
import page
import ../player

// In these windows, app.css gives the chart a box of its own, right under the pots.
const has_room = "(min-width: 1021px) and (min-height: 620px)"

// For this long after the player has scrolled, play leaves the page where they put it.
const patience = 4s

// The lit beat's, in pixels, as in beat_chart.css.
const outline = 2.0

pub view KeepInSight() {
  // What the mouse pointer is on. `:hover` won't do, since it stays after a finger's tap, and is
  // lost for a frame when one button takes another's place.
  var pointed: browser.Element? = none
  var scrolled = 0.0

  fn point(event: browser.PointerEvent, at: EventTarget?) {
    if event.pointer_type != "touch" { @pointed = at?.as<browser.Element>() }
  }

  task watch_pointer {
    document.on_pointerover(event => point(event, event.target), capture: true)
    document.on_pointerout(event => point(event, none), capture: true)
    await sleep(forever)
  }

  fn is_on_control() -> Bool {
    // A chooser's open list isn't part of the page. `:is` forgives a browser that has no `:open`.
    element = @pointed else return page.rect("select:is(:open)") is not none
    element.closest("button, select, input") is not none
  }

  action hold_still() {
    restart if running

    await sleep(patience)
  }

  // A browser doesn't say who scrolled, so a scroll is the player's unless it leaves things as
  // `follow` would.
  fn is_players(scroll: browser.Event) -> Bool {
    is_of_chart = scroll.target?.as<HTMLElement>()?.id == some("beats")
    if is_of_chart and is_on_control() { overhang().abs() >= 1.0 } else { not is_all_in_sight() }
  }

  task watch_scrolling {
    document.on_scroll(_ => @scrolled = scroll_top())
    document.on_wheel(_ => hold_still(), passive: true)
    document.on_scroll(scroll => if is_players(scroll) { hold_still() }, capture: true)
    await sleep(forever)
  }

  task follow {
    run while player.pulse > 0
    restart on player.pulse, player.position

    if not Window.matches_media(has_room) { return }
    if player.is_playing {
      if hold_still.running { return }
      if is_on_control() { return scroll_only_chart() }
      Window.scroll_into_view("stage")
    }

    Window.scroll_into_view("beat-{player.position + 1}")
  }

  // This reaches the window's foot, or the browser would scroll back as the vocabulary got shorter.
  <div class="prop" style.top="{@scrolled}px"></div>
}

// Safari counts a bounce past the page's foot, which mustn't make the page longer.
fn scroll_top() -> F64 {
  root = document.document_element
  min(window.scroll_y.floor(), F64(root.scroll_height - root.client_height))
}

fn scroll_only_chart() {
  if document.get_element_by_id("beats") is some(box) { box.scroll_by(0, overhang().round()) }
}

// How far the lit beat and its outline stick out below the chart's box. It's negative above it.
fn overhang() -> F64 {
  box = page.rect("#beats") else return 0.0
  lit = page.rect("#beat-{player.position + 1}") else return 0.0
  above = box.y - (lit.y - outline)
  below = lit.y + lit.height + outline - (box.y + box.height)
  if above > 0.0 { -above } else { max(below, 0.0) }
}

// In a window that's too short for both, the lit beat is at its foot, and the sky is cut off.
fn is_all_in_sight() -> Bool {
  stage = page.rect("#stage") else return false
  box = page.rect("#beats") else return false
  lit = page.rect("#beat-{player.position + 1}") else return false
  (_, height) = Window.size()
  room_below = F64(height) - (lit.y + lit.height)

  // Scrolling goes by whole pixels, and leaves room for the beat's outline.
  lit.y > box.y - 1.0
    and lit.y + lit.height < box.y + box.height + 1.0
    and room_below > -1.0
    and (stage.y > -1.0 or room_below < 3.0)
}
