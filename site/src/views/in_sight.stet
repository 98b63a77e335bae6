// Scrolls to keep the chart's lit beat in sight, together with the pots. It draws nothing.
import browser
import page
import ../player

// In these windows, app.css gives the chart a box of its own, right under the pots.
const has_room = "(min-width: 1021px) and (min-height: 620px)"

// For this long after the player has scrolled, play leaves the page where they put it.
const patience = 4s

pub view KeepInSight() {
  action hold_still() {
    restart if running

    await sleep(patience)
  }

  // A browser doesn't say who scrolled. But `follow` leaves all in sight, and so a scroll that
  // doesn't is the player's.
  task watch_scrolling {
    document.on_wheel(_ => hold_still(), passive: true)
    document.on_scroll(_ => if not is_all_in_sight() { hold_still() }, capture: true)
    await sleep(forever)
  }

  task follow {
    run while player.pulse > 0
    restart on player.pulse, player.position

    if not Window.matches_media(has_room) { return }
    if player.is_playing {
      if hold_still.running { return }
      Window.scroll_into_view("stage")
    }

    Window.scroll_into_view("beat-{player.position + 1}")
  }
}

// In a window that's too short for both, the lit beat is at its foot, and the sky is cut off.
fn is_all_in_sight() -> Bool {
  stage = page.rect("#stage") else return false
  box = page.rect("#beats") else return false
  lit = page.rect("#beat-{player.position + 1}") else return false
  (_, height) = Window.size()
  room_below = F64(height) - (lit.y + lit.height)

  // Scrolling goes by whole pixels, and leaves room for the beat's outline.
  lit.y > box.y - 1.0
    and lit.y + lit.height < box.y + box.height + 1.0
    and room_below > -1.0
    and (stage.y > -1.0 or room_below < 3.0)
}
