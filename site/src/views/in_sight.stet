// Scrolls to keep the chart's lit beat in sight, together with the pots. It shows nothing.
import browser
import ../player
import ./lit_beat
import ./pointer { track_pointer }

// In these windows, app.css gives the chart a box of its own, right under the pots. Keep this query
// the same as the one there.
const has_room = "(min-width: 1021px) and (min-height: 620px)"

// For this long after the player has scrolled, play leaves the page where they put it.
const patience = 4s

pub view KeepInSight() {
  live mouse = track_pointer()
  live scrolling = track_players_scrolling(@mouse)

  task follow {
    run while player.pulse > 0
    restart on player.pulse, player.position

    if not Window.matches_media(has_room) { return }
    if player.is_playing {
      if @scrolling.is_recent() { return }
      if @mouse.is_on_control() { return scroll_only_chart() }
      Window.scroll_into_view("stage")
    }

    Window.scroll_into_view("beat-{player.position + 1}")
  }
}

fn scroll_only_chart() {
  box = document.get_element_by_id("beats") else return
  box.scroll_by(0, lit_beat.overhang().round())
}

// A browser doesn't say who scrolled, so a scroll is the player's unless it leaves things as
// `follow` would.
helper track_players_scrolling(mouse: track_pointer) {
  pub fn is_recent() -> Bool { hold_still.running }

  action hold_still() {
    restart if running

    await sleep(patience)
  }

  fn is_players(scroll: browser.Event) -> Bool {
    is_of_chart = scroll.target?.as<HTMLElement>()?.id == some("beats")
    if is_of_chart and mouse.is_on_control() { return not lit_beat.is_settled_in_box() }
    not lit_beat.is_in_sight_with_pots()
  }

  task watch_scrolling {
    document.on_wheel(_ => hold_still(), passive: true)
    document.on_scroll(scroll => if is_players(scroll) { hold_still() }, capture: true)
    await sleep(forever)
  }
}
