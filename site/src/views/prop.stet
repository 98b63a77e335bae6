// Props the page up to the window's foot, or the browser would scroll back as the vocabulary got
// shorter. It shows nothing.
import browser

pub view Prop() {
  var scrolled = 0.0

  task watch_scrolling {
    document.on_scroll(_ => @scrolled = scroll_top())
    await sleep(forever)
  }

  <div class="prop" style.top="{@scrolled}px"></div>
}

// Safari counts a bounce past the page's foot, which mustn't make the page longer.
fn scroll_top() -> F64 {
  root = document.document_element
  min(window.scroll_y.floor(), F64(root.scroll_height - root.client_height))
}
