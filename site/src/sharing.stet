// Copies a link to this page, or shows it if the browser won't.
import browser
import widgets/toasts

pub action share(query: Text, subject: Text) {
  skip if running

  address = "{window.location.origin}{window.location.pathname}?{query}"
  if await Clipboard.write(address) {
    toasts.show("Copied a link to {subject}.", kind: :success)
  } else {
    toasts.show("Copy this link: {address}", duration: 0s)
  }
}
