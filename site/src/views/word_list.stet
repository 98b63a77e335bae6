// A button that opens the list of built-in words, in which those that have been heard are lit.
import icons { Icon }
import widgets/dialog
import ../collection
import ../lexicon { capitals }

pub view WordList() {
  var is_open = false
  live words = lexicon.words.keys().map(word => capitals(word))
  live heard_count = @words.count(word => collection.heard.has(word))

  <button class="ghost" aria-label="Word list" on.click={@is_open = true}>
    <Icon name={icons.book_open}/>
    <span class="wide-only">"Word list"</span>
    <span class="badge">"{@heard_count}"</span>
  </button>
  if @is_open {
    <dialog.Dialog class="word-list" aria-label="Built-in words" on.close={@is_open = false}>
      <header>
        <h2>"Built-in words"</h2>
        <button class="ghost icon" aria-label="Close" on.click={@is_open = false}>
          <Icon name={icons.x}/>
        </button>
      </header>
      <p>"Only these {@words.size} words make a chord. You've heard {@heard_count} of them."</p>
      <ul>
        for word in @words {
          <li>
            if collection.heard.has(word) { <mark>{word}</mark> } else { {word} }
          </li>
        }
      </ul>
    </dialog.Dialog>
  }
}
