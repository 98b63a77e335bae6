// The table of the words that the pots spell by accident.
import fields
import extra/data_table
import ../chart { Chart }
import ../lexicon { capitals, letters_of }
import ./timeline { Timeline }

pub data Entry { word: Text, first: Size, times: Size }
pub Entry is fields.Fields

fn entries_of(chart: Chart) -> List<Entry> {
  chart.vocabulary().map(word => {
    beats = chart.beats_of(word)
    Entry { word: capitals(word), first: beats[0], times: beats.size }
  })
}

pub view Vocabulary(chart: Chart, at: Size, on.pick: Size) {
  // One page has room for every word that there is.
  var query = data_table.Query { page_size: lexicon.words.size }
  live columns = [
    data_table.column("word", "Word"),
    data_table.column("first", "When"),
    data_table.column("times", "Times"),
  ]
  live table = data_table.table(
    entries_of(chart),
    entry => entry.word,
    @columns,
    @query,
    default_sort: "first",
    on.query: @query = value,
  )

  <section class="panel">
    <h2>"Accidental vocabulary"</h2>
    <data_table.Table
      table={@table}
      label="Accidental vocabulary"
      class="entries"
      cards={false}
      empty="Only gurgles so far. Try more vowels in the middle pot."
    >
      view cell(entry, field) {
        match field {
          "word" => <button
            class="link word"
            class.now={entry.word == chart.beats[at].text()}
            aria-label="Hear {entry.word}"
            on.click={on.pick(entry.first)}
          >
            {entry.word}
          </button>
          "first" => <When
            beats={chart.beats_of(letters_of(entry.word.lower_ascii()))}
            cycle={chart.beats.size}
            at={at}
          />
          else => "{entry.times}"
        }
      }
    </data_table.Table>
  </section>
}

view When(beats: [Size], cycle: Size, at: Size) {
  live words = beats.map(beat => "beat {beat + 1}").join(", ")

  <div class="when" data-tip={@words}>
    <span class="sr-only">{@words}</span>
    <Timeline cycle={cycle} ticks={beats} at={at}/>
  </div>
}
