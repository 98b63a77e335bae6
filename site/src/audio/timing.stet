// Sounds start by the audio clock, and are shown by the page's. The two are tied by their "origin",
// the time on the page's clock at which the audio clock's zero would have reached the ear.

// The audio clock ticks coarsely, so reports of the origin wander by up to this much.
pub const max_drift = 30ms

// Reports are taken at least this far apart, so at most five come within a misreport of 200 ms.
pub const report_gap = 50ms

// This many outvote those five, and take about half a second.
const quorum = 11

// `doubts` has the reports since the last one that agreed with `trusted`.
pub type Origin { pub readonly trusted: Duration, doubts: List<Duration> = [] }

pub fn Origin.new(first_report: Duration) -> Origin { Origin { trusted: first_report } }

pub fn Origin.weigh(edit self, report: Duration) {
  if (report - @trusted).abs() <= max_drift { @doubts.clear() } else { @doubts.push(report) }
  if @doubts.size == quorum {
    @trusted = @doubts.sorted()[quorum / 2]
    @doubts.clear()
  }
}

// When a beat starts on the audio clock, and when it's shown on the page's.
pub data Slot { start: Duration, due: Duration }

// Half a beat at the fastest tempo. Two beats that were much closer would be heard as one.
const shortest_gap = 100ms

pub fn slot_after(last: Slot?, wanted: Duration, origin: Duration) -> Slot {
  // Whatever the origin, a beat is both heard and shown well after the one before it.
  claim if last is some(before) {
    result.start >= before.start + 100ms and result.due >= before.due + 50ms
  }

  // The origin never moves its sound. Only the beat before can, by being too close.
  claim result.start == wanted or (last is some(before) and wanted < before.start + 100ms)

  before = last else return Slot { start: wanted, due: wanted + origin }
  gap = max(wanted - before.start, shortest_gap)
  start = max(wanted, before.start + shortest_gap)

  // When the lag shrinks, the picture catches up at double speed, so that it skips no beat.
  Slot { start, due: max(start + origin, before.due + gap / 2) }
}
