// This runs in the page, and watches the sounds that Web Audio is told to start and stop. `starts`
// has the time at which each begins, in milliseconds on the audio clock. One that's stopped in time
// is taken out, and one that's stopped too late is counted in `cutOff`.
export function spyOnSounds() {
  const spy = { context: undefined, starts: new Map(), cutOff: 0, now: () => 1000 * spy.context.currentTime }
  const { start, stop } = AudioBufferSourceNode.prototype
  AudioBufferSourceNode.prototype.start = function (when) {
    spy.context = this.context
    spy.starts.set(this, Math.max(1000 * when, spy.now()))
    start.call(this, when)
  }
  AudioBufferSourceNode.prototype.stop = function () {
    stop.call(this)
    if (spy.starts.get(this) < spy.now()) spy.cutOff++
    else spy.starts.delete(this)
  }

  return spy
}
