// The steps that studio.mjs can take.
const click = target => ({ target })
const enter = (target, value) => ({ target, value })

export const playOrPause = click(".play")
export const tempo = beatsAMinute => enter("[aria-label=Tempo]", beatsAMinute)
export const word = (seat, text) => enter(`.control.seat-${seat} .pot-word`, text)
export const later = seat => click(`.control.seat-${seat} [aria-label$=later]`)
export const beat = number => ({ target: `#beat-${number}`, picksABeat: true })
export const toTheTop = click("[aria-label='Back to beat 1']")
export const otherGame = click("[role=tab][aria-selected=false]")
export const puzzle = number => click(`.pip:nth-child(${number})`)
export const challenges = click("[role=tab]:nth-child(3)")
export const challenge = number => enter("[aria-label='Challenge number']", number)
export const challengeHint = click("[aria-label=Challenge] footer button:nth-child(1)")
export const challengeBest = click(".best")
export const hintOrNext = click("[aria-label=Puzzle] footer button")
export const undo = click(".undo")
export const startOver = click(".start-over")

// These are the browser's doing. The steps after a stop or a misreport go on while it lasts.
export const outputStops = ms => ({ stopsFor: ms })
export const awayAndBack = ms => ({ leavesFor: ms })
export const deviceSleeps = ms => ({ leavesFor: ms, isUnannounced: true })
export const lagBecomes = ms => ({ newLag: ms })

// The browser says that its output reaches the ear `by` milliseconds later than it does.
export const misreport = (by, ms) => ({ misreportsBy: by, lasts: ms })
