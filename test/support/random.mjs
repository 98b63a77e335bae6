// Draws that are the same on every run. For others, set SEED.
let seed = Number(process.env.SEED ?? 1)
export const below = limit => (seed = seed * 48271 % 2147483647) % limit
export const oneOf = choices => choices[below(choices.length)]
