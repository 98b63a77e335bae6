form { position: relative; display: grid }

/* This floats, since it may appear during a click on a button below, which mustn't move away. */
[role="alert"] { position: absolute; inset: auto 0 calc(100% + 4px); padding: 3px; border-radius: 7px; background: var(--background); text-align: center }

.option { display: flex; flex: 1; justify-content: space-between; align-items: baseline; gap: 12px }
