# Reviews

## 2027-01-08, at 571fbeb

**No bug found.** I used the built page in Chromium. Nobody has listened to it, or tried another browser or a real phone.

### What I tried

- **Challenges.** All 200 pars match a separate search. In each, 340 pixels wide, three hints reach par, three Undos give the opening pots, the best stays, and nothing scrolls sideways.
- **The chart and the score** match a separate model for 42 links, among them the 280-beat cycle and three words of one length.
- **Undo.** 900 random clicks and runs of keys during play, over four puzzles and four challenges, match a plain model. I also tried leaving a chooser's open list by Enter, Escape and Tab.
- **Sound.** Over the longest cycle at 300 a minute, Web Audio was given three plops on each beat, and a chord just where the chart has a word. 150 nudges and then 150 Undos cut off, doubled and skipped no beat. In one run of four, on a busy machine, 4 beats of 213 were set 30 ms early by the audio clock. I couldn't repeat that.
- **Saves.** Full, blocked and damaged storage, and another tab's change while this one was frozen or had been left and come back to.
- **Input.** Damaged and mixed links, refused and half-typed words, suggestions, shortcut keys in fields, and double clicks and taps.

### For the owner to decide

I saw each of these. None breaks a written rule, but each could cost a player something. The worst is first.

1. **A hint that's pressed by mistake marks medals for good, even after Undo.** In challenge 3, press Hint and Undo, and then reach par by hand with LOBSTER 1, LAGOON 1, NET 3. All three medals say "hinted". README.md chose that, though the ticket asks for "just as it was". The mistake is easy in puzzles, where Hint often appears just where Next puzzle was. A double click is ignored, but two separate clicks there used a hint in 9 of the 16 puzzles that I went on to.
2. **One nudge to a friend's pots, and a reload, loses your own.** (Since fixed.) Type ZED on the left, open `/?pots=hot.1-lava.1-steam.1`, move a pot, press Undo once, and reload. The friend's pots are saved, Undo is off, and ZED is gone. Your best is kept.
3. **One damaged entry hides every challenge's best and medals, with no warning.** Earn gold in challenge 1, begin challenge 2, and change `tea` to `t3a` in the saved `challenges`. Challenge 1 then says "No medal". The next change moves the old save to `challenges.unread`, which the page never offers back. I could cause this only by editing the save.
4. **On a short laptop screen, reaching par moves the controls from under the pointer.** (Since fixed.) In a window of 1366 by 657, open `/?challenge=1` and click the right pot's later arrow twice, about half a second apart. The first click reaches par, and play scrolls the page by 43 pixels. The second lands on the slider, and sets the tempo to 130. Undo slides away likewise when it brings back a solution.
5. **A drawn puzzle that's solved can't be opened again,** so its pots and its Undo are out of reach once you leave it. Solve 13, go to 1, and press More, which opens 14.
6. **Two tabs that save at the same instant can lose a change,** even in different challenges. Scripted clicks in the same millisecond lost one in 19 of 30 tries. A person can't click that fast.

## 2027-01-08, at 89b234e

**No bug found.** I used the built page in Chromium, and looked where the review above didn't. Still nobody has listened to it, or tried another browser or a real phone.

### What I tried

- **All 9,999 puzzles,** opened in the browser. A separate search found an answer to each from just what its card shows. Each begins unsolved, and its marks, hits and choosers are right.
- **Free play.** 700 random steps in two tabs, with typing, links, reloads, Surprise me, "Your best" and Undo, match a plain model of the pots, the score, the best and a friend's words.
- **The vocabulary table** matches a separate model through 400 random steps during play, in all three games, sorted by each column.
- **The choosers** show the right words after 150 moves between challenges whose trays share a word.
- **Sound.** Nothing clips with a chord on every beat at 300 a minute, at 16, 44.1 or 96 kHz, or with an arrow key held down in the chart. Mute is silent. Six minutes of the longest cycle kept every beat 200 ms apart, in about 6 MB of heap, so I didn't see the early beats that are noted above. A hidden tab keeps time unless it's muted, and play doesn't rush after a 3-second stall.
- **The browser.** Back to a page that's loaded again, storage cleared by another tab, Share over plain HTTP, composing a word as a phone's keyboard does, changing games with a word half typed, and lists left open during play.

### For the owner to decide

I saw each of these. None breaks a written rule. The worst is first.

1. **Play can scroll Hint under a pointer that's resting on Undo.** (Since fixed.) In a window of 1366 by 730, open `/?challenge=3`, pick LOBSTER on the left, and press Play. Scroll down 120 pixels, point at Undo, wait 5 seconds, and click. The page has scrolled back by 44 pixels, so the click uses a hint, and that challenge's later medals are marked for good. This joins 1 and 4 above, and needs no slip by the player.
2. **Just after a word is picked with the mouse, P changes the pots and doesn't pause.** (Since fixed.) In challenge 1, press Play, pick POT for the middle pot, and press P. The pot becomes PEAT, which is saved, and play goes on. The chooser still has the focus, so R and M go to it too. README.md allows typed letters there, but the help gives the three keys with no exception. Undo puts the word back.
3. **A look at another tab enters a half-typed word.** (Since fixed.) Type VOL on the left, visit another tab, come back, and type CANO and Enter. VOL was saved as you left, and the pot ends up with CANO, and not VOLCANO. On a friend's link, that also saves their pots over your own, as in 2 above.
4. **A slow phone may limp at the opening tempo too.** README.md's example is 300 a minute. With the processor slowed six times, `/?pots=bcfhmprs.1-aeiou.1-tdgnpbw.1` at 150 a minute had beats from 400 to 781 ms apart. Slowed four times it was steady, and the opening pots were steady at both.
5. **In forced colors, as with Windows' high contrast, some things can't be told apart.** Solved, hinted and unsolved puzzles have buttons that look the same, and so do the chart's "scores" and "repeat".
