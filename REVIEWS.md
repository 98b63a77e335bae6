# Reviews

## 2027-01-08, at 571fbeb

**No bug found.** I used the built page in Chromium. Nobody has listened to it, or tried another browser or a real phone.

### What I tried

- **Challenges.** All 200 pars match a separate search. In each, 340 pixels wide, three hints reach par, three Undos give the opening pots, the best stays, and nothing scrolls sideways.
- **The chart and the score** match a separate model for 42 links, among them the 280-beat cycle and three words of one length.
- **Undo.** 900 random clicks and runs of keys during play, over four puzzles and four challenges, match a plain model. I also tried leaving a chooser's open list by Enter, Escape and Tab.
- **Sound.** Over the longest cycle at 300 a minute, Web Audio was given three plops on each beat, and a chord just where the chart has a word. 150 nudges and then 150 Undos cut off, doubled and skipped no beat. In one run of four, on a busy machine, 4 beats of 213 were set 30 ms early by the audio clock. I couldn't repeat that.
- **Saves.** Full, blocked and damaged storage, and another tab's change while this one was frozen or had been left and come back to.
- **Input.** Damaged and mixed links, refused and half-typed words, suggestions, shortcut keys in fields, and double clicks and taps.

### For the owner to decide

I saw each of these. None breaks a written rule, but each could cost a player something. The worst is first.

1. **A hint that's pressed by mistake marks medals for good, even after Undo.** In challenge 3, press Hint and Undo, and then reach par by hand with LOBSTER 1, LAGOON 1, NET 3. All three medals say "hinted". README.md chose that, though the ticket asks for "just as it was". The mistake is easy in puzzles, where Hint often appears just where Next puzzle was. A double click is ignored, but two separate clicks there used a hint in 9 of the 16 puzzles that I went on to.
2. **One nudge to a friend's pots, and a reload, loses your own.** Type ZED on the left, open `/?pots=hot.1-lava.1-steam.1`, move a pot, press Undo once, and reload. The friend's pots are saved, Undo is off, and ZED is gone. Your best is kept.
3. **One damaged entry hides every challenge's best and medals, with no warning.** Earn gold in challenge 1, begin challenge 2, and change `tea` to `t3a` in the saved `challenges`. Challenge 1 then says "No medal". The next change moves the old save to `challenges.unread`, which the page never offers back. I could cause this only by editing the save.
4. **On a short laptop screen, reaching par moves the controls from under the pointer.** In a window of 1366 by 657, open `/?challenge=1` and click the right pot's later arrow twice, about half a second apart. The first click reaches par, and play scrolls the page by 43 pixels. The second lands on the slider, and sets the tempo to 130. Undo slides away likewise when it brings back a solution.
5. **A drawn puzzle that's solved can't be opened again,** so its pots and its Undo are out of reach once you leave it. Solve 13, go to 1, and press More, which opens 14.
6. **Two tabs that save at the same instant can lose a change,** even in different challenges. Scripted clicks in the same millisecond lost one in 19 of 30 tries. A person can't click that fast.
