# Reviews

## 2027-01-09, at 1cdbefe

I played the built page in Chromium, with a script that follows the diamonds from what's drawn on the canvas. There are two bugs. Both are small, and neither harms what's already saved.

### Bugs

**1. Ending a sitting early brings back the previous sitting's result, as if it were this one's.**

- Input: finish a sitting. In the same tab, without starting a round, press Measure me, Begin, End this sitting and End it.
- Right answer: no result on the panel. README.md says that a result "stays until another round or sitting starts", and that ending a sitting "leaves no result".
- What it did: the result went at Begin, and came back at End it, with "Your result", "Overall: 17 cm/s" and "That was the sitting's last round." If the finished sitting's round 24 was a drop, the panel also says "The sitting is over. Its result is kept in your history.", just after the question said that there would be none. The same happens if another tab begins the new sitting, plays two rounds and ends it.

**2. A round with a very long freeze gets a mark that it shouldn't, and can set a limit.**

- Input: with nothing saved, choose 2 diamonds at 40 cm/s. In mid-swirl, freeze the page for three minutes without hiding it (I paused it in the debugger). Then find both.
- Right answer: no mark. Its average on the screen was 40 × 7.4 / 187.4 = 1.6 cm/s, and README.md says "A freeze lowers that average too, and under 2 cm/s a round gets no mark."
- What it did: it said "the round counts as 2 diamonds at 4 cm/s", marked the chart, and said "You can follow 2 diamonds at 4 cm/s." Simulated freezes of 150 and 600 seconds gave the same. Those of 2 and 60 seconds were right.

### For the owner to decide

Each of these is deliberate, or near a gap that README.md names, and could hurt a player.

- **A dismissed notice doesn't come back.** With storage full, I dismissed "Your changes couldn't be saved" and played two more rounds. The panel said nothing, and a reload took the chart from 4 rounds to 1.
- **A tab can stay unable to save after there's room again.** One round failed to save, I freed the storage, and a second tab saved a round. The first tab then saved none of its next four rounds, though its notice stayed up, and a reload lost all five. Without the second tab's save, it recovers.
- **One stall lowers a sitting's reading for good.** After a 3-second freeze, a full score at 24 cm/s counted at 16. The panel says so, but a sitting's round can't be taken back.
- **A lucky guess sets a limit once its offer has gone.** With 45 misses of 1 diamond at 4 to 36 cm/s, and one find at 40, the chart says "You can follow 1 diamond at 40 cm/s."
- **A killed browser can lose a result that it has shown.** Killed a second after round 24, it reopened with that round still to play, and no drop.
- **Two tabs that check their picks in the same millisecond lose one round,** five times in five. It took a script to do it.

### What else I tried

- Some 520 random steps in two tabs, against a model of my own: rounds, sittings, stops, reloads, taking back, ending early and Clear. The saved rounds, the sittings' levels and the offer to take back always agreed.
- The proved rules, on the page. Following the nearest piece found all 6 diamonds at 40 cm/s, at 4 to 20 frames a second. In three replays, all 124 encounters and their gaps matched the drawn places. On 10,000 swirls, speeds and stopping times were within README.md's figures.
- 30,000 rounds and 700 sittings loaded in under a second, with the right limits, and the right figures in the rows on show. All of 300 sittings can be scrolled to, on a phone too.
- Saves that were cut short or edited, storage that's full or blocked, leaving by a link and coming Back, keys behind dialogs, and a double tap on Clear. A tab left open on the previous build stops saving and says so, and drops no ids.
- Seven window sizes. At 568 by 320, a finished sitting's result is scrolled out of view above the replay. At that size, the tap on Check my picks also did nothing in 1 of 14 logged rounds, and I didn't find why.

## 2027-01-09, a second review, at 3a53eeb

I played the built page in Chromium, and looked where the review above didn't: scrolling and focus, sleeping tabs, the browser's settings and failures, and long play. There are three more bugs, numbered on from its two. The code hasn't changed since, so those still stand.

### Bugs

**3. On a small screen, the last pick scrolls the tray away, and tapping again to put it back can hand in the answer.**

- Input: at 640 by 360, as on a small phone that's held sideways, start a sitting's round 1. Tap one diamond, and then a cube that's halfway down the screen. A moment later, too slowly for a double tap, tap the same spot to put the cube back.
- Right answer: the tray stays in view, and the cube is put back. The panel says "Sure? You can still choose one again to put it back."
- What it did: at the last pick, the page jumped 217 pixels. That put the whole tray off the screen, and Check my picks under the finger. The second tap answered: "You found 1 of 2" and "A sitting's round can't be taken back." The miss was saved in the sitting.
- It did the same at 568 by 320, and with a mouse at 640 by 360, which is 1280 by 720 zoomed to 200%. Check my picks landed where 1 to 4 of the pieces had been. At 320 by 454, the jump left 8% of the tray's picture in view. At 375 by 553, 667 by 331 and the larger sizes that I tried, the tray stayed in view. The jump may explain the lost tap in the review above, but I didn't confirm that.

**4. After the browser resets its graphics, the tray is gone, and so are the pieces if it's time to pick.**

- Input: with the canvas drawn by the GPU, wait for "Pick out 3 diamonds", and restart Chromium's GPU process, as a graphics driver's crash would. I used DevTools' `Browser.crashGpuProcess`, with SwiftShader as the GPU.
- Right answer: the tray and its pieces are drawn again. The browser told the page that its canvases were restored.
- What it did: eight seconds later, it was still asking for picks on a bare table, with no tray, cubes or napkins, and only 16 letters in navy on dark green. In the next round the pieces were back, but the tray wasn't, so they swirled on the bare table. The panel said nothing of it.

**5. A round can't be taken back after its sitting was ended early, if its tab slept while another sitting began.**

- Input: begin a sitting, answer round 1, and leave for another page in that tab. In a second tab, press End this sitting, End it, Measure me and Begin. Go Back in the first tab, where the round is still on the tray.
- Right answer: Take it back is offered. README.md says that the round on the tray can be taken back "once its sitting has been ended early". A tab that was only hidden does offer it.
- What it did: it said "A sitting's round can't be taken back.", above "Round 1 of 24 is next". A tab that was frozen in the background did the same, unless no new sitting was begun.

### For the owner to decide

- **On a phone, a sitting's last replay starts out of sight.** The result comes between the tray and the Replay button. With that button just in view, 3% of the tray's picture shows at 390 by 664, and 39% at 390 by 800. Pressing it doesn't scroll back.
- **Enter does nothing after a click on the timeline or the Slow motion switch,** though the help says that it starts a round. R still worked from the timeline.
- **With a Russian keyboard layout, the key marked A doesn't pick A.** Caps Lock works, and so does a letter that's on another key, as in Dvorak.
- **With a light high-contrast theme,** the chart's numbers are pale on white, and the chosen Follow button looks like the others. A dark one is fine.
- **A slow screen can lower the suggestion.** After full scores with 4 and then 3 diamonds at 40 cm/s, both slowed to 24, it suggests 4 at 28. Unslowed, it's 4 at 40. That's sensible, but README.md says that the next level is "suggested from the speed that was set".

### What else I tried

- The proved rules, as JavaScript. The 84 tests in rules/ pass with `stet test --js`. In 12 replays with six lost diamonds, following each gave just its own rows and numbers, and all 12 letters were painted.
- 101 rounds in one tab, with no error, and memory steady near 10 MB. Simulated screens of 144 and 360 frames a second. Turning the screen in mid-swirl and while picking, and 60 quick resizes.
- Double taps and clicks on End this sitting, Clear, Measure me and History at six sizes, with the dialog's button under the finger where scrolling could put it there. None acted. Nor does the question about ending a sitting outlast that sitting.
- Clearing the site's data with the page open, a save that's damaged twice (both old texts are kept), and a round that's slowed to no mark and then reloaded.
- Plain HTTP under a host name, three languages and time zones, less motion, no audio, and History by keyboard and at eight widths.
- The sound of a round with 6 diamonds at 40 cm/s, rendered offline, peaks at a third of full scale, so it doesn't clip. I didn't listen to it, and I tried no real phone and no other browser.
