# Reviews

## 2027-01-09, at 1cdbefe

I played the built page in Chromium, with a script that follows the diamonds from what's drawn on the canvas. There are two bugs. Both are small, and neither harms what's already saved.

### Bugs

**1. Ending a sitting early brings back the previous sitting's result, as if it were this one's.**

- Input: finish a sitting. In the same tab, without starting a round, press Measure me, Begin, End this sitting and End it.
- Right answer: no result on the panel. README.md says that a result "stays until another round or sitting starts", and that ending a sitting "leaves no result".
- What it did: the result went at Begin, and came back at End it, with "Your result", "Overall: 17 cm/s" and "That was the sitting's last round." If the finished sitting's round 24 was a drop, the panel also says "The sitting is over. Its result is kept in your history.", just after the question said that there would be none. The same happens if another tab begins the new sitting, plays two rounds and ends it.

**2. A round with a very long freeze gets a mark that it shouldn't, and can set a limit.**

- Input: with nothing saved, choose 2 diamonds at 40 cm/s. In mid-swirl, freeze the page for three minutes without hiding it (I paused it in the debugger). Then find both.
- Right answer: no mark. Its average on the screen was 40 × 7.4 / 187.4 = 1.6 cm/s, and README.md says "A freeze lowers that average too, and under 2 cm/s a round gets no mark."
- What it did: it said "the round counts as 2 diamonds at 4 cm/s", marked the chart, and said "You can follow 2 diamonds at 4 cm/s." Simulated freezes of 150 and 600 seconds gave the same. Those of 2 and 60 seconds were right.

### For the owner to decide

Each of these is deliberate, or near a gap that README.md names, and could hurt a player.

- **A dismissed notice doesn't come back.** With storage full, I dismissed "Your changes couldn't be saved" and played two more rounds. The panel said nothing, and a reload took the chart from 4 rounds to 1.
- **A tab can stay unable to save after there's room again.** One round failed to save, I freed the storage, and a second tab saved a round. The first tab then saved none of its next four rounds, though its notice stayed up, and a reload lost all five. Without the second tab's save, it recovers.
- **One stall lowers a sitting's reading for good.** After a 3-second freeze, a full score at 24 cm/s counted at 16. The panel says so, but a sitting's round can't be taken back.
- **A lucky guess sets a limit once its offer has gone.** With 45 misses of 1 diamond at 4 to 36 cm/s, and one find at 40, the chart says "You can follow 1 diamond at 40 cm/s."
- **A killed browser can lose a result that it has shown.** Killed a second after round 24, it reopened with that round still to play, and no drop.
- **Two tabs that check their picks in the same millisecond lose one round,** five times in five. It took a script to do it.

### What else I tried

- Some 520 random steps in two tabs, against a model of my own: rounds, sittings, stops, reloads, taking back, ending early and Clear. The saved rounds, the sittings' levels and the offer to take back always agreed.
- The proved rules, on the page. Following the nearest piece found all 6 diamonds at 40 cm/s, at 4 to 20 frames a second. In three replays, all 124 encounters and their gaps matched the drawn places. On 10,000 swirls, speeds and stopping times were within README.md's figures.
- 30,000 rounds and 700 sittings loaded in under a second, with the right limits, and the right figures in the rows on show. All of 300 sittings can be scrolled to, on a phone too.
- Saves that were cut short or edited, storage that's full or blocked, leaving by a link and coming Back, keys behind dialogs, and a double tap on Clear. A tab left open on the previous build stops saving and says so, and drops no ids.
- Seven window sizes. At 568 by 320, a finished sitting's result is scrolled out of view above the replay. At that size, the tap on Check my picks also did nothing in 1 of 14 logged rounds, and I didn't find why.
