# Diamonds in the Ice Bucket

A game of divided attention. A thief drops a few diamonds into a tray of ice, where they glint once and frost over. The tray swirls, the pieces bump and slide beneath napkins, and when it stops you pick out the jewels. How many can you follow, and how fast?

It's a web page written in Stet, whose pages are experimental. It has been tried only in Chromium, so Safari is untried.

    stet run --watch    # serves it at http://127.0.0.1:8080, and needs Node 22.15 or later
    stet test           # runs the tests, of which the page's need Chromium
    stet prove          # proves the claims
    stet release        # writes the site to site/dist

## How to play

1. Press **Drop the diamonds**, and note which of the 16 pieces glint.
2. Follow them through eight seconds of swirling.
3. Click one piece for each diamond, or type its letter, and press **Check my picks**.
4. Watch the **replay**. It shows the real diamonds, and slows down wherever one that you lost came within 2 cm of a cube that you picked.
5. Play on. Each round adds a mark to a chart of speed against the number of diamonds.

The game suggests each level. It changes the speed until it finds your edge, and then moves on to another number of diamonds. To choose your own, use the − and + buttons or click the chart. There are 1 to 6 diamonds, at 4 to 40 cm/s on a tray that's 40 cm wide.

Enter starts a round or checks your picks, Escape stops a swirl, and R plays the replay.

While you're picking, the tray moves only if you scroll or resize the window. If **Check my picks** is below the foot of the window, the last pick brings it up over the panel's words, and never over the tray.

### Reading a replay

- If you lost two or more diamonds, you can **follow** one of them, or **All**. Press its button or type its letter, and type the letter again to go back to All.
- The followed diamond stands out on the tray. The list, the timeline's ticks, the pins and the slow motion then have only its encounters, with the numbers that they have under All. Every diamond and pick keeps its ring and letter.
- A replay opens on All, unless it has more than 12 encounters and two or more lost diamonds. Then it opens on the alphabetically first of those that has an encounter.
- The **Slow motion** switch starts on, and stays as you set it until the page is reloaded.
- Neither control moves the replay's time, or starts or stops it.
- As the replay plays, the list scrolls to the last row whose time has come. The page and the focus stay where they are. You can scroll it yourself until the next row's time comes, and scrubbing doesn't scroll it.

### Taking a round back

If a finger slipped or a blind guess came off, press **Take it back**. It's offered once your picks are checked, until you start another round or reload.

- It asks no question. The round is forgotten, so the count of rounds, the marks and the limits are what they would be without it. That's saved, and other tabs show it too.
- It removes that one round, once, and never any other, whatever has been played or cleared in another tab. The rounds that remain keep their scores and their order.
- The level that the round was set at is offered again, for a fresh deal, and you can change it as usual. After a reload, the suggestion comes from the rounds that remain.
- The panel says that the round was taken back. Its score and replay stay on show, and a replay that's playing carries on. There's no redo, and no reaching back to an earlier round.
- **A round that counts in a sitting can't be taken back,** and the panel says so. A sitting's rules come first: no round that was dealt goes uncounted, and a result never changes. The round keeps its practice mark too.
- A late answer counts only as practice, so it can be taken back, though its drop stands. So can the round on the tray once its sitting has been ended early.
- If you begin a sitting with a practice round still on the tray, you can take that round back. The sitting's level stays on offer.
- Once **Clear** has forgotten the round, in any tab, the panel says that there's nothing left to take back.
- If the browser won't save, the panel says so, and a round that had been saved comes back after a reload.

## Measure me

The rounds above are practice, and their chart is a rough guide. To find out whether you're improving, press **Measure me** between rounds, and begin a *sitting*.

- A sitting has 24 rounds, with 2, 4 and 6 diamonds in turn. You start each one, and can't choose its level.
- Each number of diamonds has its own speed, starting at 24, 16 and 8 cm/s. A full score raises it by 4, and a miss lowers it by 4, within 4 to 40.
- An answered round gets its replay and its mark on the practice chart, and can't be taken back.
- A sitting survives a reload, and is the same in every tab. **End this sitting** asks first, and leaves no result.

### Dropped rounds

- A round is *dropped* if it's stopped, hidden while it moves, or left unanswered by reloading or closing the page. It gets no practice mark.
- A sitting's first drop is forgiven, and that round is dealt afresh. Each later drop counts as a miss. The panel says which happened.
- Opening a second tab while picking drops nothing. Going on with the sitting there drops the unanswered round, and a late answer to it counts only as practice.

### The result and the history

- A round's *reading* is the speed that it counts at on the practice chart, plus 2 for a full score or minus 2 for a miss, and never below 0. A drop that counts reads 0.
- Each number's result is the mean of its last six readings, to the nearest cm/s, and its range is their lowest and highest. If all six were full scores, it says "at least". If none was, it says "not found", has no range, and counts as 0.
- The *overall* is the mean of the three results, rounded likewise. Beside the previous finished sitting, 5 or more higher is "better", 5 or more lower is "worse", and any other is "about the same".
- Between rounds, **History** lists every finished sitting, newest first. Choose one to see its result. With two or more, a chart shows the overall from sitting to sitting.
- **Clear** forgets the sittings along with the rounds, even one that's under way.

### Choices that the ticket left open

- A page that has just opened can't tell a reload from a second tab. So an unanswered round is dropped when you go on, and until then the panel says what going on will do. If that was round 24 and its drop counts, going on gives the result.
- A round that was shown at under 2 cm/s has no practice mark, so its speed is taken as 0. It reads 2 for a full score, and 0 for a miss.
- The result appears in the tab that finishes the sitting, above the last replay, and stays until that tab starts a round or any tab begins a sitting. It then leaves the panel for good, with the words about that sitting's end. After a reload, and in other tabs, it's in the history.
- A sitting's date is when it finished, in your time zone. "Newest" and "previous" go by the order of finishing, whatever the clock said.
- During a sitting, the practice chart outlines the sitting's next level, and clicking it does nothing. Afterwards, practice goes on from the last round that was answered.
- If the saved sittings can't be read, the panel says so until you begin another or press Clear. That copies the old text to the key `sittings.unread`. The practice rounds are saved apart, and aren't affected.
- If the browser won't save, the panel says so and the sitting goes on in that tab. A reload then goes back to the last save, and the rounds since are lost.
- A window that's at least 1248 pixels wide and at most 912 high has the practice chart to the left of the tray, where it's in view after a miss. At 1280 by 800, that makes the tray about a quarter smaller than it would be.

## Choices that the brief left open

- Your *limit* for a number of diamonds is the fastest speed at which you found them all in at least half of your rounds. One full score can set it, until more rounds at that speed outvote it, though a blind guess finds a single diamond one time in 16.
- Pieces are *separate* when their middles are 56 mm apart, which leaves more than 2 cm between them.
- A practice round counts once it's answered, unless it's taken back. One that's stopped, reloaded, or hidden in another tab while it moves doesn't count, so a player who stops whenever they lose track will chart only their successes.
- On a slow screen, the swirl is held back wherever two pieces would otherwise seem to swap. At 24 frames a second or more, that costs under 1% of the speed in tests. At 40 cm/s a swirl takes about 5% longer at 20 frames a second, and nearly twice as long at 10. Below 10, every round is slowed. A slowed round counts at the chart's speed that's nearest to its average on the screen, and its result says so. The average is taken over the 7.4 seconds at full speed. A freeze in that time lowers it too, and under 2 cm/s a round gets no mark. The next level is still suggested from the speed that was set.
- A replay isn't held back on a slow screen. At 40 cm/s and 20 frames a second or fewer, two pieces can seem to swap in it. Every diamond and every pick carries its letter there, so only the other cubes can be mixed up.
- Your rounds, your sittings and the sound setting are kept in this browser, and nothing is sent anywhere.
- Each save that fails brings up a notice in the panel, even after it's been dismissed. The page scrolls to it, except during a round. It goes once the rounds, the sittings and the sound setting are all saved. Each of those is tried again only at its own next change, so a saved practice round doesn't end the notice about a sitting.
- If the saved rounds can't be read, the chart starts afresh, and the panel says so until a new round is saved. That save copies the old text to the key `logbook.unread`.
- With sound on, the audio is started or woken within the click or key press that starts a round, or that turns sound on. Safari is said to need that, but it's untried.
- If the browser resets its graphics, as after a driver's crash, the whole picture is drawn again once it's given back. That has a limit: a round that's moving carries on meanwhile, unseen, and counts as usual, even in a sitting.
- If your device asks for less motion, the tray is still until you start a round.

## The rules, and how they're kept

A whole swirl is worked out first, as a *film*, by physics that's never told which pieces are diamonds. The round and the replay both play that film. A *scene* lists what's on the tray at one instant, and the canvas is painted from it.

| Rule | What's proved | What's only tested |
|-|-|-|
| The number of diamonds never changes. | A round always has its level's number of diamonds, and nothing that's done to it changes which they are. No cube looks like a diamond in a scene, at the drop or in the replay. | That every diamond is shown at the drop and in the replay, and that the replay's rings and letters are on the right pieces. |
| Pieces never exchange identities, even while hidden. | Every frame of the film has the same 16 pieces on the tray. From one to the next, the piece that's nearest to where one was is that same piece. That also holds for each step that a round takes on the screen, however slow the screen is. A round's scene has every piece and napkin where the film has it. | That the page takes one step for each frame that it paints, and that the canvas matches the film at the drop, at each second of a swirl and at the stop. |
| Diamonds and ice move by the same rules. | The film depends only on the speed and the swirl's seed, and not on which pieces are diamonds or how many. | That the pieces together average within 2% of the stated speed, from the first second to the eighth. One piece's average is within 5% on twelve fixed swirls, but at 4 cm/s it can be 9% off. That any piece is about as likely as another to be a diamond, and that each round gets fresh seeds. |
| Diamonds and ice look the same. | From the first movement to the answer, a round's scene is the same whichever pieces are diamonds, and the painter is handed no other. In that time no view, handler or sound can ask the round which they are, and only starting and checking a round can deal or answer one. No replay exists before the answer. | That the diamonds glint once and have frosted over before anything moves. That the page doesn't remember them from the drop: one swirl is played with two sets of diamonds, and the words, markup, layout, sounds and a sample of pixels are compared. |
| No answer is asked for until every piece is uncovered and separate. | Picks are taken only on the film's last frame. Its scene has the pieces at least 56 mm from each other, and 90 mm from the middle of any napkin. Every piece has a letter to pick it by. | That such a frame comes, within three seconds of the swirl's end. That a napkin can't touch a piece from 90 mm. That no two pieces share a letter. That the question and the buttons don't appear sooner, that each button lies over its piece, that the tray stays put while you pick, and that a notice of a failed save doesn't cover the tray. |

These are proved too:

- A swirl is held back only when two pieces would otherwise seem to swap, or when a frame comes more than 100 ms after the last. It never stalls.
- A slowed round counts at the chart's speed that's nearest to its average, going by the times that the browser gives its frames. A freeze at full speed counts for its whole length, however long. That the page hands the round each gap that it measures is only tested, with gaps of up to a second.
- An answer has exactly one pick for each diamond, and it's final. The score is full exactly when every diamond was picked. The count in a lower score is only tested.
- Under All, a replay's encounters cover every frame in which a lost diamond was within 2 cm of a wrongly picked cube, and no other, and each marks the frame in which its pair was nearest. That one approach makes one encounter is only tested, as are the gap and the napkin that it reports.
- Only a lost diamond can be followed. Following one leaves all of its encounters and no others, each with a pin and the number that it has under All. Which diamonds are offered is only tested. So are the pins' places, and that the list, the ticks and the slow motion keep to those encounters.
- A replay with 12 encounters or fewer opens on All. Which diamond a longer one opens on is only tested.
- Nothing that's done to a replay changes its round or its score, and its scene has every piece where the round's film has it at that time. Following a diamond doesn't move the replay's time, start it or stop it. That the slow motion switch doesn't either is only tested, as is that a replay never leaps.
- A limit is the fastest speed, as it was shown, at which you found every diamond in at least half of your rounds, and at least once. Saving the rounds is only tested, as are the chart and its "You can follow" sentence.
- Only checking the picks records a round, and **Clear** acts only after a yes.
- Only five functions save anything, and each then reports to the notice. That the report is right, and that the notice appears, comes back and goes, is only tested.
- After a miss, the suggested level is slower, or has fewer diamonds, or is 1 diamond at 4 cm/s. After a full score it's faster, or has more diamonds, or is at 40 cm/s. It adds diamonds only if you've had a full score with the last round's number, at the suggested speed or faster. All of this goes by the speeds that were set, even on a slow screen. That the suggestions find a steady player's limits within 31 rounds is only tested.

### The rules of taking back

Each round is saved with a random id, and a tab takes back its own round by that id. Older rounds have none.

| Rule | What's proved | What's only tested |
|-|-|-|
| Taking back removes that one round, once, and never any other. | If a saved round has the id, exactly one round goes, and otherwise nothing changes. If no other round shares the id, a second try finds nothing to take. | That each round gets a new id, and that the page takes back its own, after play or a Clear in another tab, even one that it hasn't heard of. |
| The rounds that remain keep their scores and their order. | Every round with another id, or with none, is left as it was, in the same order. | That the change is saved, and what the chart then shows. |
| A round that counts in a sitting can't be taken back. | Nothing is taken back while the tab has its round noted as counting in a sitting. | That the tab notes this when it should, and that taking back changes no sitting. |

How long the offer lasts, the level that's offered again, the words, and that the replay carries on are only tested.

### The rules of a sitting

All tabs share one saved *diary* of sittings. It notes each round as it's dealt, and waits for that round's answer or drop.

| Rule | What's proved | What's only tested |
|-|-|-|
| A finished sitting has exactly eight rounds for each number of diamonds. | It has 24, with 2, 4 and 6 diamonds in turn, each set at the speed that the rules above give. That holds for one that's read from storage too. | That the tray plays the level that the diary gives. |
| No round counts twice, and every round that's dealt counts, except the first drop. | The diary takes one answer or drop for the round that it's waiting for, and ignores any other. Dealing a new round drops one that's still unanswered. The first drop is forgiven, and each later one counts. Ending a sitting early takes a yes, and adds no result to the diary. | That the page tells the diary when a round is dealt, answered, stopped or hidden, gives each round a new id, and saves each change, through reloads and in two tabs. What the panel says of a drop. |
| Results come from a sitting's own rounds, and never change. | Playing, beginning or ending a sitting never changes or removes a finished one. The readings, results, ranges and overall are as given above, from that sitting's rounds alone. The history has each finished sitting once, newest first, paired with the one before it. It takes 5 cm/s to be better or worse. | The number of drops, which way round the pair is compared, and all of the words and charts. |
| A result that has left the panel never comes back to it. | The diary calls a result fresh when its sitting finishes. Beginning another sitting ends that, and nothing that's then done to the diary makes that result fresh again. | That the panel shows only a fresh result, in the tab that finished it, and that starting a round sends it away for good. |
| A sitting's round keeps every rule of the tray. | It's dealt and answered by the same two functions as a practice round, so all that's proved of a round above holds for it. | The tests of the tray play practice rounds. |

A browser has no lock on its storage, so if two tabs change the rounds or a sitting within a few milliseconds of each other, one change can be lost. A browser that's killed can lose its last minute of saves.

### Where the proofs stop

- **They rest on three checks that run in every round.** Nothing is proved of the physics. A move that it proposes is dropped if it's a jump, or leads into another piece or off the tray. Filming goes on until a frame is clear. Each step on the screen is shortened until no piece is in doubt.
- **They end at the scene,** which is measured on the tray. Converting its places to millimeters, turning the cubes, leaning the tray and all of the painting are outside them. The rule for steps on the screen doesn't cover the replay, which can be scrubbed, or the tray that idles between rounds.
- **The diamonds are kept by round.stet.** Each of its methods that tells makes its callers prove that it's the time to ask. A new one would need the same `proved require`. The two functions that start and check a round, in game.stet, are trusted not to pass on what they could learn. Someone with the browser's debugger can still look.
- **They don't guard the storage itself.** The rules about recording, taking back, ending early and **Clear** are proved of the functions that do those jobs. That nothing else changes your saved rounds or sittings is only tested.
- **They're about calls that return,** and those about the page assume Stet's experimental model of pages.

Page tests play whole rounds by pointer and by keyboard, and a whole sitting by pointer, and read back the words, the chart, the list's scrolling and the canvas's pixels, including the replay's letters and what shows through a napkin. They check which sounds are asked for and when the audio is woken, but nobody has listened to it.

test/graphics_reset.py crashes Chromium's graphics process under the built page: on the still tray, in a swirl, in mid-pick and in a paused replay. `stet test --scripts` runs it, and it needs Python 3.10 or later.

## The code

It's all in site/src.

- rules/ has no vars or views, and holds nearly every claim. Start with layout.stet, film.stet and round.stet, and for sittings with sitting.stet, diary.stet and report.stet. The claims about the whole page are in app.stet.
- paint/ draws a scene on the 2D canvas.
- game.stet, progress.stet, measuring.stet, saving.stet, keys.stet and sound.stet hold the state, and views/ has the markup.

Of Stet's parts, the page uses the look, icons, notices, dialog, tooltips and shortcuts, and extra/data_table for the history. It leaves out toasts, since a notice belongs in the panel and shouldn't pop up beside a moving tray. The notice of a failed save is the page's own, since Stet's doesn't come back once it's dismissed. The encounters aren't a table, since they're a list of buttons in order of time, with no columns to sort and one choice that filters the tray as well. That choice is the look's segmented buttons, and not tabs, since it has no panel of its own.
