# Diamonds in the Ice Bucket

This is a game of divided attention. A thief drops a few diamonds into a tray of ice, where they glint once and frost over. The tray swirls, the pieces bump and slide beneath napkins, and when it stops you pick out the jewels. Round by round, you find out how many things you can follow, and how fast.

It's a web page written in Stet. Your rounds, your sittings and the sound setting stay in your browser, and nothing is sent anywhere.

## Run it and play a round

You need Stet, and Node 22.15 or later. Run this in the project's folder, and open http://127.0.0.1:8080.

    stet run

1. Press Enter, or **Drop the diamonds**. The panel says "Watch for the glint" and "3 diamonds at 12 cm/s." Note which three of the 16 pieces glint.
2. Follow them through eight seconds of swirling. When the tray stops, each piece gets a letter, and the panel says "Pick out 3 diamonds".
3. Click one piece for each diamond, or type its letter. If you've lost track, type `a`, `b` and `c`.
4. Press Enter, or **Check my picks**. The panel says how many you found, and your chart says "1 round". Finding them all is a *full score*, and anything less is a *miss*.
5. Press R to watch the replay, or Enter to start the next round. Escape stops a swirl.

The rest of this page gives [the rules](#the-rules), [the known limits](#known-limits), [what's proved and what's only tested](#whats-proved-and-whats-only-tested), and [a map of the code](#the-code).

## The rules

### Practice

A *level* has 1 to 6 diamonds, at 4 to 40 cm/s on a tray that's 40 cm wide. The game suggests each one. It changes the speed until it finds your edge, and then moves on to another number of diamonds. To choose your own, use the − and + buttons or click the chart.

A practice round counts once it's answered, and adds a mark to the chart. It doesn't count if it's stopped, reloaded, or hidden while it moves. Your *limit* for a number of diamonds is the fastest speed at which at least half of your rounds had a full score.

**Clear** asks first, and then forgets every round and every sitting, even one that's under way.

### The replay

The replay shows the real diamonds, and every diamond and pick has a ring and a letter. It lists each *encounter*, where a diamond that you lost came within 2 cm of a cube that you picked.

- The replay slows down at encounters while the **Slow motion** switch is on. The switch starts on, and stays as you set it until a reload.
- If you lost two or more diamonds, you can **follow** one by pressing its button or typing its letter. The same letter again goes back to **All**. The followed diamond stands out on the tray. The list, the timeline's ticks, the pins and the slow motion then have only its encounters, with the numbers that they have under All.
- A replay opens on All, unless it has more than 12 encounters and two or more lost diamonds. Then it follows the alphabetically first of those that has an encounter.
- Neither the switch nor following moves the replay's time, starts it or stops it.
- As the replay plays, the list scrolls to the last row whose time has come, and the page and the focus stay where they are. You can scroll the list yourself until the next row's time comes, and scrubbing doesn't scroll it.

### Taking a round back

If a finger slipped or a blind guess came off, press **Take it back**. It's offered from when your picks are checked until you start another round or reload. It asks no question, there's no redo, and it can't reach an earlier round.

- It removes that one round, once, whatever other tabs have played or cleared. The rounds that remain keep their scores and their order, and the chart in every tab is what it would be without it.
- The panel says that the round was taken back. Its score and replay stay on show, and a replay that's playing carries on.
- The level that it was set at is offered again for a fresh deal, and you can change that as usual. After a reload, the suggestion comes from the rounds that remain. If you've begun a sitting since the round, the sitting's level stays on offer.
- A round that counts in a sitting can't be taken back, and the panel says so. A late answer can be, though its drop stands, and so can the round on the tray once its sitting has been ended early.
- Once Clear has forgotten the round, in any tab, the panel says that there's nothing left to take back.

### Sittings

The practice chart is a rough guide. To find out whether you're improving, press **Measure me** between rounds, and begin a *sitting*.

- A sitting has 24 rounds, with 2, 4 and 6 diamonds in turn. You start each one, and can't choose its level. The chart outlines the next level, and clicking it does nothing.
- Each number of diamonds has its own speed, starting at 24, 16 and 8 cm/s. A full score raises it by 4, and a miss lowers it by 4, within 4 to 40.
- An answered round gets its replay and its mark on the practice chart. After the sitting, practice goes on from the last round that was answered.
- A sitting survives a reload, and is the same in every tab. **End this sitting** asks first, and leaves no result.

A sitting's round is *dropped* if it's stopped, hidden while it moves, or left unanswered by reloading or closing the page. It then gets no practice mark. The first drop is forgiven, and that round is dealt afresh. Each later drop counts as a miss, and the panel says which happened.

A page that has just opened can't tell a reload from a second tab. So an unanswered round is dropped only when you go on with the sitting, and until then the panel says what going on will do. If that was round 24 and its drop counts, going on gives the result. A late answer to a dropped round counts only as practice.

### Results and the history

- A round's *reading* is the speed that it counts at on the practice chart, plus 2 for a full score or minus 2 for a miss, and never below 0. A drop that counts reads 0.
- Each number's result is the mean of its last six readings, to the nearest cm/s, and its range is their lowest and highest. If all six were full scores, it says "at least". If none was, it says "not found", has no range, and counts as 0.
- The *overall* is the mean of the three results, rounded likewise. Beside the previous finished sitting, 5 or more higher is "better", 5 or more lower is "worse", and any other is "about the same".
- The result appears in the tab that finishes the sitting, above the last replay. It stays until that tab starts a round or reloads, or any tab begins a sitting or clears. It then leaves the panel for good, with the words about that sitting's end.
- Between rounds, **History** lists every finished sitting, newest first, and you can choose one to see its result. With two or more, a chart shows the overall from sitting to sitting.
- A sitting's date is when it finished, in your time zone. "Newest" and "previous" go by the order of finishing, whatever the clock said.

### Slow screens

A swirl is held back wherever two pieces would otherwise seem to swap, or a frame comes more than 100 ms after the last. In tests, that costs under 1% of the speed at 24 frames a second or more. At 40 cm/s, a swirl takes about 5% longer at 20 frames a second, and nearly twice as long at 10. Below 10, every round is slowed.

A slowed round counts at the chart's speed that's nearest to its average on the screen, and the panel says so. The average is taken over the 7.4 seconds at full speed, and a freeze in that time counts for its whole length. Under 2 cm/s, a round gets no mark, and a sitting takes its speed as 0. The next level is still suggested from the speed that was set.

### Saving

If the browser won't save, the game goes on in that tab, and a reload goes back to the last save. The rounds since then are lost, and a round that was taken back returns.

Each save that fails brings up a notice in the panel, even after it's been dismissed. The page scrolls to it, except during a round. It goes once the rounds, the sittings and the sound setting are all saved. Each of those is tried again only at its own next change, so a saved practice round doesn't end the notice about a sitting.

If the saved rounds can't be read, the chart starts afresh, and the panel says so until a new round is saved. If the saved sittings can't be read, the history starts afresh, and the panel says so until you begin another. That save copies the old text to the key `logbook.unread` or `sittings.unread`. The two are saved apart, so damage to one doesn't affect the other.

### The window and the sound

- While you're picking, the tray moves only if you scroll or resize the window. If Check my picks is below the foot of the window, the last pick brings it up over the panel's words, and never over the tray.
- A window that's at least 1248 pixels wide and at most 912 high has the practice chart to the left of the tray, where it's in view after a miss. At 1280 by 800, that makes the tray about a quarter smaller.
- If your device asks for less motion, the tray is still until you start a round.
- If the browser resets its graphics, as after a driver's crash, the whole picture is drawn again once it's given back.
- With sound on, the audio is woken within the click or key press that starts a round or turns the sound on, since Safari is said to need that.

## Known limits

These are exceptions to the rules above, and other things that could surprise you.

**Tabs and storage**

- A tab that slept while its sitting was ended and another begun can't take its round back.
- A tab whose save failed stays unable to save until a reload, if another tab saves meanwhile. Its notice stays up, and the reload loses what it couldn't save.
- A tab that's left open on an older build can also stop saving, and says so.
- Clear doesn't end the message about unreadable sittings, or copy their text to `sittings.unread`. Beginning a sitting does both. Nor does Clear end the message about unreadable rounds.
- A browser has no lock on its storage. If two tabs change the rounds or a sitting within a few milliseconds of each other, one change can be lost.
- A browser that's killed can lose its last minute of saves, even a result that it has shown.

**Scores and suggestions**

- One full score can set a limit, until more rounds at that speed outvote it, and a blind guess finds a single diamond one time in 16. Once the offer to take that round back has gone, it stays on the chart.
- A player who stops a practice round whenever they lose track will chart only their successes.
- A slow screen can lower the suggestion, since a move to another number of diamonds goes by your limit for that number. After full scores with 4 and then 3 diamonds at 40 cm/s, the suggestion is 4 at 40. If both were slowed to 24, it's 4 at 28.
- One stall can lower a sitting's reading for good. After a freeze of three seconds, a full score at 24 cm/s counts at 16.
- A round that's moving while the browser resets its graphics carries on unseen, and counts as usual, even in a sitting.

**Keys and screens**

- Enter doesn't start a round after a click on the timeline or the Slow motion switch, since a control that has the focus keeps Enter for itself.
- With a Russian keyboard layout, the key marked A doesn't pick A.
- A replay isn't held back on a slow screen. At 40 cm/s and 20 frames a second or fewer, two cubes that have no letters can seem to swap in it.
- On a phone, a sitting's result comes between the tray and the Replay button, so the last replay starts mostly out of sight. At 568 by 320, the result itself is scrolled out of view above the replay.
- With a light high-contrast theme, the chart's numbers are pale on white, and the chosen Follow button looks like the others.

**What hasn't been tried**

- Stet's pages are experimental. This one has been tried only in Chromium, and never in Safari or on a real phone. Nobody has listened to its sounds.
- At 568 by 320, a tap on Check my picks once did nothing. The page used to jump at the last pick, which may have been why, but that wasn't confirmed.

## What's proved and what's only tested

A proof covers every input, and a test covers only those that it tries.

    stet prove             # proves the claims
    stet test --scripts    # runs the tests, which need Chromium and Python 3.10 or later

### The tray plays fair

A whole swirl is worked out first, as a *film*, by physics that's never told which pieces are diamonds. The round and the replay both play that film. A *scene* lists what's on the tray at one instant, and the canvas is painted from it. All of this holds in a sitting too, since its rounds are dealt and answered by the same two functions, though the tray's tests play practice rounds.

**The number of diamonds never changes.**

- It's proved that a round always has its level's number of diamonds, and that nothing done to it changes which they are. No cube looks like a diamond in a scene, at the drop or in the replay.
- It's only tested that every diamond is shown at the drop and in the replay, and that the replay's rings and letters are on the right pieces.

**Pieces never exchange identities, even while hidden.**

- It's proved that every frame has the same 16 pieces on the tray. From one frame to the next, the piece that's nearest to where one was is that same piece. That also holds for each step that a round takes on the screen, however slow the screen is. A round's scene has every piece and napkin where the film has it.
- It's only tested that the page takes one step for each frame that it paints, and that the canvas matches the film at the drop, at each second of a swirl and at the stop.

**Diamonds and ice move by the same rules.**

- It's proved that the film depends only on the speed and the swirl's seed, and not on which pieces are diamonds or how many.
- It's only tested that the pieces together average within 2% of the stated speed, from the first second to the eighth. One piece's average is within 5% on twelve fixed swirls, but at 4 cm/s it can be 9% off. It's also only tested that any piece is about as likely as another to be a diamond, and that each round gets fresh seeds.

**Diamonds and ice look the same.**

- It's proved that, from the first movement to the answer, a round's scene is the same whichever pieces are diamonds, and the painter is handed no other. In that time no view, handler or sound can ask the round which they are. Only starting and checking a round can deal or answer one, and no replay exists before the answer.
- It's only tested that the diamonds glint once and have frosted over before anything moves, and that the page doesn't remember them from the drop. For that, one swirl is played with two sets of diamonds, and the words, markup, layout, sounds and a sample of pixels are compared.

**No answer is asked for until every piece is uncovered and separate.**

- It's proved that picks are taken only on the film's last frame, where every piece has a letter. Its scene has the pieces' middles at least 56 mm from each other, which leaves more than 2 cm between them, and 90 mm from the middle of any napkin.
- It's only tested that such a frame comes within three seconds of the swirl's end, that a napkin can't touch a piece from 90 mm, and that no two pieces share a letter. It's also only tested that the question and the buttons don't appear sooner, that each button lies over its piece, and that the notice of a failed save doesn't cover the tray.

### The other rules

- **Answers.** It's proved that an answer has one pick for each diamond, is final, and scores full exactly when they're all right. Only checking the picks records a round. The count in a lower score is only tested.
- **Limits.** The rule for a limit is proved, and so is that Clear needs a yes. The chart and its "You can follow" sentence are only tested.
- **Suggestions.** It's proved that after a miss the suggestion is slower, or has fewer diamonds, or is 1 diamond at 4 cm/s. After a full score it's faster, or has more diamonds, or is at 40 cm/s. It adds diamonds only if you've had a full score with the last round's number, at the suggested speed or faster. These all compare the speeds that were set. It's only tested that a steady player's limits are found within 31 rounds.
- **Encounters.** It's proved that they cover just the frames that fit their definition, and that each marks the frame in which its pair was nearest. It's only tested that one approach makes one encounter, and that its gap and napkin are right.
- **Following.** It's proved that only a lost diamond can be followed, which leaves just its encounters, each with its pin and number. So is that a replay with 12 or fewer opens on All. Which diamonds are offered, which one a longer replay opens on, the pins' places, the list, the ticks and the slow motion are only tested.
- **Playing a replay.** It's proved that nothing done to a replay changes its round or score, that its scene has every piece where the film has it, and that following leaves its playback alone. It's only tested that the switch does too, and that a replay never leaps.
- **Taking back.** Each round is saved with a random id, though older ones have none. It's proved that one round goes if any has the id, that the others stay as they were, and that a second try finds nothing unless the id was shared. So is that nothing goes while the tab has its round noted as counting in a sitting. It's only tested that ids are new, that a tab uses its own and notes its round rightly, and that no sitting changes. So are the offer, the level that's offered again, the chart and the replay.
- **Sittings.** The number, order and levels of a sitting's rounds are proved, even for one that's read from storage. So is that ending one early takes a yes and adds no result. It's only tested that the tray plays the sitting's level.
- **Drops.** All tabs share one *diary* of sittings. It's proved to take one answer or drop for the round that it's waiting for, to ignore any other, to drop an unanswered round when the next is dealt, and to forgive only the first drop. It's only tested that the page gives each deal a new id and tells the diary what becomes of it, through reloads and in two tabs.
- **Results.** The readings, results, ranges, overall and margin of 5 are proved, from each sitting's own rounds. So is that playing, beginning or ending a sitting never changes a finished one, and that the history has each once, in order, paired with the one before. The number of drops, which way round the pair is compared, and the charts are only tested.
- **A result on the panel.** It's proved that the diary calls a result fresh when its sitting finishes, and never again once another has begun. Which tab shows it, and that starting a round sends it away for good, are only tested.
- **Slow screens.** It's proved that a swirl is held back only for the two reasons given, never stalls, and counts at the nearest speed, going by the times that the browser gives its frames. It's only tested that the page hands the round each gap that it measures, with gaps of up to a second.
- **Saving.** It's proved that only two functions save anything, and that each then reports to the notice. It's only tested that each change is saved, that the report is right, and that the notice behaves as described.

The panel's words are only tested, and so are the rules about the window and the sound. Page tests play whole rounds by pointer and by keyboard, and a whole sitting by pointer. They read back the words, the charts, the list's scrolling, the canvas's pixels and the sounds that are asked for. test/graphics_reset.py crashes Chromium's graphics process under the built page, on the still tray, in a swirl, in mid-pick and in a paused replay.

### Where the proofs stop

- **They rest on three checks that run in every round,** and nothing is proved of the physics. A move that it proposes is dropped if it's a jump, or leads into another piece or off the tray. Filming goes on until a frame is clear. Each step on the screen is shortened until no piece is in doubt.
- **They end at the scene,** which is measured on the tray. Converting its places to millimeters, turning the cubes, leaning the tray and all of the painting are outside them. The rule for steps on the screen doesn't cover the replay, or the tray that idles between rounds.
- **The diamonds are kept by round.stet.** Each of its methods that tells makes its callers prove that it's the time to ask, and a new one would need the same `proved require`. The two functions that start and check a round, in game.stet, are trusted not to pass on what they could learn. Someone with the browser's debugger can still look.
- **They don't guard the storage itself.** The rules about recording, taking back, ending early and Clear are proved of the functions that do those jobs. It's only tested that nothing else changes your saved rounds or sittings.
- **They're about calls that return,** and those about the page assume Stet's experimental model of pages.

## The code

It's all in site/src. `stet run --watch` rebuilds the page as you edit, and `stet release` writes the site to site/dist.

- rules/ has no vars or views, and holds nearly every claim. Start with layout.stet, film.stet and round.stet, and for sittings with sitting.stet, diary.stet and report.stet. The claims about the whole page are in app.stet.
- game.stet runs the round on the tray, and own_round.stet lists the states of what that round counts for.
- progress.stet, measuring.stet and sound.stet hold the saved rounds, sittings and sound setting, and they all save through saving.stet.
- paint/ draws a scene on the 2D canvas, views/ has the markup, and keys.stet has the keyboard.
- player.tests has the steps that the page tests share.

Of Stet's parts, the page uses the look, icons, notices, dialog, tooltips and shortcuts, and extra/data_table for the history. It leaves out toasts, since a notice belongs in the panel and shouldn't pop up beside a moving tray. The notice of a failed save is the page's own, since Stet's doesn't come back once it's dismissed. The encounters aren't a table, since they're a list of buttons in order of time, with no columns to sort and one choice that filters the tray as well. That choice is the look's segmented buttons, and not tabs, since it has no panel of its own.
