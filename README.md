# Diamonds in the Ice Bucket

A game of divided attention. A thief drops a few diamonds into a tray of ice, where they glint once and frost over. The tray swirls, the pieces bump and slide beneath napkins, and when it stops you pick out the jewels. How many can you follow, and how fast?

It's a web page written in Stet, whose pages are experimental. It has been tried only in Chromium.

    stet run --watch    # serves it at http://127.0.0.1:8080, and needs Node 22.15 or later
    stet test           # runs the tests, of which the page's need Chromium
    stet prove          # proves the claims
    stet release        # writes the site to site/dist

## How to play

1. Press **Drop the diamonds**, and note which of the 16 pieces glint.
2. Follow them through eight seconds of swirling.
3. Click one piece for each diamond, or type its letter, and press **Check my picks**.
4. Watch the **replay**. It shows the real diamonds, and slows down wherever one that you lost came within 2 cm of a cube that you picked.
5. Play on. Each round adds a mark to a chart of speed against the number of diamonds.

The game suggests each level. It changes the speed until it finds your edge, and then moves on to another number of diamonds. To choose your own, use the − and + buttons or click the chart. There are 1 to 6 diamonds, at 4 to 40 cm/s on a tray that's 40 cm wide.

Enter starts a round or checks your picks, Escape stops a swirl, and R plays the replay.

## Choices that the brief left open

- Your *limit* for a number of diamonds is the fastest speed at which you found them all in at least half of your rounds. One lucky round can set it, until more rounds at that speed outvote it.
- Pieces are *separate* when their middles are 56 mm apart, which leaves more than 2 cm between them.
- A round counts once it's answered. One that's stopped, reloaded, or hidden in another tab while it moves doesn't count.
- Your rounds and the sound setting are kept in this browser, and nothing is sent anywhere.
- If your device asks for less motion, the tray is still until you start a round.

## The rules, and how they're kept

A whole swirl is worked out first, as a *film*, by physics that's never told which pieces are diamonds. The round and the replay both play that film.

| Rule | What's proved | What's only tested |
|-|-|-|
| The number of diamonds never changes. | A round always has its level's number of diamonds. Playing, picking and answering leave the same pieces as diamonds. | That the canvas shows those pieces at the drop and in the replay. |
| Pieces never exchange identities, even while hidden. | Every frame has the same 16 pieces on the tray. From one frame to the next, the piece that's nearest to where one was is that same piece. | That pieces are drawn where the film has them. |
| Diamonds and ice move by the same rules. | The film depends only on the speed and the swirl's seed, and not on which pieces are diamonds or how many. | That every piece keeps within 5% of the stated speed, and that any piece is about as likely as another to be a diamond. |
| Diamonds and ice look the same. | From the first movement to the answer, the scene that's handed to the painter is the same whichever pieces are diamonds. No replay exists before the answer. | The painting, and that the diamonds glint once and have frosted over before anything moves. |
| No answer is asked for until every piece is uncovered and separate. | Picks are taken only on a frame in which all pieces are separate and out of each napkin's reach. That holds because filming goes on until a frame passes this check. | That such a frame comes, within three seconds of the swirl's end, and that a napkin's corners are within its reach. |

These are proved too:

- An answer has exactly one pick for each diamond, and it's final. The score is full exactly when every diamond was picked.
- The replay's list covers every frame in which a lost diamond was within 2 cm of a wrongly picked cube, and no other. The moment, the gap and the napkin that it reports for each encounter are only tested.
- A limit is the fastest speed that's within your reach, and you've found every diamond at it at least once. Counting "at least half", saving the rounds and drawing the chart are only tested.
- After a miss, the suggested level is slower or has fewer diamonds, unless it's the easiest of all. After a full score it's faster or has more diamonds, unless it's at the top speed. That this finds a steady player's limits in 20 rounds is tested, on four such players.

The proofs are about calls that return. The claims measure distance with the same small functions as the code, and those are only tested. Page tests play whole rounds by pointer and by keyboard, and read back the words, the chart and the canvas's pixels. They check which sounds are asked for, but nobody has listened to them.

## The code

It's all in site/src.

- rules/ has no vars or views, and holds every claim. Start with layout.stet, film.stet and round.stet.
- paint/ draws a scene on the 2D canvas.
- game.stet, progress.stet, keys.stet and sound.stet hold the state, and views/ has the markup.

Of Stet's parts, the page uses the look, icons, dialog, tooltips and shortcuts. It leaves out toasts, since a notice belongs in the status line and shouldn't pop up beside a moving tray. It leaves out extra/data_table too, since the encounters are a short list of buttons in order of time, with nothing to sort or filter.
