# Reviews

## 2027-01-09, after undo (acd56f3)

### One bug: green scissors promise that a piece will come through, and it jams instead

- **Input.** Open Sunday's tour 313 in a 1280 by 800 window. With the mouse, press and hold the
  middle of the door at the far left, at (100, 300) on the map. Let go after seven seconds, when the
  guide is through, and wait.
- **The right answer.** On the way there the advice is "This door will cut the line, but they'll all
  come through." So Luz should bring Mabel, Amir and Zora through, and on to the bookshop. SPEC.md
  has a new leader head for their interest, and README.md makes the scissors green only "if that
  leader will come through".
- **What it did.** Luz jittered at the corner of the pool, within two pixels of (250, 206), until
  the bus left more than 80 seconds later. All that time the roster said "Off to the bookshop". A
  player who waits as advised loses the tour. Going back for her works, at the cost of two more
  trips through the door.
- **Frame rates.** That was in real time. With frames stepped by hand she was still there after 30
  seconds at 60 and 120 frames a second, but got through at 30.
- **Another case.** On tour 93, hold the door at (940, 380). After the same advice, Edith, Kofi and
  Bruno stood beside it for over 20 seconds before they worked free.
- **How often.** It looks like README.md's known fault, but needs no erratic play. I ran the rules
  alone on 14,420 openings: on every day and tour, some sends, one door, and then standing still. In
  28 of them, on 21 tours, a leader was still stuck when the bus left. Tours 93, 308, 313, 370, 418,
  608 and 659 needed no send. In 20,000 erratic runs, 45 had a leader stuck for 12 seconds or more.
  Neither search found it on Monday to Saturday.

### For the owner to decide

README.md names each of these. I tried them, and they're as it says.

- **Undo is refused while the sent tourist is stranded.** On Monday, press Space and hold the right
  arrow for 4.5 seconds. Otto is cut off behind Walt, and Backspace does nothing, though the ticket
  says "however long ago". It keeps SPEC.md's rule about the umbrella. Only "How to play" tells the
  player why the button is disabled.
- **R doesn't start over on every layout.** On Colemak it walks, and on a Russian layout that key
  does nothing.
- **A screen reader gets only "The hotel district" for the map,** so the game needs sight.

### Tried, with no fault

All of this was on the built page in Chromium, with phones emulated.

- SPEC.md's rules, read from the drawing in every frame of random play on the six days and six
  Sunday tours. Nobody was lost or doubled, no compartment was overfull, and each of 32 rejoinings
  came from inside the pool of light.
- Undo against a plain model, over 709 random steps on six tours. Also clicking it twice, pressing
  it by Tab and Enter, tapping it beside a steering finger, and the keys after a focused button is
  disabled.
- The map's size before and after undo was added, at 23 screen sizes. It's unchanged.
- Best times: a slower win, starting over during the count, a reload, damaged records and full
  storage. Also dialogs opened over the count and the result, and 15 odd tour numbers.

## 2027-01-09, a second look (91618f7)

The code hasn't changed since the review above, so its jam and its questions are still open.

### One small bug: on a short screen, the briefing hides buttons that still take a tap

- **Input.** Open Monday on a sideways phone that leaves the page 740 by 280. Tap the top of the
  briefing, just left of its ×.
- **The right answer.** A tap on the card shouldn't work a button that the player can't see. On a
  taller screen, the card leaves the top bar's buttons in view.
- **What it did.** The card covered the clock and all four buttons. The tap went through to Mute,
  and turned a muted game's sound back on.
- **Other sizes.** The buttons are covered at 568 by 270 too, but not at 780 by 304 or 568 by 320.
  At 320 by 256, which is 1280 by 1024 zoomed to 400%, the card's first 101 pixels and its × are
  above the top of the page.

### For the owner to decide

- **A double click starts the clock.** Double-click Monday's "Show me how". The second click lands
  on the map, so the demonstration ends at once and the player's own tour begins. A double click on
  the briefing's × starts the clock too, and one on "On to Tuesday" skips Tuesday's briefing.
  README.md says that hiding a briefing doesn't start the clock, and that picking a day always shows
  it. But each click alone does as it should, and R puts things right.

### Tried, with no fault

On the built page in Chromium, with phones emulated:

- "Show me how" on the six days and all 999 tours, with frames stepped by hand. Each won within its
  three-star time, and none logged an error.
- Every door's sign on the 999 tours. Each is on the map, and nearest to its own door.
- Two tabs. A slower win in the older tab kept the other's best time, muting reached both, and
  leaving a tab paused it. Also the week with everything won.
- Time running out with a piece stranded, at the stop and away from it. Both counts were right, and
  neither saved a time.
- Letting go of the mouse off the map, pausing with it held, Space in a demonstration, turning a
  phone under a held finger, and walking after a click on the roster or a disabled button.

With the rules and the steering run alone, on every day and tour:

- 13,428 runs of random presses and sends, in a large window at 60 and 144 frames a second. The
  guide never stalled on the way to a door or to open ground, and entered no door but the one
  pressed.
- 3,897 runs in the keys' eight directions, with sends and undos. The guide never stuck in a door,
  and no follower lagged for ten seconds. Whenever she faced a door as she went in, the forecast was
  for that door.
