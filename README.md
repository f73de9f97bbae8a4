# Keep the Group Together

A game in a web page. You're a tour guide with a raised umbrella, and you have to get a line of
tourists across a hotel district to their bus. The revolving doors on the way chop the line into
pieces, and each piece wanders off behind whoever is now in front, after shoes, cake, hats or books.
Loop back and splice them together before the head count. There are six days of tours, and the
browser keeps your best times.

It's written in Stet, and drawn in HTML and SVG. Stet's pages are experimental, and this one has
only been tried in Chromium.

    stet run --watch    # serves it at http://127.0.0.1:8080, and needs Node 22.15 or later
    stet test
    stet prove
    stet release        # writes the site to site/dist

## How to play

| To | Do this |
|-|-|
| Walk, and push a door | Hold the arrow keys or W, A, S and D, or press and hold on the map |
| Send the first tourist to the back of the line | Space |
| Start over, pause, mute, or read the rules | R, P, M or ? |
| Watch the day being played | Press "Show me how" before you set off |

- A compartment holds the number on its door's sign, and the guide counts as one. A door that she's
  in turns only while she pushes. Tourists push a door themselves when she isn't in it.
- The first tourist who doesn't fit leads the rest to the nearest shop of their interest that they
  haven't set off for today. Once they've tried them all, they go to the one nearest the bus. If
  that takes them through a door, it cuts their line too.
- Scissors show where the door ahead will cut: green if that leader will come through it, and red if
  not. Sending people to the back changes who leads.
- A leader rejoins, at the end of your line, after about half a second in the pool of light around
  the umbrella. Tall things such as walls, doors, hedges and palms block the view, and water and
  furniture don't. A leader is too dizzy to see for about two seconds after a door, and nobody
  rejoins while either they or the guide is in one.
- The clock starts at your first move. You win by reaching the stop with everyone in your line.
  When time is up, only your own line is counted, and only if you're at the stop.

## The rules that it keeps

These are **proved**, for every input:

- **Every tourist is in exactly one line,** in exactly one place (`party.stet`).
- **Nobody follows their own follower,** directly or through other people (`party.stet`).
- **No compartment carries more people than its door's number** (`party.stet`). That's about who has
  boarded. That the bodies on the map stand where the party says is only tested.
- **A door takes the front of a line,** as many as fit, and the rest become one new line in the same
  order, led by the first one left behind (`party.stet`).
- **A stranded line rejoins only if its leader has a clear view of the umbrella** (`tour.stet` and
  `sight.stet`): in range, not dizzy, neither of them in a door, and with no point of the straight
  line between them inside anything tall. Positions are rounded to whole pixels for that last part.
  Reading the walls from a map is only tested, and so is that a leader with a view does rejoin.
- **The shop that's picked for an interest sells that thing** (`errand.stet`). That it's the nearest,
  and that the leader gets there, is only tested.
- **The head count says "all aboard" only if every tourist is in the guide's line**
  (`head_count.stet`).

The proofs are about calls that return. They don't show that the code never panics.

Everything else is **only tested**, including:

- Walking, finding the way, how the doors turn, and the forecast of a cut.
- That each day can be won, and within its three-star time. An autopilot plays them all.
- That erratic play, from 60 fixed seeds and days, never puts too many bodies between two wings of a
  door, puts anyone in a wall, or leaves a tour that the autopilot can't finish.
- The page: keys, the pointer and touch, pausing, the roster, the clock, the results and the records.

No test listens to the sounds. One only checks that a real browser plays a tour with them on. The
game needs sight: its status is in text, but its map isn't described to a screen reader.

## Where things are

All of the code is in site/src.

| | |
|-|-|
| The rules | `party` has the lines, `sight` the view, and `head_count` the ending. `tour` steps them all |
| Movement | `walking`, `riding`, `rotor`, `routes` and `errand` |
| The week | `days`, `maps`, `cast` and `district`, which reads a map |
| Helping the player | `forecast`, `wording` and `autopilot` |
| The page's state | `game`, `steering`, `commands` and `sound` |
| The views | `app` has the frame, and `stage` the map, which is made of `scenery` and `scene` |

The page uses Stet's look, icons, dialog, shortcuts and tooltips. It leaves out toasts, because
advice has to stay for just as long as it's true, and remarks belong over the speaker's head. It
leaves out tabs for the days, because the arrow keys would change the day instead of walking. It
leaves out zoomable for a phone's map, because dragging and the arrow keys already steer the guide.
