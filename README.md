# Keep the Group Together

A game in a web page. You're a tour guide with a raised umbrella, and you have to get a line of
tourists across a hotel district to their bus. The revolving doors on the way chop the line into
pieces, and each piece wanders off behind whoever is now in front, after shoes, cake, hats or books.
Loop back and splice them together before the head count. Monday to Saturday have one tour each,
Sunday has 999, and the browser keeps your best times.

It's written in Stet, and drawn in HTML and SVG. Stet's pages are experimental, and this one has
only been tried in Chromium.

    stet run --watch    # serves it at http://127.0.0.1:8080, and needs Node 22.15 or later
    stet test           # with --scripts, it also needs Python 3
    stet prove
    stet release        # writes the site to site/dist

## How to play

| To | Do this |
|-|-|
| Walk, and push a door | Hold the arrow keys or W, A, S and D, or press and hold on the map |
| Send the first tourist to the back of the line | Space |
| Undo the latest send | Backspace |
| Start over, pause, mute, or read the rules | R, P, M or ? |
| Watch the day being played | Press "Show me how" before you set off |

- A compartment holds the number on its door's sign, and the guide counts as one. A door that she's
  in turns only while she pushes. Tourists push a door themselves when she isn't in it.
- The first tourist who doesn't fit leads the rest to the nearest shop of their interest that they
  haven't set off for today. Once they've tried them all, they go to the one nearest the bus. If
  that takes them through a door, it cuts their line too.
- A leader keeps going until they reach their shop, and stops only to wait for a door or to watch
  the umbrella. Tourists jostle each other, but a leader who has been held on one spot for half a
  second pushes through, as far as their next door or their shop.
- Scissors show where the door ahead will cut: green if that leader will come through it, and red if
  not. Sending people to the back changes who leads.
- An undo takes back the latest send that hasn't been undone, however long ago it was. That tourist
  walks to the place right behind the guide, and everyone else keeps their order. Pressing again
  goes on back to the tour's first send, holding the key acts once, and there's no redo. It's
  silent, takes no time and gives none back, and never starts the clock or ends a demonstration.
- An undo does nothing, and its button is disabled, with no send left, in a door, in a
  demonstration, once the tour is over, or while the tourist who was sent is stranded. Earlier sends
  then wait behind that one, since passing over it would move someone unexpected. Starting over or
  picking a day or tour forgets the sends, and pausing keeps them. On a phone the button takes no
  room from the map.
- A leader rejoins, at the end of your line, after about half a second in the pool of light around
  the umbrella. Tall things such as walls, doors, hedges and palms block the view, and water and
  furniture don't. A leader is too dizzy to see for about two seconds after a door, and nobody
  rejoins while either they or the guide is in one. A leader who has spotted the umbrella stands
  still, even at a door.
- With several fingers on the map, the latest that's still down steers. The guide walks round things
  to open ground on her own side of the doors, and to a door that's pressed. She walks straight at
  anything else, even open ground beyond a door, since choosing the door is your job.
- A press that's put on a door, or dragged onto one, means that door. That's anywhere in its
  120-pixel square, on its sign, or on its far doormat. If she can reach it without another door,
  she walks round whatever is in the way, goes in from her own side and pushes it round, and enters
  no other door on the way. While another door lies between, she walks straight at the press.
- A still finger goes on meaning its door as a phone's map scrolls under it, until she's through.
  Then it steers by what's under it. Dragging it off the door, or lifting it, gives the door up, and
  a slip doesn't. A slip is measured from where the press was put, or where its last drag ended. A
  drag ends when it turns back, or rests for 0.15 seconds.
- A press takes the guide through each door once. Where she would only turn back into it, she stands
  still on the side that she came out. To go back, lift and press again, or drag the press to open
  ground on the side that she left, clear of the doormat. Dragging it onto the door takes her
  through again only if she has come round to that side another way. A slip of up to 10 pixels of
  the screen isn't a drag, and nor is a phone's map scrolling under a finger. Each finger is a press
  of its own. One that has pushed a door round, and is held still, won't push it again even if
  another finger leads her back in.
- A tap on a button acts exactly once, however many fingers are on the map, and not at all if the
  button is disabled or the finger slides off it. Sending someone back, undoing and muting leave the
  steering finger in charge. The top bar's other buttons end the steering.
- Starting over, or picking any day, always shows that day's briefing. Hiding it doesn't start the
  clock.
- On any screen from 320 by 256 up, the briefing covers neither the clock nor a button, its own two
  buttons are in view, and a tap on it works no other. A press goes through it to the map, except on
  words that don't fit, which scroll by finger, wheel or keys. A browser that can't tell whether
  they fit lets no press through them on a screen under 600 pixels high. On the smallest screens the
  card may cover the guide and the roster.
- After a click or tap on a button that hides a briefing, starts a demonstration, or opens or
  restarts a tour from a dialog, a press within half a second and 30 pixels of the screen does
  nothing, however long it's held and whatever it lands on. Any other press, and any key, acts at
  once. So a double click sends or undoes twice, and one on "Close", "Got it" or "Carry on" goes on
  to press whatever the dialog was over.
- The clock starts at your first move. You win by reaching the stop with everyone in your line.
  Being in the line is what counts, so a win doesn't wait for its tail. When time is up, only your
  own line is counted, and only if you're at the stop. If you weren't, the result says so.
- The advice to keep holding shows only while you have a door to push, so not as the guide steps
  out, and never in a demonstration. While the finger that steers is one that won't push that door
  again, the advice is to lift and press again.
- A demonstration's banner keeps to the top of the map, clear of the bus. A speech bubble that would
  hide the umbrella goes below its speaker. A thought bubble may overlap the umbrella.

## Limits

- A double click on "Close" or "Got it" can start the clock, since its second press lands on the map.
- On a sideways screen under about 520 pixels wide, the top bar's last buttons can lie off the page.
- R, P and M go by letter, as their buttons show them, while W, A, S and D go by their place on the
  keyboard. Where a layout puts one of those letters on a walking key, as Colemak does with R, it
  walks, and a layout without them has only the buttons.

## Sunday

- Tours 1 to 999 are all different, and none is locked. A number always gives the same district,
  tourists and times. Tours 1 to 3 have seven tourists, 4 to 9 have nine, and the rest twelve.
- A district has three or four doors, each for two to five people. Every shop and all open ground
  can be reached, and each tourist has a shop on the bus's side of the last door. Nobody can see the
  umbrella from ground that takes a door to reach.
- Two early risers begin as a stranded piece, and from tour 10 there are two such pieces, at
  different shops. Each waits out of the umbrella's view, at a shop of its leader's interest, which
  that leader has then tried. The briefing names them. At least one piece is in a dead end: a place
  with one door, and neither the start nor the stop. So no tour can be won without going back
  through a door.
- The times were set once, and are fixed. Each tour is the first draft for its number that "Show me
  how" then won in 20 seconds or more, and in at most five for each tourist. Three stars were set at
  a quarter longer than that took, to the nearest second. A demonstration's time may move with the
  rules of walking, but it always earns three stars. As on other days, two stars take half as long
  again, rounded down. The bus leaves at twice the three-star time.
- Sunday's card opens the lowest tour not yet won, or else tour 1. So does "On to Sunday" after
  Saturday's win, and so does opening the page with the other six days won. "Next tour" opens the
  one that's one higher, won or not, and starting over keeps the number.
- The field beside the card takes the digits of a number, ignoring outer spaces and leading zeros.
  Anything else, even a plus sign, gets "Pick a tour from 1 to 999." Typing there never steers or
  runs a command.
- Each tour has its own best time and stars. Sunday's card totals them, apart from the week's 18.

## The rules that it keeps

These rules are **proved**, for every input. A *step* is one tick of the game, a frame long or less.

- **Every tourist is in exactly one line,** in exactly one place (`party.stet`).
- **Nobody follows their own follower,** directly or through other people (`party.stet`).
- **No compartment carries more people than its door's number** (`party.stet` and `tour.stet`). That
  counts those who have boarded it. That they stand inside it, and nobody else does, is only tested.
- **A stranded line rejoins only if its leader has a clear view of the umbrella** (`tour.stet` and
  `sight.stet`). The leader must be in range and not dizzy, neither they nor the guide may be in a
  door, and nothing tall may lie between them, to the nearest pixel.
- **Buildings, walls, hedges, trees, palms, shops, doors and the bus block the view,** and water,
  furniture and the ground don't (`terrain.stet` and `district.stet`).
- **A leader rejoins after watching the umbrella for long enough, without a break**
  (`step_rules.stet`). Their piece joins the end of the guide's line, whole and in order. If several
  are ready, one joins in each step.
- **A tourist who leads a line out of a door is dizzy for at least two seconds**
  (`step_rules.stet`). That nothing else makes anyone dizzy is only tested.
- **A door takes the front of a line,** as many as its number, and the rest follow the first one
  left behind, in the same order (`step_rules.stet`). It takes a line only if the leader is at the
  door, and hasn't spotted the umbrella. As time passes, only a cut or a rejoining changes a line.
- **A new leader picks a shop of their own interest,** and keeps to it until they rejoin
  (`step_rules.stet` and `errand.stet`). It's the nearest to the door of those that they haven't
  tried, or else the one nearest the bus. That they get there is only tested.
- **Sending someone to the back** moves just the first tourist of the guide's line (`tour.stet`).
  It's refused only in a door, with fewer than two tourists, or once the tour is over.
- **An undo moves one tourist at most** (`tour.stet`). It takes back the latest send that hasn't
  been undone, however old, and puts that tourist right behind the guide. Everyone else keeps their
  line and their order, and the clock doesn't move. It's refused only with no send left, in a door,
  once the tour is over, or while that tourist is stranded. The page also refuses it in a
  demonstration, which is only tested.
- **An undo straight after a send** leaves the whole tour exactly as it was before that send
  (`tour.stet`).
- **A tour ends "all aboard" just when the guide is at the stop with every tourist in her line**
  (`tour.stet` and `head_count.stet`). Otherwise it goes on until time is up, and then comes up
  short if she's at the stop, or misses the bus if she isn't. After that, its ending, its time and
  its lines never change.
- **The head count takes each tourist in the guide's line once,** and nobody else, or nobody at all
  if the bus was missed (`head_count.stet`).
- **Entering a time keeps the better one for that day or Sunday tour,** and changes no other's
  (`records.stet`).
- **Early risers begin as lines of two,** each with its leader at a shop of their interest, which
  counts as tried (`tour.stet`). Which shops those are is only tested.
- **The Sunday tour to win next is the lowest without a time,** or else tour 1 (`records.stet`).

The proofs don't show that the game never crashes, and they rely on these things, which are only
tested:

- **Reading a map:** what each symbol is, the room that it takes, a door's number, and the stop.
- **Measuring:** how far away the umbrella or a shop is, whether a leader is at a door, the range of
  165 pixels, and the half second of watching.
- **Using a door:** that a line goes into the door on its way, and comes out only once it's through.
- **The page:** what it draws, what its keys and buttons do, its clock, and which tour it opens.
- **Saving:** that the browser keeps the player's own wins and no others, each under its own tour.

Everything else is **only tested**, including:

- Walking, how the doors turn, and the forecast of a cut.
- Finding the way. Routes are compared with a plain search of each map's text, and a leader with no
  followers is walked from both sides of every door to every shop.
- What each symbol of a map does to eyes and feet, against lists that the tests write out.
- That each day can be won, and within its three-star time. An autopilot plays them all.
- Sunday's districts, dead ends and times. All 999 are checked against their maps' text,
  demonstrated, and finished after erratic play, and a fingerprint shows that none has changed. The
  surveys of routes and steering take six.
- That erratic play never puts too many bodies between two wings of a door, puts anyone in a wall,
  turns the guide's door while she isn't pushing, or leaves a tour that the autopilot can't finish.
  That's tried from 60 fixed seeds and days, and from generated ones at four frame rates. Another
  120 runs have undos in them.
- That a leader keeps going. None spends 1.5 seconds on one spot without a door to wait for or the
  umbrella to watch, in any of that erratic play. Everyone is also left alone after each first door
  of every day and tour, at 30 to 144 frames a second, until each leader has arrived or rejoined.
- That the guide comes to rest at a press on open ground, and takes no door that it only leads past.
- That a new press, held still on a door within her reach or on its sign, takes her through that
  door and into no other on the way. That's tried for every door from every square of ground that
  leads to it, in a large window and on a phone either way up, and with her tourists after erratic
  play.
- That a press which is held still never takes her through a door twice. That's tried with generated
  presses at every door, in a large window and on a phone either way up, and in the large window
  with other fingers coming and going. As they do, the advice is checked against whether the door
  turns.
- That a tap acts once. Every button is tapped beside a held finger, apart from those of a won day's
  result, and two are tapped while other fingers land, move and lift. That's in Chromium's emulation
  of touch, and not on a real phone.
- That a double click does what one click does, on every button of the briefing, the week and a
  result that leads to a tour. The half second and the 30 pixels are tried with a mouse and fingers.
- That the briefing fits. That's tried at 64 sizes, with a mouse and a touch screen, on three tours.
- The page: keys, the pointer and touch, pausing, the briefing, the roster, the clock, the results
  and the records.

Of the sounds, test/first_touch.py listens for one note, and checks that none is held back from a
first touch, which is silent. Another test only checks that a real browser plays a tour with them
on. The game needs sight: its status is in text, but its map isn't described to a screen reader.

## Where things are

All of the code is in site/src.

| | |
|-|-|
| The rules | `party` has the lines, `sight` the view, and `head_count` the ending. `tour` steps them all |
| What's claimed of a step | `step_rules`, whose lemmas are in `proofs/step_rules` |
| Movement | `walking`, `riding`, `rotor`, `routes` and `errand` |
| The week | `days`, `maps`, `cast` and `district`, which reads a map |
| Sunday | `sundays` numbers the tours, which `planner` draws with `sketch`, `floor_plan` and `furnishing`. `timetable` has each one's draft and time, which must never change. An `outing` is a day or a Sunday tour |
| Helping the player | `forecast`, `wording`, `autopilot` and `demonstration` |
| The page's state | `game`, `steering`, `commands` and `sound` |
| The views | `app` has the frame, and `stage` the map, which is made of `scenery` and `scene`. Every button is a `button.Button`, which hears a second finger, and may raise the `shield` against a double click |

The page uses Stet's look, icons, dialog, shortcuts and tooltips. It leaves out toasts, because
advice has to stay for just as long as it's true, and remarks belong beside their speaker. It
leaves out tabs for the days, because the arrow keys would change the day instead of walking. It
leaves out zoomable for a phone's map, because dragging and the arrow keys already steer the guide.
A tour's number is typed in a plain field, since there's no list to choose from.
