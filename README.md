# Keep the Group Together

This is a game in a web page. You're a tour guide with a raised umbrella, and you have to get a line
of tourists across a hotel district to their bus. The revolving doors on the way chop the line into
pieces, and each piece wanders off behind whoever is now in front, after shoes, cake, hats or books.
You loop back and splice them together before the head count. Monday to Saturday have one tour each,
Sunday has 999, and the browser keeps your best times.

It's written in Stet, and drawn in HTML and SVG.

## Your first tour

You need Stet, and Node 22.15 or later. Run this in the project's folder:

    stet run --watch

Open http://127.0.0.1:8080 in a large window. The first time, it shows Monday.

1. Press Space. That starts the clock and sends Otto to the back, so the door will cut the line at
   Walt, who likes cake.
2. Hold the mouse down on the revolving door until the guide has come out on the other side. The
   door holds four, so Walt and Otto are left behind. They come through after her, because the cake
   shop is on this side.
3. Hold the mouse down on the pavement in front of the cake shop, until Walt sees the umbrella and
   the top bar says "5 of 5".
4. Hold the mouse down on the stop that's marked HEAD COUNT. If she gets there within the minute,
   the heads are counted and the result says "All aboard!"

| To | Do this |
|-|-|
| Walk, and push a door | Hold the arrow keys or W, A, S and D, or press and hold on the map |
| Send the first tourist to the back of the line | Press Space |
| Undo the latest send | Press Backspace |
| Start over, pause, mute, or read the rules | Press R, P, M or ? |
| Watch the tour being played | Press "Show me how" before you set off |

## What is proved, and what is only tested

The compiler proves these rules for every input:

- Every tourist is in exactly one line, in exactly one place.
- Nobody follows their own follower, directly or through other people.
- No compartment carries more people than its door's number, counting those who have boarded it.
- A stranded line rejoins only if its leader has a clear view of the umbrella.
- A tour is won just when the guide is at the stop with every tourist in her line.

It also proves each rule below that begins with **Proved**. The proofs don't show that the game
never crashes, and they rely on these things, which are only tested:

- A map's symbols, the room that they take, its doors' numbers and its stop are read correctly.
- The distance to the umbrella or a shop, whether a leader is at a door, the range of 165 pixels and
  the half second of watching are measured correctly.
- A line goes into the door on its way, and comes out only once it's through. Its people stand in
  their compartment, and nobody else does.
- The page draws the tour as it is, opens the right one, and has working keys, buttons and clock.
- The browser keeps the player's own wins and no others, each under its own tour.

Everything else is only tested too, including walking, steering, finding the way, the forecast of a
cut, and that every tour can be won. [How it's tested](#how-its-tested) says how far that goes.

## The fine rules

### Doors and leaders

- **Proved:** A door takes the front of a line, as many as its number, counting the guide. The rest
  follow the first one left behind, in the same order. It takes a line only if the leader is at the
  door and hasn't spotted the umbrella, and it cuts a stranded line too. As time passes, only a cut
  or a rejoining changes a line.
- **Proved:** A new leader picks a shop of their own interest, and keeps to it until they rejoin.
  It's the nearest to the door of those that they haven't yet set off for on this tour, or else the
  one nearest the bus.
- A door's number is on its sign. While the guide is in it, it turns only as she pushes. Otherwise
  tourists push it themselves.
- A leader keeps going until they reach their shop. They stop only to wait for a door, or to watch
  the umbrella, which they do even at a door. Tourists jostle each other, but a leader who has been
  held on one spot for half a second pushes through, as far as their next door or their shop.
- Scissors show where the door ahead will cut. They're green if that leader will come through it,
  and red if not. Sending people to the back changes who leads.

### Rejoining

- **Proved:** A leader has a clear view if they're in range and not dizzy, neither they nor the
  guide is in a door, and nothing tall lies between them, to the nearest pixel. Buildings, walls,
  hedges, trees, palms, shops, doors and the bus are tall. Water, furniture and the ground aren't.
- **Proved:** A leader rejoins after having that view for long enough, without a break. Their piece
  joins the end of the guide's line, whole and in order. If several are ready, one joins in each
  tick of the game, which is a frame long or less.
- **Proved:** A tourist who leads a line out of a door is dizzy for at least two seconds.
- The pool of light around the umbrella shows the range, and the watching takes about half a second.
  Dizziness lasts about two seconds, and only a door causes it.

### Sending back and undoing

- **Proved:** A send moves just the first tourist of the guide's line, to its back. It's refused
  only in a door, with fewer than two tourists, or once the tour is over.
- **Proved:** An undo takes back the latest send that hasn't been undone, however old, and puts that
  tourist right behind the guide. Everyone else keeps their line and their order, and the clock
  doesn't move. Straight after a send, it leaves the whole tour exactly as it was before.
- **Proved:** An undo is refused only with no send left, in a door, once the tour is over, or while
  that tourist is stranded. Earlier sends then wait behind that one.
- The page also refuses an undo in a demonstration, and disables the button whenever one would be
  refused. An undo is silent, never starts the clock or ends a demonstration, and has no redo. The
  tourist walks to their place, and holding the key undoes just one send.
- Starting over or picking a day or tour forgets the sends, and pausing keeps them.

### The clock and the head count

- The clock starts at your first move. Being in the line is what counts, so a win doesn't wait for
  the line's tail to reach the stop.
- **Proved:** A tour that isn't won goes on until time is up. It then comes up short if the guide is
  at the stop, and misses the bus if she isn't. Once a tour is over, its ending, its time and its
  lines never change.
- **Proved:** The head count takes each tourist in the guide's line once, and nobody else. If the
  bus was missed, it takes nobody.
- After a missed bus, the result says that the guide had to be at the stop.
- **Proved:** Entering a time keeps the better one for that day or Sunday tour, and changes no
  other's.

### Steering by mouse or finger

- Each finger is a press of its own, and the latest that's still down steers.
- The guide walks round things to open ground on her own side of the doors. She walks straight at
  anything else that isn't a door, even open ground beyond one, since choosing the door is your job.
- A press means a door if it's put on, or dragged onto, the door's 120-pixel square, its sign or its
  far doormat. She walks round whatever is in the way, enters no other door, goes in from her own
  side and pushes it round. But while another door lies between, she walks straight at the press.
- A press goes on meaning its door until she's through, or it's lifted or dragged off the door. Once
  she's through, it steers by what's under it.
- A slip of up to 10 pixels of the screen isn't a drag, and nor is a phone's map scrolling under a
  finger. A slip is measured from where the press was put, or where its last drag ended. A drag ends
  when it turns back, or rests for 0.15 seconds.
- A press takes her through each door once. Where she would only turn back into it, she stands still
  on the side that she came out. A press that has stayed within a slip of where it was as she went
  in won't push that door again, even if another finger leads her back into it.
- To go back through a door, lift and press again, or drag the press to open ground on the side that
  she left, clear of the doormat. Dragging it onto the door takes her through again only if she has
  come round to that side another way.

### Buttons

- A tap on a button acts exactly once, however many fingers are on the map. It does nothing if the
  button is disabled or the finger slides off it.
- Sending someone back, undoing and muting leave the steering finger in charge. The top bar's other
  buttons end the steering. On a phone, Undo takes no room from the map.
- Some buttons hide a briefing, start a demonstration, or open or restart a tour from a dialog.
  After a click or tap on one, a press within half a second and 30 pixels of the screen does
  nothing, however long it's held and whatever it lands on. Any other press, and any key, acts at
  once, so a double click sends or undoes twice.

### The briefing, advice and bubbles

- Starting over, or picking any day, always shows that day's briefing. Hiding it doesn't start the
  clock.
- On any screen from 320 by 256 up, the briefing covers neither the clock nor a button, its own two
  buttons are in view, and a tap on it works no other. On the smallest screens it may cover the
  guide and the roster.
- A press goes through the briefing to the map, except on words that don't fit, which scroll by
  finger, wheel or keys. A browser that can't tell whether they fit lets no press through them on a
  screen under 600 pixels high.
- The advice to keep holding shows only while you have a door to push, so not as the guide steps
  out, and never in a demonstration. If the finger that steers won't push that door again, the
  advice is to lift and press again.
- A demonstration's banner keeps to the top of the map, clear of the bus. A speech bubble that would
  hide the umbrella goes below its speaker. A thought bubble may overlap the umbrella.

### Sunday

- Tours 1 to 999 are all different, and none is locked. A number always gives the same district,
  tourists and times. Tours 1 to 3 have seven tourists, 4 to 9 have nine, and the rest have twelve.
- A district has three or four doors, each for two to five people. Every shop and all open ground
  can be reached, and each tourist has a shop on the bus's side of the last door. Nobody can see the
  umbrella from ground that takes a door to reach.
- **Proved:** Early risers begin as stranded lines of two, each with its leader at a shop of their
  interest, which counts as one that they've set off for.
- There's one such piece up to tour 9, and then two, at different shops. They wait out of the
  umbrella's view, and the briefing names them. At least one is in a dead end, which is a place with
  one door and neither the start nor the stop. So every win takes going back through a door.
- The times were set once, and are fixed. Each tour is the first draft for its number that "Show me
  how" then won in 20 seconds or more, and in at most five for each tourist. Three stars were set at
  a quarter longer than that took, to the nearest second. A demonstration's time may move with the
  rules of walking, but it always earns three stars. As on other days, two stars take half as long
  again, rounded down. The bus leaves at twice the three-star time.
- **Proved:** The tour to win next is the lowest without a time, or else tour 1.
- Sunday's card opens that tour. So does "On to Sunday" after Saturday's win, and so does opening
  the page with the other six days won. "Next tour" opens the one that's one higher, won or not, and
  starting over keeps the number.
- The field beside the card takes the digits of a number, ignoring outer spaces and leading zeros.
  Anything else, even a plus sign, gets "Pick a tour from 1 to 999." Typing there never steers or
  runs a command.
- Each tour has its own best time and stars. Sunday's card totals them, apart from the six days' 18.

## Limits

- A double click on "Close" or "Got it" can start the clock. Its second press goes to whatever the
  dialog was over, as it does after "Carry on".
- On a sideways screen under about 520 pixels wide, the top bar's last buttons can lie off the page.
- R, P and M go by letter, as their buttons show them, while W, A, S and D go by their place on the
  keyboard. Where a layout puts one of those letters on a walking key, as Colemak does with R, it
  walks, and a layout without them has only the buttons.
- The game needs sight. Its status is in text, but its map isn't described to a screen reader.
- Stet's pages are experimental. This one has only been tried in Chromium, and on no real phone.

## How it's tested

    stet prove
    stet test --scripts    # needs Chromium and Python 3, and takes several minutes
    stet release           # proves, tests, and writes the site to site/dist

- An autopilot wins each day and all 999 tours within their three-star times. It also finishes each
  after erratic play, which must never put anyone in a wall, overfill a compartment, or keep a
  leader on one spot for 1.5 seconds without a reason. A fingerprint shows that no Sunday tour has
  changed.
- Maps, routes and sight are checked against each map's own text. The surveys of routes and steering
  take the six days and six of Sunday's tours. A press on a door is tried in a large window and on a
  phone either way up, but with other fingers coming and going only in the large window.
- Page tests play the game and read back what it shows. They tap every button beside a held finger,
  except those of a won tour's result, and fit the briefing to 64 sizes.
- Sound is barely tested. test/first_touch.py listens for one note, and checks that none is held
  back from a first touch, which is silent. Another test only plays a tour with the sound on.

## Where things are

All of the code is in site/src. A module's tests are beside it, in a .tests file of the same name.

| Subject | Modules |
|-|-|
| The rules | `party` has the lines, `sight` the view, `head_count` the ending, and `records` the best times. `tour` steps them all |
| The claims | Each is beside its code. Those about a whole tick are in `step_rules`, with lemmas in `proofs/step_rules` |
| Movement | `walking` and `riding` move people, `rotor` turns a door, and `routes` finds the way. `errand` has a leader's shop and progress, and `patience` their holdups |
| Monday to Saturday | `days` gives each its map from `maps` and its tourists from `cast`. `district` reads a map, by the symbols in `terrain` |
| Sunday | `sundays` numbers the tours, which `planner` draws with `sketch`, `floor_plan` and `furnishing`. `timetable` has each one's draft and time, which must never change. An `outing` is a day or a Sunday tour |
| Steering | `steering` hears the pointer, and `held_keys` the keys. A `press` asks `aim` what it's on, `grip` whether it was dragged, `passages` which doors it has taken, and `wayfinding` how to get there |
| Helping the player | `forecast` foretells a cut, `wording` has the advice, and `autopilot` plays the `demonstration` |
| The page's state | `game` has the tour and its loop, `commands` the keys that act once, and `sound` the notes |
| The views | `app` has the frame, and `stage` the map, which is made of `scenery` and `scene`. Every button is a `button.Button`, which hears a second finger with the help of `touch`, and may raise the `shield` against a double click |
| Tests of several modules | `undo` and `sunday_page` play the page, and `erratic_play` the rules. Tests share `fixtures`, `guide_helpers`, `press_helpers` and `page_helpers` |

The page uses Stet's look, icons, dialog, shortcuts and tooltips. It leaves out toasts, because
advice has to stay for just as long as it's true, and remarks belong beside their speaker. It
leaves out tabs for the days, because the arrow keys would change the day instead of walking. It
leaves out zoomable for a phone's map, because dragging and the arrow keys already steer the guide.
A tour's number is typed in a plain field, since there's no list to choose from.
