# Nearly Home, Eyes Shut

You're a child lying in the back seat at night, and if you seem asleep when the car stops, you get
carried inside. You can't see the road. So you work out where the car is from the turns, a crayon map
and a few peeks at the sky, and settle down just before home. Then a replay shows what each glimpse
could have told you.

There are eight nights, and every ride has a new town. On the last three, the *sleepy* nights, you
have a real nap through one whole street, and miss the turn at each end of it.

The game is a web page written in Stet.

## Run it and win a ride

    stet run --watch    # serves it at http://127.0.0.1:8080, and needs Node 22.15 or later

Open <http://127.0.0.1:8080/?night=1&town=2>. Each street takes seven seconds, so press P to pause
whenever you want to read on. Pausing costs nothing.

1. Press **Shut your eyes**, and then Space to **peek**. You see open sky on the left, pines on the
   right, blue lamps and the moon ahead. Two streets match, and Teddy puts a green arrow on each.
2. Press N to **skip** to the next corner, where the car turns left. Peek again, and you see poplars
   on both sides. Only one arrow is left.
3. **Tap** the street between the poplars on the map, near its top end. The note under the map begins
   "Number 2, going north", and your crayon line follows the turns from there.
4. Skip until the caption says "Street 5", and no further. Your line has now reached our street, by
   the house in the red ring.
5. Press S at once to **settle down**. You're carried to bed, with all three stars.

On any other ride, peek on every street from the first until you're sure where you are, since home
may come soon. On a sleepy night, peek on the first street, and then on every street from waking
until you're sure. Saving your peeks or spacing them out may leave a doubt.

## What is proved, and what is only tested

    stet prove
    stet test           # the page tests need Chromium
    stet test --scripts # also runs test/, which needs Python 3

From here on, "she" is the child. A *street* runs from one junction to the next, and a *place* is a
street and a direction. A place *fits* if a car could have got there with the turns that she felt and
the glimpses that she had, even by driving past her house. The *driveway*, where she hears gravel, is
the last two seconds of a ride.

The proofs stop short of the page. Its controls, words, drawing, sound and layout are only tested,
and so is that it gives the rules the right values and shows their answers. Nothing proves that it
never panics. Take any rule that isn't called proved here as only tested.

### Everything overhead belongs to a real place on the map, passed in the true order

It's proved that every tree, pole, lamp and landmark that's listed for a stretch of the ride stands
beside the car's street, and is what the town has on that side. The two sights that a glimpse names
are in that list, with any landmark halfway along, and both sides have lamps of the color that it
names. It puts the moon in the east, unless the night is cloudy and has none. A route keeps to the
streets without jumping, the clock takes them in order, and what's on the left going one way is on
the right going back.

The car's path along those streets is only tested, and so is that the cabin hides the road. On a few
chosen rides, tests read back the pixels of every kind of sight, the lamps, the moon, a whole map and
some sketches. They know a sight by its colors, so they wouldn't notice a misshapen one.

### A route is used only if its turns and landmarks reveal the final street in time

These are proved:

- A ride ends the first time that it's on our street.
- Once she has spent *all* her peeks, on whichever streets she likes, only the car's place fits, and
  it stays that way. On a sleepy night, at least one of them has to come after the nap.
- If she peeks as advised above, only the car's place fits before the turn into our street, and on
  it.
- She never gets more peeks than the ride allows. While she's awake, she can have one on any street
  until they run out or she settles.

It's only tested that the search finds such a route for the night's number of peeks, that the
instructions give that advice, and that a player who uses just the map and her clues can win.

### A sleepy ride is used only if its nap matters

Even if she knew where she nodded off, the turns alone would leave at least two places on our street.
These are proved:

- From the street where she wakes until she next peeks, some place besides the real one fits,
  whatever she saw before. Sometimes she can still rule it out, since that car would have stopped at
  her house.
- The nap has 2 to 4 streets before it, and 2 to 5 between it and ours.
- She sleeps from 1 second before the corner into that street until 2 seconds after the corner out of
  it. She misses just those two turns, and can't peek or settle in her sleep.

It's only tested which nights have a nap, that each count between it and our street comes up about
equally often, and that no fair nap is refused.

### She has to settle down just before home

These are proved:

- She's carried in exactly when she didn't peek on our street, and settled 2 to 8 seconds before the
  car stopped, with both ends included.
- Settling in our street's first five seconds is always in time, and no moment for settling wins on
  two rides of different lengths.
- After a peek on our street she's caught by the porch light when the car stops, and each other
  ending comes for its own reason. Settling too soon brings the giggles.
- Peeking and settling down leave the ride, the clock and her earlier peeks as they were.

### Her crayon line, and its star

Her line has a part on each side of a nap. These are proved:

- If she places any one street correctly, that part is the true route so far, and tapping the true
  place of another of its streets keeps it right. Two right parts are joined by the street that she
  really slept through.
- Drawing or rubbing out one part leaves the other as it was.
- She can draw or rub out until she settles, peeks on our street or reaches the driveway. Then the
  crayon is put away, and nothing that she does changes her guess.
- With no nap, or if the night ends before she wakes, she gets the crayon star exactly when her line
  is the real route.
- The clues can't always tell where she was before a nap. So once she has woken, she gets that star
  exactly when the part after the nap is real, and the part before it stays on the streets, matches
  every glimpse and meets the other. It may pass her house. Any two such lines get the same stars,
  and the real route is always one of them.

It's only tested that the star reads "Your crayon line fit every clue" when such a line isn't the way
that the car came.

### A skip is the same as waiting

These are proved:

- She can skip as often as she likes until she settles or reaches the driveway, and not afterward.
- A skip stops at the first moment when she feels a turn begin, nods off, wakes or reaches the
  driveway. So it never ends the night or passes a felt turn, and from another street it never goes
  beyond the turn into ours.
- Moving the clock in one jump leaves her peeks and her guess just as moving it in steps would.

It's only tested that the button and N make that jump, and that the cards, ending, stars and replay
then show what they would after waiting.

### The replay never rules out the car's actual position

It's proved that on every street, whatever she did, the replay keeps exactly the places that fit by
then, each counted once. What it says a peek would have left is exactly those that also match that
street's glimpse. The actual place is always among both, and no peek is offered on a slept street. A
street gets a cross just if it fit before her peek and now fits neither way, so the car's never does.

It's only tested that Teddy shows those same places, and where the arrows, crosses and rings go.

### Until the driveway, nothing that she sees or hears gives the route away

She learns only from the map, the turns that she felt, her peeks and when she slept. Take any two
nights that have been alike in those ways, and where she did the same things, wherever the cars are,
however far they have to go, and whenever a nap is still to come. These are proved:

- They give the same captions, clues for the cards, peeks left, chances to act and look on her face.
  Whatever she draws, they give the same crayon notes and marks for the map.
- Any clouds are seen from the same angle. They wheel round only with the turns that she felt, even
  in the replay, so they give no heading.
- Skip is gray on both or neither, and stops sooner on one only if she nods off or reaches the
  driveway there.
- Her eyes are open only on a street where she peeked, or the next, and only streets that she peeked
  on are listed for the windows.

It's only tested that her eyes shut just after the corner, that the page shows those answers and
nothing more, and that the view through the windows and the sound are the same. Two pairs of rides
are compared for that, one with a nap, by their text, a sample of their pixels, and every note to the
half second.

### Each night keeps its best stars

It's proved that recording a night loses no stars, and changes no other night's. Saving them in the
browser is only tested.

## The remaining rules

### Nights, stars and links

- Teddy helps on nights 1 and 6, with an arrow on each place that fits. Nights 4, 5 and 8 are cloudy.
- Besides the crayon star, a ride earns one for being carried, and another if that left a peek to
  spare.
- The link button shares a ride. A link always gives the same town, route and nap, and stays in the
  address until another ride is dealt.
- Messages about copying a link show one at a time, keep clear of the buttons, and go when a ride
  starts.
- The practice drive is chosen without looking at the real route. It's the same in about 1 ride in
  150, and is no hint. It never has a nap, but on a sleepy night its caption warns of one.

### During a ride

- She feels every turn for free while she's awake, and gets one try at settling down.
- A peek shows what stands on each side, the color of the lamps, and where the moon is. It lasts
  until the next corner, and counts for that whole street however late it's taken.
- A tap or an arrow key places the street whose card is outlined. That's her latest peek, unless she
  chooses another card. A second tap turns it round. Her line goes on following the turns after the
  crayon is put away.
- The signal ticks only for left and right turns that she feels. No note starts while Mute is on.
- Skip is free, and ends a pause. Its button shows only during a ride, and is gray when she can't
  skip. Holding N down skips once.
- Our street has no next corner, so a skip there lands on the driveway, too late to settle. A gray
  button, a press that did nothing or any earlier stop would tell her where she is while she could
  still settle.
- A skip into the nap or onto the driveway stops the signal's ticking. Her eyes close as they would
  have while she waited, so a peek on our street is still open on the driveway.

### The nap

- An open peek ends as she nods off. Pause and the crayon still work, and if she had already
  settled, the giggles come on time.
- The slept street's card says "asleep", and can't be chosen. The next says "woke". It appears when
  she wakes, and becomes the chosen one.
- Taps, arrow keys and Rub out act on the chosen card's part of her line. If one street joins the two
  parts without a U-turn, it's dashed, and otherwise the note says that they don't meet. A part that
  runs off the streets before it gets to the nap meets nothing.
- At a missed turn, Teddy and the replay spread each place to every street that leads left, right or
  straight on. There's an arrow for each way round the corner, and those that share a place then
  merge.

### The ending and the replay

- The giggles end a ride in the back seat, and the other endings are at her house. The map shows her
  line and the real one, and when the car has stopped, a right line's car is parked beside it.
- Where she didn't peek, the replay rings the places that a peek would have left. It never
  recommends one on our street. If she settled down, a Z marks where.
- The replay shows the true turns of a nap, marked as slept through. On the next street it says how
  many places the nap left. If she woke with no peek, it says that she should have kept one, but not
  if the night ended before she woke.

### The screen

- If the browser wipes a canvas, it's drawn again.
- On a phone, the practice drive's map is next to its sky, and the instructions are below them.
- A phone shows a ride's picture, map, note, chosen sketch, Mute and buttons without scrolling. At
  the ending it shows the words, the map, the three stars and the buttons, and in the replay the
  picture, the map and the controls.
- There the picture and the map shrink to fit, but the map stays at least 240 pixels wide. The title
  and the nights go below, and the page scrolls back to the top as the night ends.

## Limits

- Stet's pages are experimental, and this one has only been tried in Chromium.
- The smallest screen is an upright phone of 320x454.
- S, N and P need a Latin keyboard layout. The buttons work with any.
- High-contrast themes hide some things. A dark one turns the map's paper black, so the radio masts
  all but vanish, and a light one leaves the current night's name cream on white.
- During a ride, Space peeks whatever has the focus, so it won't press a focused button.
- A caption can run ahead of the windows in a corner. A peek there names the new street, while the
  windows take up to two seconds to leave the old one.
- The tests read the notes that go to the speaker, and nobody has heard them.

## Where things are

`stet release` writes the site to site/dist. The layout is in site/style.css, which ends with a block
for each kind of screen.

| In site/src | |
|-|-|
| rules/ | The town, the deduction and most of the claims. Start with ride.stet |
| rules/night.stet, rules/night/ | A ride as it's played, with a part for each subject |
| art/ | The drawing, which has no state. The map and the sky share shapes.stet |
| art/known_marks.stet, art/true_marks.stet | The map's marks: what she knows, and what's true |
| game.stet, replay.stet, sound.stet, wipes.stet | The page's state |
| speaker.stet, copier.stet | The ports that play a note and copy a link, which tests can fake |
| app.stet, views/, words.stet | The markup, and what it says |
| playing.tests, screens.tests | The page tests' helpers, and the screens that they try |
| window.tests, paper.tests | Tests that read the drawings back from their pixels |
| twins.tests | Pairs of rides that should look the same |
| endings.tests, skips.tests, naps.tests, crayon_star.tests | Rides that are played on the page |
| phones.tests, messages.tests | What's in view on which screens |

A change to how towns are made would break every link, and the page tests, which play chosen towns.
rules/planner.tests would notice, and window.tests and twins.tests have tests that say what their
towns need.

The page uses Stet's look, icons, shortcuts, toasts and tooltips. It leaves two parts that might
have fit. The nights aren't widgets/tabs, whose arrow keys select a tab, because choosing a night
throws away the ride and the arrows move the crayon. The map isn't in extra/zoomable, because the
whole town has to stay in view, and a second tap turns a guess round where it would zoom.
