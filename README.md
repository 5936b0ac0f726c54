# Nearly Home, Eyes Shut

You're lying in the back seat at night, and if you seem asleep when the car stops, you get carried
inside. Work out where the car is from the turns, a crayon map and a few peeks at the sky.

It's a web page written in Stet, whose pages are experimental. It has only been tried in Chromium.

    stet run --watch    # serves it at http://127.0.0.1:8080, and needs Node 22.15 or later
    stet test           # the page tests need Chromium
    stet test --scripts # also runs test/, which needs Python 3
    stet prove
    stet release        # writes the site to site/dist

## How to play

- **Peek** (Space) to see what stands on each side, the color of the lamps, and where the moon is. A
  peek lasts until the next corner, and counts for that whole street however late it's taken. You
  feel every turn for free, if you're awake. A peek on your own street gets you caught by the porch
  light. Peek on every street from the first until you're sure where you are, since home may come
  soon. Other ways of spending peeks may leave a doubt.
- **Tap the street** that matches (or use the arrow keys), and tap again to turn round. Your crayon
  line follows the turns from there. A tap places the street whose card is outlined. That's your
  latest peek, unless you choose another card. The crayon is put away once you settle, peek on your
  street or reach the gravel, though the line still follows the turns.
- **Settle down** (S) as the car turns into your street. You get one try, which has to be 2 to 8
  seconds before the car stops. **Pause** (P) costs nothing.
- **Skip** (N) to the next corner, as often as you like until you settle. It's free too. Your own
  street has no next corner, so a skip there lands on the driveway, too late to settle.
- **Watch the replay** to see which places each glimpse ruled out. Where you didn't peek, rings mark
  the places that a peek would have left, except on your street, where it never recommends one.
  If you settled down, a Z marks where.

There are eight nights, and every ride has a new town. Teddy helps on nights 1 and 6, and nights 4, 5
and 8 have no moon. A ride earns a star for being carried, another if that left a peek to spare, and
one for her crayon line, which has to be the real route unless she woke from a nap (see below). The
browser keeps each night's best, and the link button shares a ride.

- A link always gives the same town, route and nap. It stays in the address until another ride is
  dealt. The message about copying it shows one at a time, keeps clear of the buttons, and goes when
  a ride starts.
- Teddy and the replay use only the turns and the glimpses, so they keep a place even if the car
  would have passed her house to get there.
- The practice drive is chosen without looking at the real route. It's the same in about 1 ride in
  150, and is no hint.
- The giggles end a ride in the back seat, and the other endings are at her house. When the car has
  stopped, a right line's car is parked beside it.
- The smallest screen is an upright phone of 320x454. On a phone, a ride has the picture, the map,
  the note, the chosen card's sketch, Mute and the buttons in view without scrolling. The ending has
  its words, the map, the three stars and the buttons, and the replay its picture, map and controls.
  The picture and the map shrink to fit, but the map stays at least 240 pixels wide. The title and
  the nights go below, and the page scrolls back to the top as the night ends.
- Before the ride, the practice drive's map is next to its sky on a phone, and the instructions are
  below them.

### Skipping

- A skip is the same as waiting. It stops just as the next turn begins, or as she nods off if that
  comes first. While she's asleep, it stops as she wakes. It ends a pause, and never ends the night.
- On our street it stops at the first moment of the gravel. A gray button there, a press that did
  nothing or any earlier stop would tell her that she's on our street, while she could still settle.
- The button shows only during a ride, and is gray once she has settled or reached the gravel.
  Holding N down skips once.
- A skip into the nap or onto the gravel stops the signal's ticking. Her eyes close as they would
  have while she waited, so a peek on our street is still open on the gravel.

### The sleepy nights

On nights 6 to 8 she sleeps through one whole street, and so misses two turns. Peek on the first
street, and then on every street from waking until you're sure. Here too, other ways may leave a
doubt. No practice drive has a nap, but its caption warns of one.

- She nods off 1 second before the corner into that street, and wakes 2 seconds after the corner out
  of it. 2 to 4 streets come before it. Between it and ours come 2 to 5, each about equally often.
- Asleep, she can't peek or settle, and an open peek ends. Pause and the crayon still work, and if
  she had already settled, the giggles come on time.
- The slept street's card says "asleep", and can't be chosen. The next says "woke". It appears when
  she wakes, and becomes the chosen one.
- Her line has a part before the nap and a part after it. Taps, arrow keys and Rub out act on the
  chosen card's part. If one street joins the two without a U-turn, it's dashed, and otherwise the
  note says that they don't meet. A part that runs off the streets before it gets to the nap meets
  nothing.
- The clues can't always tell where she was before the nap. So once she has woken, the crayon star
  needs the part after the nap to be the real route, and the part before it to stay on the streets,
  match every glimpse and meet the other. It may pass her house. If that isn't the way that the car
  came, the star reads "Your crayon line fit every clue". If the night ends before she wakes, the
  first part has to be the real route.
- At a missed turn, Teddy and the replay spread each place to every street that leads left, right or
  straight on. A place that's reached in two ways counts once.
- The replay shows the true turns, marked as slept through, and offers no peek on the slept street.
  On the next it says how many places the nap left, and if she woke with no peek, that she should
  have kept one. It doesn't say that if the night ended before she woke.

### Limits

- S, N and P need a Latin keyboard layout. The buttons work with any.
- High-contrast themes hide some things. A dark one turns the map's paper black, so the radio masts
  all but vanish, and a light one leaves the current night's name cream on white.
- During a ride, Space peeks whatever has the focus, so it won't press a focused button.
- A caption can run ahead of the windows in a corner. A peek there names the new street, while the
  windows take up to two seconds to leave the old one.

## The rules that it keeps

A *street* runs from one junction to the next, and a *place* is a street and a direction. A place
*fits* if a car could have got there with the turns that she felt and the glimpses that she had, even
by driving past her house.

The proofs cover the rules, and stop short of the page. It's only tested that the page gives the
rules the right values and shows their answers, and nothing proves that it never panics.

**Everything overhead belongs to a real place on the map, passed in the true order.**
- Proved: every tree, pole, lamp and landmark that's listed for a stretch of the ride stands beside
  the street that the car is on, and is what the town has on that side. The two sights that a
  glimpse names are in that list, with any landmark halfway along, and both sides have lamps of the
  color that it names. On a clear night it puts the moon in the east, and on a cloudy one it has
  none. A route keeps to the streets without jumping, the clock takes them in order, and what's on
  the left going one way is on the right going back.
- Only tested: the car's path along those streets, and all of the drawing. Tests read the pixels
  back, on a few chosen rides: every kind of sight in the windows on each side, the wires, the lamps
  and the moon, a whole map, and some sketches. They know a sight by its colors, so they wouldn't
  notice a misshapen one. It's also only tested that the cabin keeps the road out of sight.

**A route is used only if its turns and landmarks reveal the final street in time.**
- Proved: once she has spent *all* her peeks, on whichever streets she likes, the car's actual place
  is the only one that fits, and it stays that way. On a sleepy night, at least one of them has to
  come after the nap.
- Proved: if she peeks as the instructions say, only the car's place fits before the turn into our
  street, and on it. That doesn't hold if she saves her peeks or spaces them out.
- Proved: a ride ends the first time that it's on our street. Settling in that street's first five
  seconds always gets her carried in, unless she peeked there.
- Proved: if she places any one street correctly, her crayon line is the true route so far, on that
  side of any nap. Tapping the true place of another street on that side keeps it right.
- Only tested: that the search for such a route finds one with the night's number of peeks, the
  words of the instructions, and that these add up to a win for a player who uses nothing but the
  map and her clues.

**A sleepy ride is used only if its nap matters.** Even if she knew where she nodded off, the turns
alone would leave at least two places on our street.
- Proved: from the street where she wakes until she next peeks, some place besides the real one fits,
  whatever she saw before. Sometimes she can still rule it out, since that car would have stopped at
  her house.
- Proved: the nap has 2 to 4 streets before it, and 2 to 5 between it and ours. She sleeps from 1
  second before the corner into it until 2 seconds after the corner out of it. She misses just those
  two turns, and can't peek or settle in her sleep.
- Only tested: which nights have a nap, that each count between comes up about equally often, and
  that no fair nap is refused.

**Her line has a part on each side of the nap.**
- Proved: drawing or rubbing out one part leaves the other as it was. Two right parts are joined by
  the street that she really slept through.
- Only tested: which card is chosen, the dashes, and the note about parts that don't meet.

**Once she has woken, two lines that both fit all her clues, and have the real route after the nap,
get the same stars.**
- Proved: that rule. She gets the crayon star exactly when the part after the nap is real, and some
  car could have driven along both parts with the turns that she felt and the glimpses that she had.
  With no nap, or before she wakes, she gets it exactly when her line is the real route. The real
  route always earns it.
- Only tested: the star's words, and that the map shows both lines.

**The replay never rules out the car's actual position.**
- Proved: on every street, whatever she did, the replay keeps exactly the places that fit by then,
  each counted once. What it says a peek would have left is exactly those that also match that
  street's glimpse. The actual place is always among both, and no peek is offered on a slept street.
  A street gets a cross just if it fit before her peek and now fits neither way, so never the car's.
- Only tested: that Teddy shows those same places, the counts and sentences on the page, and where
  the arrows, crosses and rings go. In a missed corner there's an arrow for each way round it, and
  those that share a place then merge.

**She's carried exactly when she didn't peek on our street, and settled 2 to 8 seconds before the
stop,** ends included.
- Proved: that rule, and that no moment for settling wins on two rides of different lengths. After a
  peek on our street she's caught when the car stops, and each other ending comes for its own reason.
- Only tested: each ending's words, picture and map.

**Once she has settled, seen our house or reached the gravel, nothing that she does changes her
guess.**
- Proved: that rule, for everything that can be done to a night. Until then she can draw or rub out.
- Only tested: that the page says the crayon is put away, and gives the star for that guess.

**A skip leaves the night as waiting would have, and never passes a turn that she would have felt.**
- Proved: she can skip until she settles or reaches the gravel, and not afterward. A skip stops at
  the first moment when she feels a turn, nods off, wakes or reaches the gravel, so it never ends the
  night or passes a felt turn. From another street it never goes beyond the turn into ours. Moving
  the clock in one jump leaves her peeks and her guess just as moving it in steps would.
- Only tested: that the button and N make that jump, and that the cards, ending, stars and replay
  then show what they would after waiting. So are the pause, the chosen card, a held key, her
  eyelids and the signal.

**Until the driveway, nothing that she sees or hears tells her more than the map, the turns that she
felt, her peeks and when she slept.** The driveway is the last two seconds. Even the clouds give no
heading, since they wheel round only with the turns that she felt, even in the replay.
- Proved: take any two nights that have been alike in those ways, wherever the cars are, however far
  they have to go, and whenever a nap is still to come. They give the same captions, crayon notes,
  marks for the map, clues for the cards, peeks left and chances to act. She has the same look on her
  face, and any clouds are seen from the same angle. Skip is gray on both or neither, and stops
  sooner on one only if she nods off or reaches the gravel there.
- Proved: her eyes are open only on a street where she peeked, or the next, and only streets that she
  peeked on are listed for the windows. That they shut just after the corner is only tested.
- Only tested: that the page shows those answers and nothing more, and that the view through the
  windows and the sound are the same. Two pairs of rides are compared for that, one with a nap, by
  their text, a sample of their pixels, and every note to the half second.

It's also proved that she never gets more peeks than the ride allows, and while she's awake can have
one on any street until they run out or she settles. Peeking and settling down leave the ride, the
clock and her earlier peeks as they were. Recording a night loses no stars, and changes no other
night's.

The two stars for being carried, saving the stars, the controls, the layout, and drawing again after
the browser wipes a canvas are only tested. So are the links and their messages, that the signal
ticks only for left and right turns that she feels, and that no note starts while Mute is on. The
tests read the notes that go to the speaker, and nobody has heard them.

## Where things are

| In site/src | |
|-|-|
| rules/ | The town, the deduction, the clock and most of the claims. Start with ride.stet |
| art/ | The drawing, which has no state. The map and the sky share shapes.stet |
| game.stet, replay.stet, sound.stet, wipes.stet | The page's state |
| speaker.stet | Plays a note, behind a port that sound.tests listens at |
| copier.stet | Copies a link, behind a port that messages.tests can refuse at |
| app.stet, views/, words.stet | The markup, and what it says |
| window.tests, paper.tests | Read the windows, the map and the sketches back from their pixels |
| twins.tests | Plays pairs of rides that should look the same |
| naps.tests | Plays a sleepy ride |
| crayon_star.tests | Plays a sleepy ride that more than one line fits |
| skips.tests | Plays rides with the Skip button |
| endings.tests | Plays whole rides, for their endings and stars |
| phones.tests, messages.tests | Play rides and copy links on small screens |

A change to how towns are made would break every link, and the page tests, which play chosen towns.
rules/planner.tests would notice, and window.tests and twins.tests have tests that say what their
towns need.

The page uses Stet's look, icons, shortcuts, toasts and tooltips. It leaves two parts that might
have fit. The nights aren't widgets/tabs, whose arrow keys select a tab, because choosing a night
throws away the ride and the arrows move the crayon. The map isn't in extra/zoomable, because the
whole town has to stay in view, and a second tap turns a guess round where it would zoom.
