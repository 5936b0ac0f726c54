# Nearly Home, Eyes Shut

You're lying in the back seat at night, and if you seem asleep when the car stops, you get carried
inside. Work out where the car is from the turns, a crayon map and a few peeks at the sky.

It's a web page written in Stet, whose pages are experimental. It has only been tried in Chromium.

    stet run --watch    # serves it at http://127.0.0.1:8080, and needs Node 22.15 or later
    stet test           # the page tests need Chromium
    stet prove
    stet release        # writes the site to site/dist

## How to play

- **Peek** (Space) to see what stands on each side, the color of the lamps, and where the moon is. A
  peek lasts until the next corner, and counts for that whole street however late it's taken. You
  feel every turn for free.
- **Tap the street** that matches (or use the arrow keys), and tap again to turn round. Your crayon
  line follows the turns from there. A tap places your latest peek, unless you choose another card.
- **Settle down** (S) as the car turns into your street. You get one try, which has to be 2 to 10
  seconds before the car stops. **Pause** (P) costs nothing.
- **Watch the replay** to see which places each glimpse ruled out, or would have.

There are five nights, and every ride has a new town. Teddy helps on the first, and the last two have
no moon. A ride earns a star for being carried, another if that left a peek to spare, and one for a
correct crayon line. The browser keeps each night's best, and the link button shares a ride.

## The rules that it keeps

A *street* runs from one junction to the next, and a *place* is a street and a direction.

**Everything overhead belongs to a real place on the map, passed in the true order.**
- Proved: every tree, pole, lamp and landmark that's listed for a stretch of the ride stands beside
  the street that the car is on, and is what the town has on that side. The two sights that a
  glimpse names are in that list. A route keeps to the streets without jumping, the clock takes them
  in order, and what's on the left going one way is on the right going back.
- Only tested: the car's path along those streets, and the drawing of the sky, the moon and the map.
  So is the fact that every window is above her eyes, which keeps the road out of sight.

**A route is used only if its turns and landmarks reveal the final street in time.**
- Proved: on any ride, once she has spent her peeks, *on whichever streets she likes*, the car's
  actual place is the only one that fits, and it stays that way. Every ride is long enough to spend
  them with a whole street to go before hers, and ends the first time that it's on hers. Settling in
  the first five seconds of that street always gets her carried in.
- Only tested: that the search for such a route finds one.

**The replay never rules out the car's actual position.**
- Proved: on every street, whatever she did, the actual place is among those that the replay keeps,
  and among those that it says a peek would have left. No cross is on the car's street. For any
  turns and glimpses, the places that are worked out are exactly those that fit them.
- Only tested: that the replay uses just the glimpses that she had, the counts and sentences on the
  page, and where the marks are drawn.

It's also proved that she never gets more peeks than the ride allows, that she's carried in exactly
when she settled 2 to 10 seconds before the stop, and that recording a worse night loses no stars.
The proofs are about calls that return, and don't show that the page never panics. Awarding the
stars, the controls and the layout are only tested. The sound has been neither tested nor heard.

## Where things are

| In site/src | |
|-|-|
| rules/ | The town, the deduction, the clock and every claim. Start with ride.stet |
| art/ | The drawing, which has no state. The map and the sky share shapes.stet |
| game.stet, replay.stet, sound.stet | The page's state |
| app.stet, views/, words.stet | The markup, and what it says |

The page uses Stet's look, icons, shortcuts, toasts and tooltips. It leaves two parts that might
have fit. The nights aren't widgets/tabs, whose arrow keys select a tab, because choosing a night
throws away the ride and the arrows move the crayon. The map isn't in extra/zoomable, because the
whole town has to stay in view, and a second tap turns a guess round where it would zoom.
