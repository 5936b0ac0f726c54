# Reviews

## 2027-01-09, of 22f4775

One small bug, in the layout on short phones. None was found in the game's rules.

### What was tried

All of it was on the built page in Chromium, with phones emulated. Nobody listened to the sound.

- 380 rides of random waits, skips, peeks, pauses, taps and arrow keys, over all eight nights. A
  model written for this review agreed on every caption, card, place of the crayon, ending, star and
  replay count.
- 960 planned rides, with every way of spending the peeks that README.md allows before our street.
  Each left one place.
- Double clicks and taps, held keys, two tabs, storage that's full, refused or cut short, odd and
  huge links, the site in a subfolder, and a sleepy ride on 48 sizes of screen.

### Bugs

1. **On a short phone, the buttons cover the map and the note.**
   - Input: an upright screen of 320x454 or 360x512, about what's left of the tested 320x568 and
     360x640 once a browser shows its bars. Open `?night=1&town=2`, start, peek and draw a line.
     Then settle, and watch the replay.
   - Right: README.md says that on a phone a ride has the whole map in view, and the ending and the
     replay have their whole map clear. She should also see the note that reads her line back.
   - Seen: at 320x454, the buttons cover the whole note and the map's last 5 pixels during the
     ride. At the ending and in the replay, the map's last 76 pixels of 228 are hidden, with its
     bottom row of streets. At 360x512 they cover the note's last line, and then the map's last 18
     pixels. Scrolling brings them out. The nine tested screens are fine.

### For the owner to decide

1. **One skip too many loses the ride.** On night 1, town 2, a skip at 27.9 seconds stops at the
   turn into our street. One at 28.1 lands on the gravel, and settling then gives "I saw those eyes
   move". The instructions warn of it, but a press that's meant for the last corner can be a moment
   late.
2. **Space on a focused button peeks.** On the same ride, click Pause on street 5, and press Space to
   drive on. She peeks, and is caught by the porch light. A test asks for this.
3. **Saving every peek for after the nap can leave her guessing.** On night 8, town 19, only streets
   4 and 5 come between the nap and ours. With a peek on each and one left, two places still fit on
   our street. This was 1 of 1,200 sleepy rides, and the instructions don't warn of it.
4. **Some naps matter only because of a car that drove past her house.** On night 6, town 0, peek on
   streets 1 to 3. The replay says that two places fit on street 8, but the other car was on our
   street at street 6, and would have stopped. So a careful player needs no peek after the nap. In
   136 of 1,200 sleepy rides, that leaves one place if she knows where she nodded off.
5. **A peek just after a skip names a street that isn't in the windows yet.** On night 1, town 2,
   peek, then press N, Space and P quickly. The caption says "poplars on both sides" and "moon to the
   right", under the last street's pines and a moon that's ahead. It comes right within two seconds
   of driving, and the card's sketch is right.

### Slips in the wording

- The replay says "Z is where you settled down" even if she never settled, and there's no Z.
- README.md said that a skip onto the gravel shuts her eyes. A peek on our street stays open, as it
  does if she waits. That's what the ticket asks, so README.md was corrected.

## 2027-01-09, of be2faf2

A second look at the same code, where the review above didn't go. No new bug was found, and the one
above is still open.

### What was tried

The page was the built one, in Chromium, with phones, contrast themes and keyboard layouts emulated.

- The replay's controls: 3,050 random presses and seeks over 122 rides, and dragging its slider by
  mouse and by touch. The slider, the chosen card and the caption kept in step.
- 1,908 clicks on every street and beside it, in 16 towns. Each chose the right street and
  direction. So did a tap on a zoomed phone, and one after turning the phone.
- A ride on the real clock, another tab in mid-ride, and leaving the page and coming Back. The sound
  was measured at the output: it doesn't clip, and dies away after Mute or leaving the tab. Still
  nobody has listened to it.
- 1,200 deals in one tab, none over 35 ms, and half an hour of the practice drive on a faked clock.
  The heap leveled off at about 4 MB.
- Large fonts, reduced motion, Caps Lock, and 36 frames of one replay's windows, by eye.
- Towns 0 to 499 of every night, searched by a separate model for other routes that fit her clues.
  The first two cases below came from that, and were then played on the page. Every town had a
  practice drive, and 16 of the 4,000 were the real route.

### For the owner to decide

1. **On a sleepy night, the crayon star can be a coin toss.** Spending every peek shows where the car
   is, but not always where it was before the nap, and the star needs both.
   - On night 6, town 25, peek on streets 1, 4 and 5. Place number 1 going east from (0,0), and
     number 4 going east from (3,0). The line fits every turn and glimpse, its parts meet, and it
     ends at her house. She's carried in, but gets no crayon star. Going east from (1,1) fits just as
     well, and earns it.
   - With a peek on street 1 and on the two after the nap, this is 45 of 1,500 sleepy rides. With
     peeks on streets 1 and 2 and the one where she wakes, it's 1 (night 8, town 4). With none before
     the nap, it's 1,142. The instructions say only to keep a peek for afterward.
2. **Spacing out her peeks can leave her guessing on the first night.** README.md names this gap. On
   night 1, town 215, peek on streets 1 and 3. On street 5 Teddy shows two arrows, one on our street,
   and spending the last peek to choose gets her caught. That's 1 of 2,500 rides on nights 1 to 5,
   or 7 if she first peeks on street 4. The instructions don't say to peek early.
3. **A high-contrast theme hides some things.** With dark forced colors, the map's paper turns black,
   and on night 5, town 3, the two radio masts all but vanish. With light ones, the current night's
   name is cream on white.
4. **On a phone, the "Copied" toast covers the start button.** At 375x667, copy the link and tap the
   middle of "Shut your eyes". The tap lands on the toast, until that's closed or goes after five
   seconds.
5. **At 320x568, the buttons hide two of the ending's three stars** until she scrolls. That's one of
   the nine tested screens, so look at it along with the bug above.
6. **S, N and P do nothing on a Russian keyboard layout.** The buttons still work.
