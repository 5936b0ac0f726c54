# Reviews

## 2027-01-09, of 22f4775

One small bug, in the layout on short phones. None was found in the game's rules.

### What was tried

All of it was on the built page in Chromium, with phones emulated. Nobody listened to the sound.

- 380 rides of random waits, skips, peeks, pauses, taps and arrow keys, over all eight nights. A
  model written for this review agreed on every caption, card, place of the crayon, ending, star and
  replay count.
- 960 planned rides, with every way of spending the peeks that README.md allows before our street.
  Each left one place.
- Double clicks and taps, held keys, two tabs, storage that's full, refused or cut short, odd and
  huge links, the site in a subfolder, and a sleepy ride on 48 sizes of screen.

### Bugs

1. **On a short phone, the buttons cover the map and the note.**
   - Input: an upright screen of 320x454 or 360x512, about what's left of the tested 320x568 and
     360x640 once a browser shows its bars. Open `?night=1&town=2`, start, peek and draw a line.
     Then settle, and watch the replay.
   - Right: README.md says that on a phone a ride has the whole map in view, and the ending and the
     replay have their whole map clear. She should also see the note that reads her line back.
   - Seen: at 320x454, the buttons cover the whole note and the map's last 5 pixels during the
     ride. At the ending and in the replay, the map's last 76 pixels of 228 are hidden, with its
     bottom row of streets. At 360x512 they cover the note's last line, and then the map's last 18
     pixels. Scrolling brings them out. The nine tested screens are fine.

### For the owner to decide

1. **One skip too many loses the ride.** On night 1, town 2, a skip at 27.9 seconds stops at the
   turn into our street. One at 28.1 lands on the gravel, and settling then gives "I saw those eyes
   move". The instructions warn of it, but a press that's meant for the last corner can be a moment
   late.
2. **Space on a focused button peeks.** On the same ride, click Pause on street 5, and press Space to
   drive on. She peeks, and is caught by the porch light. A test asks for this.
3. **Saving every peek for after the nap can leave her guessing.** On night 8, town 19, only streets
   4 and 5 come between the nap and ours. With a peek on each and one left, two places still fit on
   our street. This was 1 of 1,200 sleepy rides, and the instructions don't warn of it.
4. **Some naps matter only because of a car that drove past her house.** On night 6, town 0, peek on
   streets 1 to 3. The replay says that two places fit on street 8, but the other car was on our
   street at street 6, and would have stopped. So a careful player needs no peek after the nap. In
   136 of 1,200 sleepy rides, that leaves one place if she knows where she nodded off.
5. **A peek just after a skip names a street that isn't in the windows yet.** On night 1, town 2,
   peek, then press N, Space and P quickly. The caption says "poplars on both sides" and "moon to the
   right", under the last street's pines and a moon that's ahead. It comes right within two seconds
   of driving, and the card's sketch is right.

### Slips in the wording

- The replay says "Z is where you settled down" even if she never settled, and there's no Z.
- README.md said that a skip onto the gravel shuts her eyes. A peek on our street stays open, as it
  does if she waits. That's what the ticket asks, so README.md was corrected.
