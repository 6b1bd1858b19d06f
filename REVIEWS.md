# Reviews

## 2027-01-08, of ae13495

I found two small bugs, and no panic, wrong count or lost moon.

### Bugs

1. **On an upright phone, the readout covers a fresh moon's tip while Slopes is on and a season shows.**
   - Input: open the page at 390 by 780 with a touch screen, turn Slopes on, and wait until about 3 seconds after it opened.
   - Right: the ticket says that a fresh moon stays clear of the controls at that size, and its case 8 counts the readout as one.
   - Seen: the readout reaches down to 263 pixels, and the top 30 or so of the potato, which is the tip that's shedding, pass under it. With Slopes on and no season, five fresh peanuts were clear with their long ends up.
2. **On Sand, a still moon of well over 500 grains can slide for ever.**
   - Input: `World(:ball, 5)` on Sand. Hold the spin at 0.9 until 3,000 grains are left, and then keep it at 0.
   - Right: it comes to rest. README.md says that a still moon does, and excepts only scraps of under 500 grains.
   - Seen: 12 minutes later it has 3,099 grains and still makes 18 slides in 10 seconds, which leave the piles as they were. The same happens to clovers 6 and 10 worn to 3,000, and to ball 10 worn to 700. That's 4 of 192 worn moons on Sand, and none of 192 on Gravel. It's too few slides for the readout to say "Landslides".

### For the owner to decide

- **Holding Ctrl+Z down runs through every step of Undo, and there's no redo.** The key's repeats each count, though those of G and X don't. Changes of ground use up the ten steps too, so ten presses of G put an earlier mistake out of reach.
- **A tab that still has the page from before Ground calls a good moon unreadable.** It lists one that a newer tab kept as "This moon can't be read", beside a working Delete. It doesn't say that a reload would mend that.
- **A damaged file usually opens with no warning,** since it has no checksum, as README.md says. Of 400 copies of a file with one bit changed, 316 opened. Each of those ran, and kept its 300,000 grains.
- **At 568 by 320, Ground has pushed the hint off the top of the window,** by 19 to 33 pixels, so its first line or two can't be read. It fitted before. The ticket lets smaller windows overlap the moon's tips, and doesn't mention this.
- **One clover in 600 misses case 1's range.** Clover 346 moves 20,051 grains on Gravel, where the ticket allows 20,000. Gravel has to stay as it was, so it's the range that would have to give.

### What I tried

- **The built page, in Chromium with a software GPU.** Keys while the slider, the menu, About, the shelf or its question has the focus. A release over the toolbar, a second finger, and a canceled touch. 19 window sizes, beside the page from before Ground. Odd names, and a row that another tab deletes. Files that are empty, cut short, doubled or opened twice. A moon that the earlier page kept. Spinning a moon to nothing, downloading and opening it, and pouring it back.
- **The rules, in tests that I didn't commit.** All 4,000 fresh moons fit in the 300,000 grains. Cases 1 to 3 held on 100 clovers, and I ran case 1's Gravel and Boulders on 600. After each of 960 turns of random play, the moon's file opened and went on byte for byte as the moon did. On each ground, a moon that was left alone for 20 years of seasons lasted, and its files opened.
- **The proofs, with four slips planted in a copy.** They all still passed when Keep deleted from a full shelf and always said "Kept", when Keep and Download wrote a different moon, when `read` refused every moon of over 10 grains, and when a quake left the ground looser than wholly loose. README.md now says that those parts are only tested.
