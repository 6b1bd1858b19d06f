# Reviews

## 2027-01-08, of ae13495

I found two small bugs, and no panic, wrong count or lost moon.

### Bugs

1. **On an upright phone, the readout covers a fresh moon's tip while Slopes is on and a season shows.**
   - Input: open the page at 390 by 780 with a touch screen, turn Slopes on, and wait until about 3 seconds after it opened.
   - Right: the ticket says that a fresh moon stays clear of the controls at that size, and its case 8 counts the readout as one.
   - Seen: the readout reaches down to 263 pixels, and the top 30 or so of the potato, which is the tip that's shedding, pass under it. With Slopes on and no season, five fresh peanuts were clear with their long ends up.
2. **On Sand, a still moon of well over 500 grains can slide for ever.**
   - Input: `World(:ball, 5)` on Sand. Hold the spin at 0.9 until 3,000 grains are left, and then keep it at 0.
   - Right: it comes to rest. README.md says that a still moon does, and excepts only scraps of under 500 grains.
   - Seen: 12 minutes later it has 3,099 grains and still makes 18 slides in 10 seconds, which leave the piles as they were. The same happens to clovers 6 and 10 worn to 3,000, and to ball 10 worn to 700. That's 4 of 192 worn moons on Sand, and none of 192 on Gravel. It's too few slides for the readout to say "Landslides".

### For the owner to decide

- **Holding Ctrl+Z down runs through every step of Undo, and there's no redo.** The key's repeats each count, though those of G and X don't. Changes of ground use up the ten steps too, so ten presses of G put an earlier mistake out of reach.
- **A tab that still has the page from before Ground calls a good moon unreadable.** It lists one that a newer tab kept as "This moon can't be read", beside a working Delete. It doesn't say that a reload would mend that.
- **A damaged file usually opens with no warning,** since it has no checksum, as README.md says. Of 400 copies of a file with one bit changed, 316 opened. Each of those ran, and kept its 300,000 grains.
- **At 568 by 320, Ground has pushed the hint off the top of the window,** by 19 to 33 pixels, so its first line or two can't be read. It fitted before. The ticket lets smaller windows overlap the moon's tips, and doesn't mention this.
- **One clover in 600 misses case 1's range.** Clover 346 moves 20,051 grains on Gravel, where the ticket allows 20,000. Gravel has to stay as it was, so it's the range that would have to give.

### What I tried

- **The built page, in Chromium with a software GPU.** Keys while the slider, the menu, About, the shelf or its question has the focus. A release over the toolbar, a second finger, and a canceled touch. 19 window sizes, beside the page from before Ground. Odd names, and a row that another tab deletes. Files that are empty, cut short, doubled or opened twice. A moon that the earlier page kept. Spinning a moon to nothing, downloading and opening it, and pouring it back.
- **The rules, in tests that I didn't commit.** All 4,000 fresh moons fit in the 300,000 grains. Cases 1 to 3 held on 100 clovers, and I ran case 1's Gravel and Boulders on 600. After each of 960 turns of random play, the moon's file opened and went on byte for byte as the moon did. On each ground, a moon that was left alone for 20 years of seasons lasted, and its files opened.
- **The proofs, with four slips planted in a copy.** They all still passed when Keep deleted from a full shelf and always said "Kept", when Keep and Download wrote a different moon, when `read` refused every moon of over 10 grains, and when a quake left the ground looser than wholly loose. README.md now says that those parts are only tested.

## 2027-01-08, a second review, of eb71a27

The code is the same as in the review above, so its two bugs are still open. I found two more, and no panic, wrong count or lost moon.

### Bugs

1. **A still moon that's been poured out to a long tip sheds for ever, and can spin itself up.**
   - Input, on the page at 960 by 600: pause, choose Boulders, New moon and Peanut, set the spin to 0, and choose Pour. Play, and wait 12 seconds. Press on the right tip, at (699, 305), drag right at about 3.5 pixels a second for 25 seconds, and let go. Set the spin to 0 every 10 seconds, to keep the seasons off. Peanuts differ, and it took two of my three tries.
   - Input, with no page: `World(:peanut, 1)` on Gravel. Set the spin to 0.9, and 20 seconds later hold it at 0 for 20. Press Pour on the farthest pile, move straight outward at 0.4 cells a second for 60 seconds, and let go. Keep the spin at 0.
   - Right: the gravel lands or escapes, the moon comes to rest, and its spin stays near 0. README.md says that a still moon comes to rest. It also says that a grain which slides past 62 cells is shed at any spin, but not that this never ends.
   - Seen: on the page, a white ball of gravel hangs on the tip. The readout said "Shedding gravel", an "endless" day and 3,440 in flight, both at the release and 3 minutes later. With no page, 8,444 are still in flight after 10 minutes, and none has escaped in the last 7.
   - The worst that I saw: `World(:peanut, 3)` on Gravel, held at 0.9 for 25 seconds and at 0 for 20, and then poured on for 90 seconds at 1 cell past its reach, along x. It keeps 25,945 in flight for 10 minutes. With no hand, season or escaping grain, its spin goes from 0 to -0.09 in 24 seconds, which is a day of 19 hours.
   - Each moon that did this reached about 62 cells or more. Four tries on Sand all stopped shedding.
2. **The Spin slider's thumb is one move behind the pointer, and a move back to the last place is lost.**
   - Input: pause. Drag the thumb to 0, go one pixel past it, come back that pixel, and let go. A mouse at 1280 by 720 and a finger at 390 by 780 do the same.
   - Right: the spin is 0 and the day is "endless", since that's where the pointer was let go. The thumb stays under the pointer.
   - Seen: the thumb shows 0 while it's held, but the spin is -0.01 and the day is "174 h 32 min". The thumb jumps to -0.01 on release.
   - The error is as large as the last move. On a fresh ball, paused or not, drag from 0.52 to 0 in one move and back in another, and the moon is left stopped. Press and hold on the track at -0.5, and the moon turns backward while the thumb stays at 0.52 until the release.

### For the owner to decide

- **A double click on a kept moon's Open also presses on the scene.** The shelf has gone by the second click, which ends a pause and uses the tool if the moon is under it. At 1280 by 720, with Strike chosen, the fourth row's Open threw about 3,500 grains off the moon that it had just opened. The kept copy is unharmed.
- **The letter keys follow the keyboard's layout.** With a Russian one, the G key does nothing.

### What I tried

- **Sculpting, on each ground, in a program that I didn't commit.** Pouring a tip outward, pouring all 300,000 grains onto the middle, scooping a moon away or through its waist, and 1,200 strikes on one spot. Each of those moons' files opened. Scooping one side moved grains on the other, for every shape and ground. I also dropped scoopfuls from 30 to 80 cells out, on Gravel.
- **The built page, in Chromium with a software GPU, mostly with its draw calls turned off.** The slider by mouse, finger and keys. A double tap on Delete where the question's own Delete comes up under the finger, which deleted nothing. Enter held on Keep, two mouse buttons at once, and a click outside the menu or About. Losing the GPU or resizing during a scoop, windows from 1 pixel to 5,120 wide, leaving and coming Back, and forced colors. A full disk quota, and storage cleared while the shelf was open.
- **Proved rules, on the page.** After five runs of eight random actions, each of the 40 Undos gave back the earlier moon's file, byte for byte. The readout's total was 300,000 whenever I read it.
