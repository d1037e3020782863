# Reviews

## 2027-01-08, of 9a11d74

Two bugs, both seen on the page in Chromium. Neither loses anything that's saved.

### Bugs

**1. An animal in plain view through the binoculars isn't noted if it's near.**

- **Input.** In woodland 7, the honey badger is about 25 m off, 35 degrees to her right. Turn your back on it, and back up for 13 m, so that she doesn't note it on the way. Press B, turn until it's in the middle of the picture, and wait 10 seconds.
- **Right answer.** It's noted, at 13 m and "through binoculars". The ticket says that through them she can make out each kind "from up to twice its usual distance", and the welcome card says "To note an animal, turn to face it." README.md lists a nearest distance among its choices, but its reason was that such an animal "doesn't fit", and this one does.
- **What it did.** At both 390 by 800 and 1280 by 800, the whole badger is in the picture, clear of the rim and the caption, with nothing in front of it. The journal stays at 0, and nothing says why. Lower the binoculars, and it's noted within a second.

**2. The bird can go on doubling back after she has found the bees.**

- **Input.** In woodland 132, follow the bird by the arrow keys until the baobab is 25 m off, and then walk straight at the tree. At "You found the bees!", the bird is a few meters from the tree, but not on its branch. Wait 2 seconds, hold the down arrow for a minute, and sketch the map.
- **Right answer.** "It came back 0 times", which is what the ending says without that last minute. README.md says that it doubles back "until you've found the bees". In other outings it stays at the nest while she explores, as a test in outing.tests expects.
- **What it did.** "It came back 7 times", and the map shows the bird trailing her to 80 m from the nest. Woodland 86 gives 6 times. It depends on just how she arrives: on the rules alone, this way of walking shows it in woodlands 72, 86, 90 and 132 of the first 149. Steering at the bird all the way never did, in 399.

### For the owner to decide

- **Should ending the outing during the meal cost her a comb?** Cut two, leave one, and sketch the map while the caption says "It's eating." The ending says "nothing for the bird", and the next nest drops from 4 combs to 3. README.md allows that, but nothing warns her. "Sketch the map" also has the focus from the find on, so a stray Space does it.
- **Should she be able to watch the meal through the binoculars?** At 1280 by 800 and about 7 m, the caption says "It's eating", and the bird and the wax are both below the picture.
- **Should a second finger work the buttons?** While one finger holds the picture, a tap on Binoculars does nothing, and she walks on. This was seen with Chromium's emulated touch, and not on a phone.
- **Should B go by its place on the keyboard, as W, A, S and D do?** In a Russian layout that key does nothing.
- **Is it enough that a perch is visible when it's picked?** For someone who keeps walking at the bird, 123 of 9,397 perches were hidden by the time that it landed.

### Tried, and found sound

- **On the rules:** following the bird to the nest in woodlands 1 to 10,000; four minutes of wandering and calling first, in 499; and a cut, leaving wax and backing away to a meal, in 1,499.
- **On the built page:** the ticket's cases 1 and 2; Back by a finger, the mouse and a repeating Enter, and interrupted by B and by the journal; the keys after a focused button is disabled or replaced; negative, huge and malformed woodland numbers; damaged and huge records; and a 30-minute outing, whose map took under a second.
- **Doing it twice:** the journal, Head home, and a double click or tap on "Sketch the map". In some windows "Walk it again" appears under the pointer, but the second press is dropped, and the map stays.
- **Not tried:** the sound, other browsers, a real phone, and the picture's sharpness on a dense screen, which this machine paints too slowly to keep sharp.
