# Reviews

The four bugs below have since been fixed, and "Sketch the map" now asks first.

## 2027-01-08, of 9a11d74

Two bugs, both seen on the page in Chromium. Neither loses anything that's saved.

### Bugs

**1. An animal in plain view through the binoculars isn't noted if it's near.**

- **Input.** In woodland 7, the honey badger is about 25 m off, 35 degrees to her right. Turn your back on it, and back up for 13 m, so that she doesn't note it on the way. Press B, turn until it's in the middle of the picture, and wait 10 seconds.
- **Right answer.** It's noted, at 13 m and "through binoculars". The ticket says that through them she can make out each kind "from up to twice its usual distance", and the welcome card says "To note an animal, turn to face it." README.md lists a nearest distance among its choices, but its reason was that such an animal "doesn't fit", and this one does.
- **What it did.** At both 390 by 800 and 1280 by 800, the whole badger is in the picture, clear of the rim and the caption, with nothing in front of it. The journal stays at 0, and nothing says why. Lower the binoculars, and it's noted within a second.

**2. The bird can go on doubling back after she has found the bees.**

- **Input.** In woodland 132, follow the bird by the arrow keys until the baobab is 25 m off, and then walk straight at the tree. At "You found the bees!", the bird is a few meters from the tree, but not on its branch. Wait 2 seconds, hold the down arrow for a minute, and sketch the map.
- **Right answer.** "It came back 0 times", which is what the ending says without that last minute. README.md says that it doubles back "until you've found the bees". In other outings it stays at the nest while she explores, as a test in outing.tests expects.
- **What it did.** "It came back 7 times", and the map shows the bird trailing her to 80 m from the nest. Woodland 86 gives 6 times. It depends on just how she arrives: on the rules alone, this way of walking shows it in woodlands 72, 86, 90 and 132 of the first 149. Steering at the bird all the way never did, in 399.

### For the owner to decide

- **Should ending the outing during the meal cost her a comb?** Cut two, leave one, and sketch the map while the caption says "It's eating." The ending says "nothing for the bird", and the next nest drops from 4 combs to 3. README.md allows that, but nothing warns her. "Sketch the map" also has the focus from the find on, so a stray Space does it.
- **Should she be able to watch the meal through the binoculars?** At 1280 by 800 and about 7 m, the caption says "It's eating", and the bird and the wax are both below the picture.
- **Should a second finger work the buttons?** While one finger holds the picture, a tap on Binoculars does nothing, and she walks on. This was seen with Chromium's emulated touch, and not on a phone.
- **Should B go by its place on the keyboard, as W, A, S and D do?** In a Russian layout that key does nothing.
- **Is it enough that a perch is visible when it's picked?** For someone who keeps walking at the bird, 123 of 9,397 perches were hidden by the time that it landed.

### Tried, and found sound

- **On the rules:** following the bird to the nest in woodlands 1 to 10,000; four minutes of wandering and calling first, in 499; and a cut, leaving wax and backing away to a meal, in 1,499.
- **On the built page:** the ticket's cases 1 and 2; Back by a finger, the mouse and a repeating Enter, and interrupted by B and by the journal; the keys after a focused button is disabled or replaced; negative, huge and malformed woodland numbers; damaged and huge records; and a 30-minute outing, whose map took under a second.
- **Doing it twice:** the journal, Head home, and a double click or tap on "Sketch the map". In some windows "Walk it again" appears under the pointer, but the second press is dropped, and the map stays.
- **Not tried:** the sound, other browsers, a real phone, and the picture's sharpness on a dense screen, which this machine paints too slowly to keep sharp.

## 2027-01-08, of 2118eaa

A second look at the same code, in places that the review above left. Two more bugs, both seen on the built page in Chromium. Neither loses anything that's saved.

### Bugs

**1. A pinch before the walk leaves it zoomed in, with no buttons and no way to zoom out.**

- **Input.** Woodland 15 at 390 by 800, by touch. Spread two fingers on the welcome card until it's about twice as large, and tap "Follow the bird". Pinching the journal before "Walk on", or the ending's report before "Walk it again", does the same.
- **Right answer.** She gets the whole picture and its buttons, or can pinch back out to them, as she can in the journal. SPEC.md says "Every animal in the journal was really in view."
- **What it did.** Only a quarter of the page is on the screen. Call, Binoculars, Journal, Head home and Mute are all off it. Pinching, dragging, a double tap, turning the phone and a reload all leave the zoom as it is. No button comes into view until she finds the bees. If the pinch was on the left of the card, the impala goes into the journal without ever being on the screen. This was seen with Chromium's emulated touch, and not on a phone.

**2. She can be caught on open ground, and the distance walked goes on rising.**

- **Input.** In woodland 148, set out, hold the up arrow for 90 seconds without turning, and head home.
- **Right answer.** README.md says that she "edges round whatever is in her way". If she can't, the distance stops at about 51 m, as it does in most corners where she's held up.
- **What it did.** After about 20 seconds she shuffles on one spot beside the giraffe, with clear grass ahead, until she's steered away. The distance gains 14 m every 10 seconds. The ending says "You walked 149 m", beside a path that's about 50 m long by the map's own scale. It's the same at 1280 by 800 and 390 by 800. On the rules alone, two minutes of the up arrow ends like this in 43 of woodlands 1 to 500, mostly at the woodland's edge.

### For the owner to decide

- **Should "Sketch the map" ask first while she hasn't touched the nest?** At 390 by 800 it appears at the bottom right, where a thumb may have been walking her. The find stops her, and the next press on that spot ends the outing with no honey, and can't be undone.
- **Should the caption say "Back away!" on a phone?** It does when a cut will outlast the last puff, but a finger can't back up unless a comb is on the ground. Holding the picture's edge does save her from the sting.
- **Should a double click on Smoke cost two puffs?** It spends two of her three, for a tenth of a second more calm.
- **Should Cut keep the focus?** Tab to it and press Enter, and the focus is lost as it's disabled. When the comb is in her bag, Enter does nothing. E still works.

### Tried, and found sound

- **"Goes exactly as before":** 20 outings with wandering, cuts and wax, played with the same keys on this page and on that of 6e866ad, from before the binoculars. The captions, the endings and the maps' pixels were the same.
- **On the rules:** following the bird to the nest in 5,000 woodlands numbered from 10,001 to 20 million; a perch to come back to from 214,532 places in 40 woodlands; and 600 harvests of random moves and chores, at 20 to 240 frames a second, with no panic. Turning round freed her from each of 175 corners.
- **The record:** storage that's blocked outright, or fills up after a record is saved; two tabs in mid-outing; and the browser's Back to a finished outing, which doesn't count it again.
- **The page:** B with Caps Lock or Shift; Enter held on Smoke; the ending's list in short laptop windows; and saving a zoomed map just before "New woodland". With frames fed at 60 a second, a dense screen's canvas keeps all its pixels through the binoculars.
- **Not tried:** listening to the sound (the audio does start), other browsers, a real phone and a screen reader.
