# Reviews

## 2027-01-08, at d9b9520

I played the built page in Chromium, with a mouse, keys and emulated touch, in windows from 320 by 200 to 2560 by 480. Places below are meters east and north, on plain 42.

- **Moving the map:** Escape, letting go outside the window, a second finger or mouse button, 90 turns, and turns at the edge and in a narrowed window.
- **Reports:** exact, shrunk, mirrored, heaped and 4.9 km wide maps, and one with two strays and a swap. I also scored exact swaps, single guesses, rough maps, mirror images and wild guesses on 1,000 plains at each level. Every exact swap of one pair was named rightly, and no single guess on an exact map was taken for a swap or blamed on another landmark.
- **The rest:** odd links, double clicks, a held Enter, habits across reloads, two tabs saving, a journal cut short, and full storage.

I found one bug, and no panic or wrong score.

### Bug: in a small window that's wider than it's tall, the plain vanishes and the round can't be played

- **Input.** Open `/?plain=42` in a window of 412 by 380, about what a phone gives in split screen. Press "Climb the lookout", wait for the map, and tap five places on it.
- **Right answer.** The plain is shown to study, and each landmark can be placed, as SPEC.md says. There's room for it: at 380 by 412 the canvas is 380 by 214, and the same round can be finished. README.md's limits give no smallest window.
- **What it did.** The canvas is a strip 12 pixels wide, beside a panel that counts down and says "Learn where all 5 landmarks stand." No landmark can be made out, and nothing says why. After the five taps, the button reads "4 still to place". At 427 by 267, which is 1280 by 800 zoomed to 300%, the canvas is 27 pixels wide, with the same result. At 400 by 380 it has no width, and no tap places anything.

### For the owner to decide

Each of these follows the rules or a stated limit, but could hurt a player. The worst is first.

1. **Scrolling to the turn buttons can spoil the map.** At Navigator on a phone of 390 by 664, they're out of view, and the tray fills much of the panel. A swipe up that starts on a tile doesn't scroll. One of 150 pixels from the red tower's tile dropped that tower on the map, and took an exact map from 100 to 85, with no undo. One of 60 pixels left the tower chosen, which disabled the buttons.
2. **A choice in the tray can't be taken back.** With all five placed, drag the palm from the tray, and press Escape. It stays chosen, even after another Escape or a click on its tile. A drag on bare paper then moves the palm alone, and a map that had 100 got 85.
3. **A mirror image is nearly always told of swaps.** That was so on 89% of plains at Scout, and 97% at the other levels, and the best got 86. On plain 42 at Scout, negate every landmark's east. The map gets 77, "A map to trust", and "You swapped the roofed well with the palm", with no warning about chance. It then counts toward habits, with a turn of 56°.
4. **Wild guesses are told of swaps and strays,** as README.md's limits say. At Scout, about 12% got a swap and 4% a stray, and the best got 75. At Guide that was 4% and 2%, and at Navigator about 1% each.
5. **Extra taps can throw a report away, and it can't be reopened.** At 390 by 844, "Back to camp" appears under the right end of "Compare with the truth" at Navigator. A second tap there after 0.3 s is ignored, but one after 0.45 s leaves the report. Tapping "Next" about five times a second stops at the caravan for one tap, and the tenth starts another plain. The journal keeps its line.
6. **A turn can't always be turned back,** where rules 14 and 15 meet. On an exact map at Scout, at 1280 by 800, take the roofed well by its edge at (400, 373), and let go at (1255, 373). Its center is now off the canvas. "Turn left" is made, but "Turn right" then has no room, so the map stays 2° turned. Narrowing the window can do the same.

## 2027-01-08, second review, at 1d09454

The code is as it was for the review above, so its bug is still open. I looked where that review didn't, in the built page in Chromium, with a mouse, keys and emulated touch. I had no real phone. Places are meters east and north, in the tray's order.

- **Phones and the browser:** pinching, rotating in the middle of a map, leaving and coming back, refused storage, a refused clipboard, and scoring nine landmarks on a processor slowed six times, which took 0.6 s.
- **Controls:** a whole round by keys alone, the caravan's slider, Share, replaying a link, and filling and sorting a journal of 50 maps.
- **Two faults at once,** on 300 plains at each level: two swaps, two guesses, a swap with a guess, and three landmarks in one another's places. Two exact swaps always gave two pairs. At Guide and Navigator, only the last kind ever got an exact landmark blamed.
- **The grid's summary,** on maps that were enlarged evenly or stretched one way, and on thousands of rough and wild ones.

I found two bugs, and no panic, wrong score or lost journal.

### Bug 1: a player who zooms in at the lookout is trapped on the map

- **Input.** On a touch screen of 390 by 844, open `/?plain=42` and press "Climb the lookout". Spread two fingers on the middle of the plain for a closer look, to a zoom of 2.2, and wait for the map. Then pinch to zoom out.
- **Right answer.** The player can get back to the whole map and the tray, place each landmark and compare, as SPEC.md says. The page let them zoom in, and the same pinch does zoom out during the countdown.
- **What it did.** The middle of the map fills the screen, with no tray, no question and no "Compare with the truth". Two pinches, a swipe and a double tap neither zoomed nor scrolled. Each placed a landmark instead, taking the count from five still to place to one. Rotating the emulated screen didn't bring the panel back, so I found no way to finish the round by touch. It's the same at 390 by 664 with a zoom of 1.9, and at 844 by 390 with 2.2. At 1.4, part of the panel stays in view, but a pinch on the map still places a landmark.

### Bug 2, a small one: the grid's summary can name the wrong quarter when one is folded over

- **Input.** On plain 42 at Guide, at 1280 by 800, draw (662, 246), (773, -536), (268, 200), (-834, -386), (346, -808), (-176, -44), (368, 812). Compare, and open Warp.
- **Right answer.** "Stretched southwest", to 232%. README.md says that the summary names the quarter whose area changed most, and that a folded one counts as 0%. The page's grid has the two eastern quarters folded, the northwest at 92% and the southwest at 232%. So the southwest changed by 132 points, and no other by over 100.
- **What it did.** "Squeezed southeast", and "The southeast changed most, to 0% of its true area." I saw this only on wild guesses, and on under one in a thousand of those.

### For the owner to decide

None of these breaks a rule, but each could hurt a player. The worst is first.

1. **Landmarks that are exactly right can be called swapped.** README.md's limits warn only of wild guesses. At Scout, an exact landmark was named in a pair on 10% of maps with one swap and one guess, 4% with two guesses, and 15% with three in one another's places. That last was 4% at Guide, and under 1% at Navigator.
   - On plain 151 at Scout, draw (-238, 602), (-14, -617), (262, 590), (-489, -489), (569, -80). Both wells are exact, the towers are swapped, and the palm is a guess. It gets 81, "A map to trust", and "You swapped the sweep well with the domed well", with no warning about chance. Its turn of 179° counts toward habits.
   - On plain 88 at Navigator, put the sweep well at the palm's place, the palm at the red tower's, and the red tower at the sweep well's. It's told of four pairs and a turn of 180°. Three of the pairs are made of the six exact landmarks.
2. **On a short phone, "Next" never shows a step's explanation.** At 390 by 664 and 844 by 390, all of it stays out of view on every step, unless the player thinks to scroll. That includes which pair was swapped, the warning about chance, both sliders and the caravan's logbook. At 390 by 664, the nine steps end neatly at the buttons, so only the scroll bar suggests more.
3. **A pinch on a finished map slides it.** At 390 by 844, spreading two fingers by about 40 pixels each on an exact map gave a Shift of "250 m southwest", and the caravan found 2 of 5. There's no undo.
4. **A map that's flattened evenly has one quarter blamed.** Multiply every north by 0.56, which is how the plain looks from the lookout, so that every part has 56% of its area. A quarter was singled out on over 98% of plains, and the figure given ran from 32% to 90%. Plain 42 at Scout says "The southeast changed most, to 45% of its true area." That's true of the grid, but it comes from where the landmarks happen to stand.
