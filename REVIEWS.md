# Reviews

## 2027-01-08, at d9b9520

I played the built page in Chromium, with a mouse, keys and emulated touch, in windows from 320 by 200 to 2560 by 480. Places below are meters east and north, on plain 42.

- **Moving the map:** Escape, letting go outside the window, a second finger or mouse button, 90 turns, and turns at the edge and in a narrowed window.
- **Reports:** exact, shrunk, mirrored, heaped and 4.9 km wide maps, and one with two strays and a swap. I also scored exact swaps, single guesses, rough maps, mirror images and wild guesses on 1,000 plains at each level. Every exact swap of one pair was named rightly, and no single guess on an exact map was taken for a swap or blamed on another landmark.
- **The rest:** odd links, double clicks, a held Enter, habits across reloads, two tabs saving, a journal cut short, and full storage.

I found one bug, and no panic or wrong score.

### Bug: in a small window that's wider than it's tall, the plain vanishes and the round can't be played

- **Input.** Open `/?plain=42` in a window of 412 by 380, about what a phone gives in split screen. Press "Climb the lookout", wait for the map, and tap five places on it.
- **Right answer.** The plain is shown to study, and each landmark can be placed, as SPEC.md says. There's room for it: at 380 by 412 the canvas is 380 by 214, and the same round can be finished. README.md's limits give no smallest window.
- **What it did.** The canvas is a strip 12 pixels wide, beside a panel that counts down and says "Learn where all 5 landmarks stand." No landmark can be made out, and nothing says why. After the five taps, the button reads "4 still to place". At 427 by 267, which is 1280 by 800 zoomed to 300%, the canvas is 27 pixels wide, with the same result. At 400 by 380 it has no width, and no tap places anything.

### For the owner to decide

Each of these follows the rules or a stated limit, but could hurt a player. The worst is first.

1. **Scrolling to the turn buttons can spoil the map.** At Navigator on a phone of 390 by 664, they're out of view, and the tray fills much of the panel. A swipe up that starts on a tile doesn't scroll. One of 150 pixels from the red tower's tile dropped that tower on the map, and took an exact map from 100 to 85, with no undo. One of 60 pixels left the tower chosen, which disabled the buttons.
2. **A choice in the tray can't be taken back.** With all five placed, drag the palm from the tray, and press Escape. It stays chosen, even after another Escape or a click on its tile. A drag on bare paper then moves the palm alone, and a map that had 100 got 85.
3. **A mirror image is nearly always told of swaps.** That was so on 89% of plains at Scout, and 97% at the other levels, and the best got 86. On plain 42 at Scout, negate every landmark's east. The map gets 77, "A map to trust", and "You swapped the roofed well with the palm", with no warning about chance. It then counts toward habits, with a turn of 56°.
4. **Wild guesses are told of swaps and strays,** as README.md's limits say. At Scout, about 12% got a swap and 4% a stray, and the best got 75. At Guide that was 4% and 2%, and at Navigator about 1% each.
5. **Extra taps can throw a report away, and it can't be reopened.** At 390 by 844, "Back to camp" appears under the right end of "Compare with the truth" at Navigator. A second tap there after 0.3 s is ignored, but one after 0.45 s leaves the report. Tapping "Next" about five times a second stops at the caravan for one tap, and the tenth starts another plain. The journal keeps its line.
6. **A turn can't always be turned back,** where rules 14 and 15 meet. On an exact map at Scout, at 1280 by 800, take the roofed well by its edge at (400, 373), and let go at (1255, 373). Its center is now off the canvas. "Turn left" is made, but "Turn right" then has no room, so the map stays 2° turned. Narrowing the window can do the same.
