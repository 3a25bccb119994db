# Before the Dust Arrives

This game shows you how your memory bends a map. You have a few seconds to learn where a desert's wells, towers and lone trees stand. A sandstorm covers them, and you put each on a blank map. The page then takes your errors apart, so that you can tell a map that's only shifted or shrunk from one with real mistakes.

## Running it

It's a web page, written in Stet, whose pages are experimental. You need Node 22.15 or later, and the tests need Chromium.

    stet run --watch     # serves the page at http://127.0.0.1:8080
    stet prove           # proves the claims
    stet test --scripts  # runs all the tests

## Playing a round

1. Choose Scout, Guide or Navigator, which have 5, 7 and 9 landmarks, and climb the lookout. The storm waits while the tab is hidden.
2. Click or tap the map to place the landmark that's asked for, or choose or drag another from the tray. Drag a placed one to move it, and press Escape to abandon a drag. On the map, the arrow keys aim, Shift makes them finer, and Enter places. Once they're all down, you can slide the whole map by its paper, or press "Turn left" or "Turn right".
3. Press "Compare with the truth", and step through the report. It ends with a grid that's bent as your memory bent the country, and a caravan that tries your directions. Each has a slider to wind it back.
4. Press Share to copy a link to the same plain, or Journal to see your past maps and your habits.

For example, open <http://127.0.0.1:8080/?plain=42>, climb the lookout, and wait for the blank map. Keep the mouse off it, and press these keys:

| For the | Press | Which puts it at |
|-|-|-|
| roofed well | → 5 times, ↑ 4 times, Enter | 250 m east, 200 m north |
| red tower | ← 2 times, ↓ 11 times, Enter | 150 m east, 350 m south |
| white tower | ← 7 times, ↑ 12 times, Enter | 200 m west, 250 m north |
| palm | ← once, ↓ 6 times, Enter | 250 m west, 50 m south |
| dead tree | → 7 times, ↓ 2 times, Enter | 100 m east, 150 m south |

Compare it with the truth, and you get 83 marks, "A map to trust". The map is "50% too small", which costs nothing. You swapped the two towers, which costs 10 marks, and the mistakes that are left cost 7. The caravan finds only 1 of the 5.

## Rules

### What must always hold

- **Every landmark is placed exactly once before scoring.** Placing one again moves it, and placing or dragging one moves no other.
- **The map counts as it stands when it's compared.** That's the map "as drawn", which the report, the caravan and the journal all use. A drag that hasn't been let go is no part of it.
- **A map that is only shifted, turned or evenly scaled gets 100,** with no strays or swaps. A mirror image doesn't.
- **Two landmarks are called swapped only if exchanging them substantially improves the fit,** and one is called a stray only in a reading that passes. A stray has no part in the others' fit or marks.
- **No reading that passes has more marks than the one that's reported,** so looking for swaps and strays never lowers a score.
- **A doubtful report says so, and never counts toward habits.**
- **The caravan tries every landmark exactly once,** and finds it if and only if it comes within 250 m of it while making for it.
- **Sliding or turning never bends the map,** or carries a landmark's center off the canvas.
- **A pinch never changes the map,** or leaves you unable to finish the round.
- **A shared link always shows the same plain.** A plain is its number and its level together, so choosing another level gives another plain.

### Drawing the map

- **A landmark can go anywhere on the canvas,** even outside the ring, up to 5 km each way from the middle.
- **The whole map can be moved** once every landmark is placed and none is chosen in the tray, and a hint then says so. During any drag, the turn buttons are disabled and the keys slide nothing.
- **A slide moves every landmark by the same whole meters.** They follow a drag of bare paper, and settle when it's let go. Escape abandons the drag, as does letting go away from the canvas. An arrow key slides them 50 m, or 10 m with Shift. They all stop when the first reaches an edge, and can go on along it.
- **A turn is 2° about the average of their places,** and right is clockwise. One that has no room isn't made, and the hint says why. Turns are rounded to the meter, but the rounding doesn't add up, so as many turns the other way put the map back exactly, if they have room.
- **A landmark that's already off the canvas,** as in a narrowed window, can be slid or turned back, but no farther out.
- **A pinch zooms the page.** Once a second finger lands, on the map or beside it, any drag is abandoned. Nothing is placed or moved until they have all lifted, and the choice in the tray is then as it was before. One finger works the same at any zoom.

### Scoring

The *fit* is the slide, turn and scaling that best take your map to the truth, by least squares. A map's *shape* is 100 marks, less one for each whole percent that the remaining error is of the true landmarks' distance from their middle, both by root mean square.

A *reading* explains a map as some *strays*, which were forgotten, and some swapped pairs among the other landmarks, which are *kept*. It may have neither. Its shape is what the kept ones earn with the pairs exchanged, as if the plain had no others. Its marks are that shape, less 15 for each stray and 10 for each pair. A reading passes if any pairs and strays that it has do.

- **Pairs pass** when all of these hold among the kept landmarks:
  - Each pair wins back at least 10 marks, and at least a third of those that were lost, with the other pairs already exchanged.
  - The shape reaches 60, since some exchange would improve any wild guess.
  - Leaving any one landmark off, with nothing exchanged, wouldn't beat that shape by more than 10.
- **Strays pass** when all of these hold:
  - There's at most one at Scout, and two at the other levels.
  - More than half of the plain's landmarks are neither strays nor swapped.
  - The shape reaches 70.
  - The kept landmarks' fit leaves each stray more than 300 m from its true place. That's the stray's distance.
  - Setting each aside lifts the shape by more than 15, with any other already aside and the pairs exchanged.
- **The passing reading with the most marks is reported.** In a tie, fewer strays win, and then no pairs beats some, so a lone pair that wins back exactly 10 isn't reported. Past that either may be named, but the same map always reads the same way.

### The report

- **"As drawn" and the caravan use every landmark,** where it was placed. Shift, Turn, Size, Swaps, Mistakes, the grid, the warning about mere chance and the journal's habits come from the kept landmarks alone. The bars compare those steps' squared errors and the strays' squared distances.
- **The costs under Swaps, Strays and Mistakes add up to the marks lost.**
- **A report is doubtful** when it names any pair and its Turn, as shown, is over 45° either way, with or without strays. Its heading is "An uncertain match", and Swaps says "You may have swapped". Doubt changes no mark, pair, stray, figure or picture.
- **A map resembles its plain** when its reading's shape reaches 60 and its report isn't doubtful, even if it has strays. For any other map, the steps from Shift to Mistakes warn of mere chance.
- **The Strays step joins each stray to its true place,** and labels the whole of its distance. If the fit carries a stray out of view, or onto the key or the other stray, a sign at the edge or beside those points to it.
- **A stray is dark, with a dashed line,** on Strays and Mistakes. Mistakes labels only the kept landmarks. In the key, "Your map" has a pale dot with an outline and "Stray" a dark one, like their tokens.
- **Warp names the quarter whose area changed most,** unless all four changed alike. One that is folded over counts as 0%, and where quarters tie, either may be named.

### The caravan

- **It follows your map as you drew it,** for the order of its legs and their distances and bearings. So a shift or a turn can lose it even at full marks. It affects nothing else in the report.
- **Any point of a leg can find its landmark,** including both ends, and exactly 250 m counts. At the first such point, the caravan goes straight to the landmark, where the next leg starts. "Found" isn't shown before then. Passing another landmark neither finds it nor corrects the course.
- **A leg that fails is walked to its end,** and reads as the nearest landmark in sight from there, or "Only sand".
- **The caravan is always in the picture,** and nothing of its journey is in the sky. If it would cross an edge, or its rider would rise above the horizon, the view is drawn back for the whole night, though the camels and the signs keep their size. Any other journey has the lookout's view.
- **Each finished leg shows a tick, or a cross with its whole label.** A sign that would be cut off, or would cover another sign or the rider at a stop, moves to a free place nearby, with a line back to where its leg ended.

### The journal

- **It keeps your last 50 maps in this browser.** A line keeps the marks and the caravan's count that it was saved with, and counts toward habits as it did then. One from before there were strays has none.
- **Habits come from the latest ten maps that resembled their plains,** once there are three. Turns that are scattered round the compass aren't a habit.
- **The strays in those same maps are counted by kind,** below the habits. A kind that has none is left out, and so is the whole line if there are none at all or it's too soon for habits.

### Windows

- **A whole round can be played in any window of at least 320 by 320, or at least 420 by 260.** The picture is then at least 160 pixels each way. The panel may scroll up and down, but never sideways.
- **In a short window, reaching a step puts it in view,** by "Next" or by choosing it. That's any window up to 600 pixels high, or an upright one up to 800 high and 860 wide. The marks are in view when the report opens, and the steps to choose from are below the explanation. At 390 by 664 and 844 by 390, you see the step's name, its whole explanation, any warning and its slider, along with the picture and the buttons that lead on. Only the logbook's later lines may need a scroll.

## Limits

It has been tried only in Chromium, and never on a real phone.

**Drawing**

- A swipe that starts on a tile drags that landmark instead of scrolling. On a short screen, the turn buttons may need a scroll.
- Escape doesn't take back a choice in the tray. The landmark stays chosen until it's put down, and the whole map can't be moved until then. Clicking its token puts it down where it is.
- A press on a placed landmark picks it up, so to put two close together, drag one. The keys' finest step is 10 m.
- Once a landmark's center is off the canvas, a turn can't always be turned back. A landmark that a narrowed window hides can be placed again from the tray.
- A reload abandons the round.

**The report**

- A second tap on "Compare with the truth" can hit "Back to camp", and a report can't be reopened.
- A wild guess can pass by chance, so it's sometimes told of a swap or a stray, and can then count as resembling its plain.
- A mirror image is usually explained as swaps.
- A map can't always settle whether two landmarks were swapped. A false swap with a turn of 45° or less isn't doubted, and a real one on a much-turned map is.
- At Scout, a stray and a swap are never named together, since that would leave only two of the five. At the other levels, strays come with one pair at most, and two strays at Guide come with none.
- Warp singles out one quarter of an evenly flattened map.

**Small windows**

- In the smallest windows, the names on the first screen overlap, and so can tokens and labels. The end of a long explanation may need a scroll there, or in a window that's just too tall to count as short.
- A stray or its sign can cover another landmark, or on a small canvas its own true place. A label with no room on its line goes to the nearest free place, which on a crowded phone may be some way off.
- If the canvas has no free place left for one of the caravan's signs, that sign stays under its stop. The tests find room for all nine down to 320 by 295 pixels, and 267 by 375.

## What's proved

These hold for every plain and every map. They're about the rules' own sums, in whole numbers. What the page passes to those, such as where the pointer and the canvas's edges are, is only tested, and so is all that it shows.

- **Each plain has its level's number of landmarks,** all over 360 m apart and within 850 m of the middle.
- **Putting a landmark down moves it and no other.** A drag doesn't change the map until it's let go.
- **A pinch drops what's held, and nothing can be held, placed or moved until it ends.** Telling when one begins and ends, and putting back the tray's choice, are only tested.
- **A slide moves every landmark by the same step,** and is cut short only where one reaches an edge.
- **No slide or turn takes a landmark's center past an edge,** or farther past it, even in the middle of a drag. A turn is checked for this on every call, and one that's refused changes nothing. Dragging a single landmark can still leave its center just off the canvas.
- **A map is scored if and only if it has all of the plain's landmarks.** Each is scored once, where it stands.
- **No slide, turn and scaling fits better than the one that's found,** and the shape gets just the marks that the rules give.
- **A map that's only shifted, turned or scaled gets 100,** with no strays or swaps, even if rounding leaves each landmark up to 2 m from the truth.
- **The reported reading passes,** and no landmark is in two pairs. None that passes has more marks, or would win a tie.
- **The fit and the marks come from the kept landmarks,** with the pairs exchanged and the costs taken off. The marks are never below what the map gets as drawn.
- **One clear swap costs just 10.** If one exchange takes a map from under 90 to a perfect shape, one pair is reported and the score is 90. Which pair is named is only tested.
- **One misplaced landmark doesn't spoil a map** whose others make a perfect shape. If it's over 300 m out and lowers the shape by over 15, you get at least 85. If no stray is named, a swap is named only when exchanging lifts the shape to 90 or more.
- **The caravan has exactly one leg for each landmark,** and finds it if and only if it's within 250 m of some point of that leg. Each leg starts where the last one stopped, with your map's distance and bearing. The legs' order, where each turns off and stops, and when its outcome is shown are only tested.
- **No numbers in the stored journal can crash its habits** or its count of strays. What those say is only tested.
- **A map with a pair and a saved turn of over 45° is never saved as resembling its plain.** That the habits then leave it out, that other maps do count, and that the report says it's doubtful are only tested.

Scoring is also proved to finish, and never to overflow or crash. The other rules hold whenever their code gives an answer, and an index or a sum that the compiler can't prove safe is checked at run time.

The claims are in site/src/rules. They have their own definitions (`deserved_marks`, `put_right`, `passes` and `passes_within_250`), so a slip in the code can't change their meaning too. `passes` does use the code's fit, which has its own proof.

## What's only tested

- **Links keep their plains.** A hash fixes the places of all 299,997, which also shows that making one always ends. If that test fails, mend the generator and not the test.
- **A mirror image loses marks.** The east-west one is tried on every plain.
- **Real maps are read rightly.** Samples check that a landmark lands where it's pressed, that a turned and rounded map gets 100, that the pair which is named is the one that was swapped, and that merely rough maps aren't accused of swaps.
- **The whole map moves when it should.** Samples check a turn's angle and middle, that a turn which has room is made, and that up to 400 can be turned back.
- **A pinch zooms.** The tests make random gestures of two and three fingers, and play a round while zooming, with Chromium's emulated touch.
- **The page fits its window.** The tests play a round in five of the smallest, measure each screen in 25 sizes, and reach each step in six short ones.
- **The caravan and the strays stay in the picture,** with their signs and labels. Their layouts are tried on many maps, on six sizes of canvas.
- **Everything that uses floating point or the browser is only tested.** That includes the figures, the bars, the wording, the grid, the journal, the controls and the drawings. Page tests play whole rounds, such as the example above, and read back the figures and sample pixels.

## The code

In site/src, rules/ has no state or views, art/ paints a scene that is a plain value, and panels/ has the views beside the canvas. The state is in game.stet, drafting.stet and review.stet. The layouts for different windows are all in site/layouts.css. The tests share their maps in rules/maps.tests, the steps of a round in play.tests, and the pictures' helpers in art/pictures.tests.

It uses Stet's look, icons, tabs, dialog, toasts and data table. It leaves out extra/sortable, since landmarks go to free positions and not into an order; extra/zoomable and extra/gestures, since the canvas always holds the whole plain, and a pinch is left to the browser; and widgets/shortcuts, since its keys steer the map and aren't commands. A refused turn doesn't use a toast, since on a phone that would cover the turn buttons.
