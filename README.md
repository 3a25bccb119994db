# Before the Dust Arrives

A memory game on a 2D canvas. From a lookout, you have a few seconds to learn where a desert's wells, towers and lone trees stand. A sandstorm covers them, and you put each on a blank map. The page then takes your errors apart into shift, turn, size, swapped pairs, strays and real mistakes, bends a grid as your memory bent the country, and sends a caravan out by night on your directions.

It's written in Stet, whose pages are experimental.

    stet run --watch    # serves the page, and needs Node 22.15 or later
    stet prove
    stet test --scripts # the page's tests and test/ need Chromium

## Playing

- Choose 5, 7 or 9 landmarks, and climb the lookout. The storm waits while the tab is hidden.
- Click or tap the map to place the landmark that's asked for, or choose or drag another from the tray. Drag a placed one to move it, and press Escape to abandon a drag. On the map, the arrow keys aim, Shift makes them finer, and Enter places.
- Pinch anywhere to zoom the page in or out.
- Once they're all down, you can move the whole map. Drag bare paper or press the arrow keys to slide it, and press "Turn left" or "Turn right" to turn it.
- Step through the report. The grid and the caravan have sliders to wind them back.
- Share copies a link to the same plain and level. Journal has your last 50 maps, which stay in this browser, and says how the latest ten that resembled their plains tend to lean, and which kinds of landmark strayed in them.

## Rules

### What must always hold

- **Every landmark is placed exactly once before scoring.** Placing one again moves it, and placing or dragging one moves no other.
- **The map counts as it stands when it's compared.** That's the map "as drawn", which the report, the caravan and the journal all use. A drag that hasn't been let go is no part of it.
- **A map that is only shifted, turned or evenly scaled gets 100,** with no strays or swaps. A mirror image doesn't.
- **Two landmarks are called swapped only if exchanging them substantially improves the fit,** and one is called a stray only in a reading that passes. A stray has no part in the others' fit or marks.
- **No reading that passes has more marks than the one that's reported,** so looking for swaps and strays never lowers a score.
- **A doubtful report says so, and never counts toward habits.**
- **The caravan tries every landmark exactly once,** and finds it if and only if it comes within 250 m of it while making for it.
- **Sliding or turning never carries a landmark's center off the canvas.**
- **A pinch never changes the map,** or leaves you unable to finish the round.
- **A shared link always shows the same plain.** A plain is its number and its level together, so choosing another level gives another plain.

### Drawing the map

- **A landmark can go anywhere on the canvas,** even outside the ring, up to 5 km each way from the middle.
- **The whole map can be moved** once every landmark is placed and none is chosen in the tray, and a hint then says so. During any drag, the turn buttons are disabled and the keys slide nothing.
- **A slide moves every landmark by the same whole meters.** They follow a drag of bare paper, and settle when it's let go. Escape abandons the drag, as does letting go away from the canvas. An arrow key slides them 50 m, or 10 m with Shift. They all stop when the first reaches an edge, and can go on along it.
- **A turn is 2° about the average of their places,** and right is clockwise. One that has no room isn't made, and the hint says why. Turns are rounded to the meter, but the rounding doesn't add up, so as many turns the other way put the map back exactly, if they have room.
- **A landmark that's already off the canvas,** as in a narrowed window, can be slid or turned back, but no farther out.
- **A pinch zooms the page.** Once a second finger lands, on the map or beside it, any drag is abandoned. Nothing is placed or moved until they have all lifted, and the choice in the tray is then as it was before. One finger works the same at any zoom.

### Scoring

The *fit* is the slide, turn and scaling that best take your map to the truth, by least squares. A map's *shape* is 100 marks, less one for each whole percent that the remaining error is of the true landmarks' distance from their middle, both by root mean square.

A *reading* explains a map as some *strays*, which were forgotten, and some swapped pairs among the other landmarks, which are *kept*. It may have neither. Its shape is what the kept ones earn with the pairs exchanged, as if the plain had no others. Its marks are that shape, less 15 for each stray and 10 for each pair. A reading passes if its pairs and its strays do.

- **Pairs pass** when all of these hold among the kept landmarks:
  - Each pair wins back at least 10 marks, and at least a third of those that were lost, with the other pairs already exchanged.
  - The shape reaches 60, since some exchange would improve any wild guess.
  - Leaving one landmark off, with nothing exchanged, wouldn't beat that shape by more than 10.
- **Strays pass** when all of these hold:
  - There's at most one at Scout, and two at the other levels.
  - More than half of the plain's landmarks are neither strays nor swapped.
  - The shape reaches 70.
  - The kept landmarks' fit leaves each stray more than 300 m from its true place. That's the stray's distance.
  - Setting each aside lifts the shape by more than 15, with any other already aside and the pairs exchanged.
- **The passing reading with the most marks is reported.** In a tie, fewer strays win, and then no pairs beats some, so a lone pair that wins back exactly 10 isn't reported. Past that either may be named, but the same map always reads the same way.

### The report

- **"As drawn" and the caravan use every landmark,** where it was placed. Shift, Turn, Size, Swaps, Mistakes, the grid, the warning about mere chance and the journal's habits come from the kept landmarks alone. The bars compare those steps' squared errors and the strays' squared distances.
- **The costs under Swaps, Strays and Mistakes add up to the marks lost.**
- **A report is doubtful** when it names any pair and its Turn, as shown, is over 45° either way, with or without strays. Its heading is "An uncertain match", and Swaps says "You may have swapped". Doubt changes no mark, pair, stray, figure or picture.
- **A map resembles its plain** when its reading's shape reaches 60 and its report isn't doubtful, even if it has strays. For any other map, the steps from Shift to Mistakes warn of mere chance.
- **The Strays step joins each stray to its true place,** and labels the whole of its distance. If the fit carries a stray out of view, or onto the key or the other stray, a sign at the edge or beside those points to it.
- **A stray is dark, with a dashed line,** on Strays and Mistakes. Mistakes labels only the kept landmarks. In the key, "Your map" has a pale dot with an outline and "Stray" a dark one, like their tokens.
- **Warp names the quarter whose area changed most,** unless all four changed alike. One that is folded over counts as 0%, and where quarters tie, either may be named.

### The caravan

- **It follows your map as you drew it,** for the order of its legs and their distances and bearings. So a shift or a turn can lose it even at full marks. It affects nothing else in the report.
- **Any point of a leg can find its landmark,** including both ends, and exactly 250 m counts. At the first such point, the caravan goes straight to the landmark, where the next leg starts. "Found" isn't shown before then. Passing another landmark neither finds it nor corrects the course.
- **A leg that fails is walked to its end,** and reads as the nearest landmark in sight from there, or "Only sand".
- **The caravan is always in the picture,** and nothing of its journey is in the sky. If it would cross an edge, or its rider would rise above the horizon, the view is drawn back for the whole night, though the camels and the signs keep their size. Any other journey has the lookout's view.
- **Each finished leg shows a tick, or a cross with its whole label.** A sign that would be cut off, or would cover another sign or the rider at a stop, moves to a free place nearby, with a line back to where its leg ended.

### The journal

- **It keeps your last 50 maps in this browser.** A line keeps the marks and the caravan's count that it was saved with, and counts toward habits as it did then. One from before there were strays has none.
- **Habits come from the latest ten maps that resembled their plains,** once there are three. Turns that are scattered round the compass aren't a habit.
- **The strays in those same maps are counted by kind,** below the habits. A kind that has none is left out, and so is the whole line if there are none at all or it's too soon for habits.

### Windows

- **A whole round can be played in any window of at least 320 by 320, or at least 420 by 260.** The picture is then at least 160 pixels each way. The panel may scroll up and down, but never sideways.
- **In a short window, reaching a step puts it in view,** by "Next" or by choosing it. That's any window up to 600 pixels high, or an upright phone's up to 800. The marks are in view when the report opens, and the steps to choose from are below the explanation. At 390 by 664 and 844 by 390, you see the step's name, its whole explanation, any warning and its slider, along with the picture and the buttons that lead on. Only the logbook's later lines may need a scroll.

## Limits

It has been tried only in Chromium, and never on a real phone.

**Drawing**

- A swipe that starts on a tile drags that landmark instead of scrolling. On a short screen, the turn buttons may need a scroll.
- Escape doesn't take back a choice in the tray. The landmark stays chosen until it's put down, and the whole map can't be moved until then. Clicking its token puts it down where it is.
- A press on a placed landmark picks it up, so to put two close together, drag one. The keys' finest step is 10 m.
- Once a landmark's center is off the canvas, a turn can't always be turned back. A landmark that a narrowed window hides can be placed again from the tray.
- A reload abandons the round.

**The report**

- A second tap on "Compare with the truth" can hit "Back to camp", and a report can't be reopened.
- A wild guess can pass by chance, so it's sometimes told of a swap or a stray, and can then count as resembling its plain.
- A mirror image is usually explained as swaps.
- A map can't always settle whether two landmarks were swapped. A false swap with a turn of 45° or less isn't doubted, and a real one on a much-turned map is.
- At Scout, a stray and a swap are never named together, since that would leave only two of the five. At the other levels, strays come with one pair at most, and two strays at Guide come with none.
- Warp singles out one quarter of an evenly flattened map.

**Small windows**

- In the smallest windows, the names on the first screen overlap, and so can tokens and labels. The end of a long explanation may need a scroll there, or in a window that's just too tall to count as short.
- A stray or its sign can cover another landmark, or on a small canvas its own true place. A label with no room on its line goes to the nearest free place, which on a crowded phone may be some way off.
- If the canvas has no free place left for one of the caravan's signs, that sign stays under its stop. The tests find room for all nine down to 320 by 295 pixels, and 267 by 375.

## What's proved

These hold for every plain and every map. They're about the rules' own sums, in whole numbers. What the page passes to them is only tested: where the pointer is, which landmark it holds, whether it's over the canvas, and where the canvas's edges are. So is all that the page shows. Scoring is proved to finish, and never to overflow or crash. The other rules hold whenever their code gives an answer.

- **Plains.** Each has its level's number of landmarks, all over 360 m apart and within 850 m of the middle (plain.stet).
- **Placing.** Putting a landmark down moves it and no other. A drag doesn't change the map until it's let go (desk.stet, sketch.stet).
- **Pinching.** A pinch drops what's held without changing the map, and no pointer can take hold of anything until it ends. Telling when one begins and ends, and that the keys and buttons wait for it, are only tested (desk.stet).
- **Sliding.** A slide moves every landmark by the same step. It's cut short only where a landmark reaches an edge (sketch.stet, desk.stet).
- **Sliding and turning keep to the canvas.** Neither takes a landmark's center past an edge, or farther past it, even in the middle of a drag. A turn is checked for this on every call, and one that's refused changes nothing. Dragging a single landmark can still leave its center just off the canvas (sketch.stet, desk.stet).
- **Scoring.** A map is scored if and only if it has all of the plain's landmarks. Each is scored once, where it stands (sketch.stet, report.stet).
- **The fit.** No slide, turn and scaling fits the map better than the one that's found, by least squares. The marks for shape are just those that the rules give (fit.stet).
- **Full marks.** If any slide, turn and scaling brings every landmark within 2 m of the truth, the map scores 100 and has no strays or swaps. The 2 m allow for rounding (report.stet).
- **Strays.** A landmark is called a stray only when every condition for strays holds (reading.stet, report.stet).
- **Swaps.** Each reported pair wins back at least 10 marks, and a third of those lost, with any other pairs already exchanged. With all of them exchanged, the shape reaches 60. No landmark is in two pairs (swaps.stet, report.stet).
- **The score.** The fit and the shape come from the landmarks that aren't strays, with the reported pairs exchanged. The score is that shape's marks, less 15 for each stray and 10 for each pair. It's never below what the map gets as drawn (reading.stet, report.stet).
- **No better score is missed.** No choice of strays and pairs that the rules allow gets more marks, or would win a tie (reading.stet, swaps.stet, report.stet).
- **One clear swap.** If one exchange takes a map from under 90 to a perfect shape, one pair is reported and the score is 90. Which pair is named is only tested (report.stet).
- **One misplaced landmark.** Say that all the others make a perfect shape. If that one is over 300 m out and lowers the shape by over 15, you get at least 85. If no stray is named, a swap is named only when exchanging lifts the shape to 90 or more (report.stet).
- **The caravan.** It has exactly one leg for each landmark, and finds that landmark if and only if it's within 250 m of some point of the leg. Each leg starts where the last one stopped, with the distance and bearing that your map gives. The legs' order, where each turns off and stops, and when its outcome is shown are only tested (caravan.stet).
- **Habits.** No numbers in the stored journal can crash the working out of habits or the count of strays. What they say is only tested (journal.stet).
- **Doubtful reports.** A map that names a pair, and whose line has a turn of over 45°, is never saved as resembling its plain. That the habits then leave it out, that other maps do count, and that the report says it's doubtful are only tested (journal.stet).

The claims are in site/src/rules, and their lemmas are in its proofs/. They have their own definitions of the marks, an exchange, a reading that passes and coming into sight (`deserved_marks`, `put_right`, `passes` and `passes_within_250`), so a slip in the code can't change their meaning too. `passes` does use the code's fit, which has its own proof.

## What's only tested

- **Links.** Plain 42's places are written out at each level, and a hash fixes those of all 299,997 plains. That also shows that making a plain always ends. Those tests run natively, and page tests check one plain of each level in the browser.
- **Mirror images.** On every plain, the east-west mirror image gets under 100 for shape.
- **Real maps.** That a landmark lands where it's pressed, that a turned map is still near enough for full marks once it's rounded, that the pair which is named is the one that was swapped, and that merely rough maps aren't accused of swaps, are tried on samples.
- **Moving the whole map.** When it's allowed, a turn's angle and middle, and that a turn which has room is made, are tried on samples. So is turning a map back, with up to 400 turns.
- **Pinching.** Page tests try random gestures of two and three fingers, and test/zoom.mjs plays a round while zooming in and out on each part of the screen. Both use Chromium's emulated touch, and not a real phone.
- **Windows.** Page tests play a round in five of the smallest, and measure each screen in 25 sizes. They check that each step comes into view in six short windows, with the longest explanation.
- **The caravan's picture.** The view and the signs are tried on rough, shifted, heaped and wild maps, on six sizes of canvas, and the view on the two smallest as well. Page tests read the pixels of two such journeys.
- **The strays' picture.** Their signs and labels are tried on maps with near, far and heaped guesses, on the same six canvases. Page tests read the pixels of a stray, a sign and a label.
- **All that uses floating point or the browser:** the shift, turn, size, mistakes and strays' distances that are shown, the bars, the wording and the costs that it gives, the grid, the caravan's trail, the journal, which landmark a press takes and where a drag carries it, the other controls and the drawings. Page tests play whole rounds, and read back the figures and sample pixels.

Outside scoring, an index, a sum or a range that the compiler can't prove safe is checked at run time.

## The code

In site/src, rules/ has no state or views, art/ paints a scene that is a plain value, and panels/ has the views beside the canvas. The state is in game.stet, drafting.stet and review.stet.

It uses Stet's look, icons, tabs, dialog, toasts and data table. It leaves out extra/sortable, since landmarks go to free positions and not into an order; extra/zoomable and extra/gestures, since the canvas always holds the whole plain, and a pinch is left to the browser; and widgets/shortcuts, since its keys steer the map and aren't commands. A refused turn doesn't use a toast, since on a phone that would cover the turn buttons.
