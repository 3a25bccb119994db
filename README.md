# Before the Dust Arrives

A memory game on a 2D canvas. From a lookout, you have a few seconds to learn where a desert's wells, towers and lone trees stand. A sandstorm covers them, and you put each on a blank map. The page then takes your errors apart into shift, turn, size, swapped pairs and real mistakes, bends a grid as your memory bent the country, and sends a caravan out by night on your directions.

It's written in Stet, whose pages are experimental. It has been tried only in Chromium.

    stet run --watch    # serves the page, and needs Node 22.15 or later
    stet prove
    stet test           # the page's tests need Chromium

## Playing

- Choose 5, 7 or 9 landmarks, and climb the lookout. The storm waits while the tab is hidden.
- Click or tap the map to place the landmark that's asked for, or choose or drag another from the tray. Drag a placed one to move it, and press Escape to abandon a drag. On the map, the arrow keys aim, Shift makes them finer, and Enter places.
- Step through the report. The grid and the caravan have sliders to wind them back.
- Share copies a link to the same plain and level. Journal has your last 50 maps, which stay in this browser, and says how the latest ten that resembled their plains tend to lean.

## Rules

1. **Every landmark is placed exactly once before scoring.** Placing one again moves it.
2. **A map that is only shifted or turned keeps full marks for shape,** as does one that is evenly scaled. A mirror image doesn't. The fit is by least squares, from your map to the truth. One mark of 100 is lost for each whole percent that the remaining error is of the true landmarks' distance from their middle, both by root mean square.
3. **Two landmarks are called swapped only if exchanging them substantially improves the fit.** That means winning back at least 10 marks, and at least a third of those that were lost. If there are several pairs, each has to do that with the others already exchanged. The mended map also has to reach 60, since some exchange would improve any wild guess. Each pair is then put right, and costs 10 marks.

The caravan walks your map as you drew it, so a shift or a turn can lose it even at full marks. It looks around only at the end of each leg, and sees 250 m. It doesn't affect the marks.

## What's proved

These hold for every input, for calls that return. The claims are in site/src/rules.

- A map is scored if and only if it has all of the plain's landmarks, and each is scored once, at the place where it was last put (sketch.stet, report.stet).
- No slide, turn and scaling leaves a smaller sum of squared distances than the one that's found (fit.stet).
- If any slide, turn and scaling brings every landmark within 2 m of the truth, the map has full marks. The 2 m allow for rounding. This supposes that the true landmarks are over 200 m from their middle by root mean square, and that plains are made so is only tested (fit.stet).
- Each reported swap wins back 10 marks and a third of those lost. Finding swaps never lowers the marks, and a map with a perfect shape has none (swaps.stet, report.stet). These claims use the code's own marking and exchanging of pairs, which tests compare with answers worked out by hand.

## What's only tested

That an imperfect map loses the right number of marks, that real swaps are found, that no landmark is in two pairs, and the floor of 60. So is all that uses floating point or the browser: the shift, turn and size that are shown, the wording, the grid, the caravan, the journal, the controls and the drawings. Page tests play whole rounds, and read back the figures and sample pixels.

## The code

In site/src, rules/ has no state or views, art/ paints a scene that is a plain value, and panels/ has the views beside the canvas. The state is in game.stet, drafting.stet and review.stet.

It uses Stet's look, icons, tabs, dialog, toasts and data table. It leaves out extra/sortable, since landmarks go to free positions and not into an order; extra/zoomable and extra/gestures, since the whole plain is always in view; and widgets/shortcuts, since its keys steer the map and aren't commands.
