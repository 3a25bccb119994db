/*
  All of the page's layouts. In a large window the picture is beside a roomy panel, as the other
  sheets have it. Each layout here changes that, and several can apply at once.

  Their conditions are made of five kinds of window. A kind has to be spelled out wherever it's
  used, so change all of its uses together.

    Kind      Condition                      Used by
    handheld  up to 860 pixels wide          Compact, and upright
    upright   handheld, and in portrait      Stacked, Small and Short
    slim      under 420 pixels wide          Stacked and Slim journal
    narrow    up to 666 pixels wide          Small and Tiny
    low       up to 600 pixels high          Small and Short

  Two of them follow from the panel's width in style.css, which is 400 pixels or 60%. It's under
  400 in a narrow window, and in a slim one it would leave the picture too little.

  Each selector starts with `main`, so that it outranks the same one in another sheet.
*/

/* Compact, if handheld. The tray's tiles are small, and the first screen's button is in view. */
@media (max-width: 860px) {
  main .tray { grid-template-columns: repeat(auto-fill, minmax(max(3.2rem, 17%), 1fr)); gap: 0.3rem; --emblem-size: 2.5rem }
  main .tray .tile { font-size: 0.7rem; align-content: start }
  main .lead { font-size: 1.05rem }
  main .lead ~ :is(ol, .hint) { order: 1 }
}

/* Stacked, if upright or slim. The picture stays in view, and the panel scrolls below it. */
@media (max-width: 860px) and (orientation: portrait), (width < 420px) {
  main.game { grid-template: min(100vw, 52dvh) minmax(0, 1fr) / minmax(0, 1fr) }
}

/* Small, if upright, narrow or low. The panel is tighter, and the steps are in rows of three. */
@media (max-width: 860px) and (orientation: portrait), (max-width: 666px), (max-height: 600px) {
  main .panel { --panel-padding: 0.75rem; gap: 0.6rem; padding-inline: 1rem }
  main .panel h2 { font-size: 1.35rem }
  main button.large { min-height: 2.75rem }
  main .onward button { flex-shrink: 1; padding-inline: 0.5rem; line-height: 1.1; white-space: normal }

  main .marks { font-size: 2.6rem }
  main .ledger [role="tablist"] { grid-template-columns: repeat(3, minmax(0, 1fr)); gap: 3px }

  main .ledger [role="tab"] {
    grid-template: auto 6px 1fr / minmax(0, 1fr);
    gap: 0.15rem;
    padding: 0.35rem 0.2rem;
    font-size: 0.8rem;
    line-height: 1.15;
    white-space: normal;
  }

  main .ledger :is(.name, .figure) { text-align: center }
  main .ledger .figure { font-size: 0.68rem; hyphens: auto; overflow-wrap: anywhere }
  main .ledger .share { margin-inline: 0.6rem }
  main .ledger [role="tabpanel"] { margin-top: 0.5rem }
}

/*
  Short, if upright and up to 800 pixels high, or low. It adds to Small. There's no room for all the
  steps and an explanation, so the explanation comes first.
*/
@media (max-width: 860px) and (orientation: portrait) and (max-height: 800px), (max-height: 600px) {
  main .ledger { display: flex; flex-direction: column }
  main .ledger h3 { display: block }
  main .ledger [role="tabpanel"] { margin-block: 0.15rem 0.6rem }
  main .ledger :is([role="tablist"], .logbook) { order: 1 }
}

/*
  Tiny, if narrow and up to 480 pixels high. It adds to Small. The countdown, and the question about
  a landmark, still have to show above the buttons.
*/
@media (max-width: 666px) and (max-height: 480px) {
  main .panel { --panel-padding: 0.5rem; gap: 0.3rem; padding-inline: 0.6rem; font-size: 0.875rem }
  main .panel h2 { font-size: 1.05rem }
  main .onward { margin-block: -0.2rem; padding-block: 0.35rem }
  main button.large { min-height: 2.25rem; font-size: 0.9rem }
  main [role="timer"] { font-size: 3.5rem }
}

/* Slim journal, if slim. The journal's usual columns would have to be scrolled sideways. */
@media (width < 420px) {
  main .history { padding-inline: 0.75rem }
  main .history table { min-width: 0; table-layout: auto }
  main .history :is(th, td) { width: auto; padding-inline: 0.15rem }
}
