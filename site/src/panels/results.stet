import browser
import icons { Icon }
import widgets/tabs
import ../game
import ../review { Step }
import ../rules/findings
import ../rules/measures
import ../rules/report { Report }
import ./logbook { Logbook }

pub view Results(report: Report) {
  <div class="score">
    <p class="marks">{report.marks}</p>
    <div>
      <h2>{findings.heading(report)}</h2>
      <p class="hint">{findings.marks_caption}</p>
    </div>
  </div>
  <div class="ledger">
    <h3 id="step-name">{review.step.label}</h3>
    // A click on the step that's already chosen selects nothing, but still leads back to it.
    <tabs.Tabs
      id="steps"
      aria-label="Your map, taken apart"
      items={Step.all}
      selected={review.step}
      is_vertical={true}
      on.select={reach(value)}
      on.mount={element.on_click(_ => scroll_to_step(), capture: true)}
    >
      view label(step) { <Entry report={report} step={step}/> }
    </tabs.Tabs>
    <tabs.Panel id="steps" aria-live="polite"><Explanation report={report}/></tabs.Panel>
  </div>
  <Onward/>
}

fn reach(step: Step) {
  review.show(step)
  scroll_to_step()
}

// The step's name is only there in the Short layout, so nothing scrolls in any other.
action scroll_to_step() {
  restart if running

  await next_draw()
  Window.scroll_to("step-name")
}

view Entry(report: Report, step: Step) {
  <span class="name">{step.label}</span>
  <span class="share">
    if step.cause is some(cause) {
      <span style.width="{measures.whole(100.0 * report.share(cause))}%"></span>
    }
  </span>
  <span class="figure">{figure(report, step)}</span>
}

fn figure(report: Report, step: Step) -> Text {
  if step.cause is some(cause) { return findings.figure(report, cause) }
  match step {
    :warp => findings.warp_figure(review.cells)
    :caravan => findings.caravan_figure(review.legs)
    else => findings.drawn_figure(report)
  }
}

view Explanation(report: Report) {
  if review.step.cause is some(cause) {
    <p>{findings.explanation(report, cause)}</p>
    if findings.warning(report) is some(warning) { <p class="hint">{warning}</p> }
  } else if review.step == :warp {
    <Scrubber label="From the truth to your memory" from="Truth" to="Memory"/>
    <p>{findings.explain_warp(review.cells)}</p>
    for note in findings.warp_notes(report) { <p class="hint">{note}</p> }
  } else if review.step == :caravan {
    <Scrubber label="The caravan's journey" from="Dusk" to="Dawn"/>
    <Logbook/>
  } else {
    <p>{findings.explain_drawn(report)}</p>
  }
}

view Scrubber(label: Str, from: Str, to: Str) {
  <div class="scrubber hint">
    {from}
    <input
      type="range"
      aria-label={label}
      min="0"
      max="1"
      step="0.001"
      value={review.playhead}
      on.input={review.scrub(value)}
    />
    {to}
  </div>
}

fn go_on(event: PointerEvent) {
  if review.next_step is some(next) {
    reach(next)
  } else if event.click_count <= 1 {
    // Someone who clicks quickly through the steps stops at the last, and doesn't lose the report.
    game.start()
  }
}

// The main button stays the same element throughout, so that it keeps the keyboard's focus.
view Onward() {
  <div class="onward">
    <button class="primary large" autofocus on.click={go_on(event)}>
      if review.next_step is some(next) { "Next: {next.label}" } else { "Try another plain" }
      <Icon name={icons.arrow_right}/>
    </button>
    <button class="large" on.click={game.go_home()}>"Back to camp"</button>
  </div>
}
