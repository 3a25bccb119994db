import ../review
import ../rules/findings

// The directions that the map gives, and how each turns out as the caravan gets there.
pub view Logbook() {
  <ol class="logbook" aria-live="off">
    for i, leg in review.legs key i {
      <li class.ahead={review.journey_time < F64(i)}>
        <span>{findings.directions(leg)}</span>
        if leg.is_decided(i, review.journey_time) {
          <b class.found={leg.outcome == :found}>{findings.ending(leg)}</b>
        }
      </li>
    }
  </ol>
  <p class="hint">{findings.explain_caravan()}</p>
}
