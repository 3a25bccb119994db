import ../review
import ../rules/caravan
import ../rules/findings

// The directions that the map gives, and how each turns out as the caravan gets there.
pub view Logbook() {
  <ol class="logbook" aria-live="off">
    for i, leg in review.legs key i {
      <li class.ahead={review.journey_time < F64(i)}>
        <span>
          "{findings.direction(leg.heading.point())} to {findings.the(leg.goal.landmark)}"
        </span>
        if leg.is_decided(i, review.journey_time) {
          <b class.found={leg.outcome == :found}>
            match leg.outcome {
              :found => "Found"
              :other(landmark) => "{landmark.label}?"
              :nothing => "Only sand"
            }
          </b>
        }
      </li>
    }
  </ol>
  <p class="hint">
    "The caravan follows your map as you drew it. "
    "As soon as the landmark that it's making for is within {caravan.sight} m, it goes straight there. "
    "Each landmark that it finds puts it back on course, but passing another doesn't."
  </p>
}
