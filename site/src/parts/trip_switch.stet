import icons { Icon }
import ../rules/records { Trip }

pub view TripSwitch(trip: Trip, on.choose: Trip) {
  <div class="segmented" role="group" aria-label="Trip">
    <button type="button" aria-pressed={trip is :out} on.click={on.choose(:out)}>
      <Icon name={icons.sunrise}/>"Out"
    </button>
    <button type="button" aria-pressed={trip is :back} on.click={on.choose(:back)}>
      <Icon name={icons.sunset}/>"Back"
    </button>
  </div>
}
