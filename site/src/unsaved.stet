// Says that the work on screen isn't saved. The storage's own notice can be dismissed, so it's off.
import ./plan
import ./weather

// A sheet can cover the whole page, so each has one of these too.
pub view UnsavedWarning() {
  if plan.is_unsaved or weather.is_unsaved {
    <p class="unsaved" role="alert">"Not saved on this device"</p>
  }
}
