import widgets/dialog
import ../../src/stand_ins

// With no `stand_in_id`, the day is the user's own.
pub view ReleaseButton(id: Text, day: Size, stand_in_id: Text? = none) {
  fn release() {
    detail = "It will be open again, until a colleague is asked for it and accepts."
    if await dialog.confirm("Release day {day + 1}?", detail: detail, accept: "Release it") {
      await Server.stand_ins.release(id, stand_in_id, day)
    }
  }

  <button class="small" aria-label="Release day {day + 1}" on.click={await release()}>
    "Release"
  </button>
}
