// What the known issues keep out of a screen's figures, and the switch that puts it back.
import ../../src/findings { SetAside }

// `set_aside` has to come in the same reply as the figures, or it may be about other calls.
pub view SetAsideBar(set_aside: SetAside, edit include_issues: Bool) {
  live calls = set_aside.calls.with_noun("call", "calls")

  <div class="row set-aside-bar">
    <p class="muted set-aside">
      if set_aside.calls == 0 {
        "No calls are set aside by "
      } else if set_aside.is_included {
        "The figures include {@calls} otherwise set aside by "
      } else {
        "The figures leave out {@calls}, set aside by "
      }
      <a href="/issues">"known issues"</a>"."
    </p>
    <label class="end">
      <input type="checkbox" role="switch" checked={edit @include_issues}/>"Include known issues"
    </label>
  </div>
}

// Whether the complaint has calls in the period, and none of them counts.
pub fn hides_complaint(set_aside: SetAside) -> Bool {
  not set_aside.is_included and set_aside.hits > 0 and set_aside.hits_left == 0
}

pub view AllSetAside(complaint: Str, count: Int) {
  <p class="empty">
    if count == 1 {
      "The one call about “{complaint}” in this period is set aside."
    } else {
      "All {count.with_commas()} calls about “{complaint}” in this period are set aside."
    }
  </p>
}
