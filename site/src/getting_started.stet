// What a new desk sees, and the reminder that its calls include made-up ones.
import icons { Icon }
import widgets/dialog
import ../../src/samples

pub view Welcome(is_lead: Bool) {
  <div class="empty">
    <Icon name={icons.blend}/>
    <h1>"Find what the failures share"</h1>
    if is_lead {
      <p>
        "Begin with the complaints that you hear, and the traits that agents should ask about. You can change them at any time."
      </p>
      <div class="row">
        <button class="primary" on.click={await Server.samples.set_up(true)}>
          "Try it with sample calls"
        </button>
        <button on.click={await Server.samples.set_up(false)}>"Start with the usual lists"</button>
        <a class="button ghost" href="/lists">"Write my own lists"</a>
      </div>
    } else {
      <p>
        "Once a lead has listed some complaints, you can log calls, and see here what they share."
      </p>
    }
  </div>
}

pub view SampleNotice(count: Int, is_lead: Bool) {
  action remove() {
    skip if running

    detail = "Your team's own calls stay, and so do the lists."
    if await dialog.confirm(
      "Remove the sample calls?",
      detail: detail,
      accept: "Remove",
      is_destructive: true,
    ) {
      await Server.samples.remove()
    }
  }

  <p class="row muted">
    <span class="status warning">
      "The figures include {count.with_noun("made-up call", "made-up calls")}."
    </span>
    if is_lead {
      <button class="link" on.click={remove()}>"Remove the sample"</button>
    }
  </p>
}
