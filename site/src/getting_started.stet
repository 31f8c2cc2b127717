// What a new desk sees, and the reminder that its calls include made-up ones.
import icons { Icon }
import widgets/dialog
import ../../src/account
import ../../src/samples

// The ready-made lists can only be loaded while there are no others, which `is_untouched` says.
pub view Welcome(is_lead: Bool, is_untouched: Bool) {
  <div class="stack welcome">
    <hgroup>
      <h1>"Find what the failures share"</h1>
      <p>
        "Some faults only show where two things meet, such as one software version and one kind of wiring."
      </p>
    </hgroup>
    <ol class="steps">
      <li class="card">
        <Icon name={icons.tags}/>
        <h2>"List"</h2>
        "A lead lists the complaints, and the traits to ask about."
      </li>
      <li class="card">
        <Icon name={icons.phone_incoming}/>
        <h2>"Log"</h2>
        "Agents log each call, with whichever traits they learned."
      </li>
      <li class="card">
        <Icon name={icons.chart_bar}/>
        <h2>"Look"</h2>
        "Every trait and every pair is compared as the calls come in."
      </li>
    </ol>
    if not is_lead {
      <p class="alert">"You can log calls as soon as a lead has listed some complaints."</p>
    } else if is_untouched {
      <div class="row">
        <button class="primary" on.click={await Server.samples.set_up(true)}>
          "Try it with sample calls"
        </button>
        <button on.click={await Server.samples.set_up(false)}>"Start with the usual lists"</button>
        <a class="button ghost" href="/lists">"Write my own lists"</a>
      </div>
    } else {
      <div class="row"><a class="button primary" href="/lists">"List a complaint"</a></div>
    }
  </div>
}

// `count` has to come in the same reply as the figures, or it may be about other calls.
pub view SampleNotice(count: Int) {
  live me = Server.account.me()

  action remove() {
    skip if running

    detail = "Your team's own calls stay, and so do the lists."
    if await dialog.confirm(
      "Remove the sample calls?",
      detail: detail,
      accept: "Remove",
      is_destructive: true,
    ) {
      await Server.samples.remove()
    }
  }

  if count == 0 { return }
  <p class="row muted">
    <span class="status warning">
      "The figures include {count.with_noun("made-up call", "made-up calls")}."
    </span>
    if @me?.is_lead == true {
      <button class="link" on.click={remove()}>"Remove the sample"</button>
    }
  </p>
}
