// One call, which its author can correct or delete.
import calls
import drafts
import editing { Draft }
import locale
import router
import widgets/dialog
import widgets/toasts
import ../../share/catalog { Catalog }
import ../../src/call_log { Details, LoggedCall }
import ../../src/lists
import ./call_fields { CallFields }
import ./layout { Shell }
import ./pattern_note { PatternNote }

view CallScreen(number: Int) at "/calls/{number}" in Shell {
  live catalog = await Server.lists.all()
  live call = await Server.call_log.one(number)

  <title>"Call {number}"</title>
  <main class="flow">
    <header>
      <hgroup>
        <h1>"Call {number}"</h1>
        <p>"{@call.agent} · {locale.date_time(@call.logged_at)}"</p>
      </hgroup>
    </header>
    <div class="with-aside">
      if @call.may_edit {
        <CallEditor catalog={@catalog} call={@call}/>
      } else {
        <CallFacts catalog={@catalog} details={@call.details}/>
      }
      <div class="stack"><PatternNote key={@call.details} catalog={@catalog} number={number}/></div>
    </div>
  </main>
}

view CallEditor(catalog: Catalog, call: LoggedCall) {
  live decision = calls.deciding_on(call.details)
  var draft = Draft.of(call.details)

  action delete() {
    skip if running

    detail = "It will no longer count in any comparison. This can't be undone."
    if await dialog.confirm(
      "Delete call {call.number}?",
      detail: detail,
      accept: "Delete it",
      is_destructive: true,
    ) {
      await Server.call_log.delete(call.number, @decision.seen)
      for unsaved in drafts.all.filter(it => it.path == "/calls/{call.number}") {
        drafts.discard(unsaved)
      }

      toasts.show("Call {call.number} has been deleted.")
      router.replace("/log")
    }
  }

  <form
    class="card"
    edits={edit @draft}
    key={call.number}
    on.submit={
      await Server.call_log.update(call.number, form)
      toasts.show("Your changes have been saved.", kind: :success)
    }
  >
    <drafts.Autosave name="correction"/>
    <CallFields catalog={catalog} call={edit @draft} saved={call.details}/>
    <footer>
      <button class="primary">"Save changes"</button>
      <button type="button" class="ghost danger end" on.click={delete()}>"Delete this call"</button>
    </footer>
  </form>
}

view CallFacts(catalog: Catalog, details: Details) {
  <div class="card stack">
    <dl class="facts">
      <dt>"Complaint"</dt>
      <dd><strong>{catalog.name_of(details.complaint_id)}</strong></dd>
      for answer in details.answers {
        listed = catalog.find_trait(answer.trait_id) else continue
        if answer.value_id is some(id) {
          <dt>{listed.name}</dt>
          <dd>{catalog.name_of(id)}</dd>
        } else if not listed.is_retired {
          <dt>{listed.name}</dt>
          <dd class="muted">"Unknown"</dd>
        }
      }
      if not details.note.is_empty() {
        <dt>"Note"</dt>
        <dd>{details.note}</dd>
      }
    </dl>
    <p class="muted">"Only the person who logged a call can change it."</p>
  </div>
}
