// Where an agent logs the call that they're on.
import drafts
import editing { Draft }
import widgets/relative_time { RelativeTime }
import ../../share/catalog { Catalog }
import ../../src/call_log { Answer, Details }
import ../../src/call_search { CallRow }
import ../../src/lists
import ./call_fields { CallFields }
import ./layout { Shell }
import ./pattern_note { PatternNote }

view LogScreen() at "/log" in Shell {
  live catalog = await Server.lists.all()
  live latest = await Server.call_search.my_latest()
  var last_number: Int? = none

  <title>"Log a call"</title>
  <main class="flow">
    <header>
      <hgroup>
        <h1>"Log a call"</h1>
        <p>
          "Pick what you learned, and leave the rest unknown. A guess does more harm than a blank."
        </p>
      </hgroup>
    </header>
    if @catalog.complaints.all(it => it.is_retired) {
      <p class="empty">"A lead has to list some complaints before calls can be logged."</p>
    } else {
      <div class="with-aside">
        <NewCallForm catalog={@catalog} on.logged={@last_number = value}/>
        <aside class="stack">
          <div role="status" class="stack">
            if @last_number is some(number) {
              <Receipt number={number}/> <PatternNote
                key={number}
                catalog={@catalog}
                number={number}
              />
            }
          </div>
          <LatestCalls latest={@latest}/>
        </aside>
      </div>
    }
  </main>
}

view NewCallForm(catalog: Catalog, on.logged: Int) {
  var draft = Draft<Details>.blank().preset((edit new) => {
    new.answers.set(catalog.traits.map(it => Answer { trait_id: it.id, value_id: none }))
  })

  <form
    class="card"
    edits={edit @draft}
    key="new call"
    on.submit={
      number = await Server.call_log.add(form)
      form.reset()
      await on.logged(number)
    }
  >
    <drafts.Autosave name="new call"/>
    <CallFields catalog={catalog} call={edit @draft}/>
    <footer>
      <button class="primary">"Log this call"</button>
      <button type="button" class="ghost" on.click={form.reset()}>"Clear"</button>
    </footer>
  </form>
}

view Receipt(number: Int) {
  <p class="alert success">
    <span><a href="/calls/{number}">"Call {number}"</a>" is logged."</span>
  </p>
}

view LatestCalls(latest: [CallRow]) {
  <h2>"Your latest calls"</h2>
  if latest.is_empty() {
    <p class="muted">"The calls that you log will be listed here, in case one needs correcting."</p>
  }
  <ul class="list">
    for call in latest {
      <li>
        <div>
          <a href="/calls/{call.number}">{call.complaint}</a>
          <small>
            "#{call.number} · "
            <RelativeTime at={call.logged_at} is_past={true}/>
            " · {call.values.size.with_noun("trait", "traits")} known"
          </small>
        </div>
      </li>
    }
  </ul>
}
