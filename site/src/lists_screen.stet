// Where a lead keeps the complaints, the traits and their values.
import calls
import editing { Draft }
import icons { Icon }
import widgets/dialog
import widgets/menus
import ../../share/catalog { Choice, Trait }
import ../../src/account
import ../../src/lists { ListId }
import ./layout { Field, Shell }

view ListsScreen() at "/lists" in Shell {
  live me = await Server.account.me()
  live catalog = await Server.lists.all()

  <title>"Lists"</title>
  <main class="flow">
    <header>
      <hgroup>
        <h1>"Complaints and traits"</h1>
        <p>"Agents choose from these as they log a call. Retiring one never changes a call."</p>
      </hgroup>
    </header>
    if @me.is_lead {
      <section class="stack">
        <h2>"Complaints"</h2>
        <Chips choices={@catalog.complaints} effect={complaint_effect}/>
        <AddForm list={:complaints} label="New complaint"/>
      </section>
      <section class="stack">
        <h2>"Traits"</h2>
        <div class="traits">
          for listed in @catalog.traits { <TraitCard listed={listed}/> }
        </div>
        <AddForm list={:traits} label="New trait"/>
      </section>
    } else {
      <p class="empty">"Only a lead can change the lists."</p>
    }
  </main>
}

const complaint_effect = "Agents can no longer choose it. Its calls still count."

const trait_effect =
  "It's no longer asked about or compared. Calls keep their answers, in case you restore it."

const value_effect = "Agents can no longer choose it. The calls that have it are still compared."

view TraitCard(listed: Trait) {
  <div class="card stack" class.retired-trait={listed.is_retired}>
    <div class="row">
      <h3>{listed.name}</h3>
      if listed.is_retired { <span class="badge">"Retired"</span> }
      <EntryMenu entry={listed.as_choice()} effect={trait_effect} class="ghost icon end">
        <Icon name={icons.ellipsis}/>
      </EntryMenu>
    </div>
    <Chips choices={listed.values} effect={value_effect}/>
    if not listed.is_retired {
      if listed.values.size < 2 {
        <p class="muted">"A trait needs two values before it can be compared."</p>
      }
      <AddForm list={:values_of(listed.id)} label="New value of {listed.name}"/>
    }
  </div>
}

view Chips(choices: [Choice], effect: Str) {
  <div class="row chips">
    for choice in choices {
      <EntryMenu entry={choice} effect={effect} class="entry">
        if choice.is_retired {
          <del class="muted">{choice.name}</del><small>"retired"</small>
        } else {
          {choice.name}
        }
        <Icon name={icons.chevron_down}/>
      </EntryMenu>
    }
  </div>
}

// `effect` says what retiring the entry would do.
view EntryMenu(entry: Choice, effect: Str, children: view(), ...menus.Menu) {
  live decision = calls.deciding_on(entry)
  var is_renaming = false

  action retire() {
    skip if running

    if await dialog.confirm("Retire “{entry.name}”?", detail: effect, accept: "Retire it") {
      await Server.lists.set_retired(@decision.seen, true)
    }
  }

  <menus.Menu aria-label="Manage {entry.name}" ...>
    view label() { children() }
    <menus.MenuItem on.click={@is_renaming = true}>"Rename"</menus.MenuItem>
    if entry.is_retired {
      <menus.MenuItem on.click={Server.lists.set_retired(@decision.seen, false)}>
        "Restore"
      </menus.MenuItem>
    } else {
      <menus.MenuItem on.click={retire()}>"Retire"</menus.MenuItem>
    }
  </menus.Menu>
  if @is_renaming {
    <RenameDialog entry={entry} on.close={@is_renaming = false}/>
  }
}

view RenameDialog(entry: Choice, on.close) {
  var draft = Draft.of(entry.name)

  <dialog.Dialog aria-label="Rename {entry.name}" on.close={on.close()}>
    <form
      edits={edit @draft}
      key={entry.id}
      on.submit={
        await Server.lists.rename(entry.id, form)
        on.close()
      }
    >
      <Field label="New name" value={edit @draft} required autofocus/>
      <p class="muted">"Past calls will show it too, so it should mean the same thing."</p>
      <footer>
        <button class="primary">"Save"</button>
        <button type="button" on.click={on.close()}>"Cancel"</button>
      </footer>
    </form>
  </dialog.Dialog>
}

view AddForm(list: ListId, label: Str) {
  <form
    class="add"
    on.submit={
      _ = await Server.lists.add(list, form)
      form.reset()
    }
  >
    <div>
      <input name="name" aria-label={label} placeholder={label} required autocomplete="off"/>
    </div>
    <button aria-label="Add: {label}">"Add"</button>
  </form>
}
