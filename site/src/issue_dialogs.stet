// Where a lead names an issue, and writes its advice.
import editing { Draft }
import widgets/dialog
import widgets/toasts
import ../../share/catalog { Catalog }
import ../../share/contrast { Condition }
import ../../src/issues { KnownIssue }
import ./layout { Field }
import ./wording

pub view RecordDialog(catalog: Catalog, complaint_id: Int, conditions: List<Condition>, on.close) {
  <dialog.Dialog aria-label="Record a known issue" on.close={on.close()}>
    <h2>"Record a known issue"</h2>
    <form
      key={(complaint_id, copy conditions)}
      on.submit={
        _ = await Server.issues.record(complaint_id, copy conditions, form)
        toasts.show("It's recorded under Known issues.", kind: :success)
        on.close()
      }
    >
      <p>"“{catalog.name_of(complaint_id)}” with {wording.describe_all(catalog, conditions)}."</p>
      <Field label="Name" name="name" required autofocus autocomplete="off"/>
      <AdviceField name="advice"/>
      <p class="muted">
        "The findings will set aside every call that could be from such a home, whatever its complaint."
      </p>
      <footer>
        <button class="primary">"Record it"</button>
        <button type="button" on.click={on.close()}>"Cancel"</button>
      </footer>
    </form>
  </dialog.Dialog>
}

pub view EditDialog(issue: KnownIssue, on.close) {
  var draft = Draft.of(issue.description)

  <dialog.Dialog aria-label="Edit {issue.description.name}" on.close={on.close()}>
    <h2>"Edit this issue"</h2>
    <form
      edits={edit @draft}
      key={issue.id}
      on.submit={
        await Server.issues.update(issue.id, form)
        on.close()
      }
    >
      <Field label="Name" value={edit @draft.name} required autofocus autocomplete="off"/>
      <AdviceField value={edit @draft.advice}/>
      <footer>
        <button class="primary">"Save"</button>
        <button type="button" on.click={on.close()}>"Cancel"</button>
      </footer>
    </form>
  </dialog.Dialog>
}

view AdviceField(...textarea) {
  <div>
    <label>
      "Advice for agents"
      <textarea
        rows="3"
        placeholder="Optional. They see it when they log a call that fits."
        ...
      ></textarea>
    </label>
  </div>
}
