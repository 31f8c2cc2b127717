// The fields of a call, for logging one and for correcting one.
import editing { Draft }
import ../../share/catalog { Catalog, Choice, Trait }
import ../../src/call_log { Details }

// Something that's retired is only drawn if the saved call has it, so that it can be kept, or while
// it's chosen, so that it can be cleared.
pub view CallFields(catalog: Catalog, edit call: Draft<Details>, saved: read Details? = none) {
  <div class="question complaint" role="radiogroup" aria-label="Complaint">
    <span>"Complaint"</span>
    <div class="options">
      for choice in offered(catalog.complaints, [saved?.complaint_id, @call.complaint_id.value()]) {
        <label>
          <input
            type="radio"
            name="complaint_id"
            checked={edit @call.complaint_id}
            value={choice.id}
          />
          <Name choice={choice}/>
        </label>
      }
    </div>
  </div>
  for i, answer in @call.answers {
    listed = catalog.find_trait(answer.trait_id.value() else continue) else continue
    kept_ids = [saved_value(saved, listed), answer.value_id.value()]
    if not listed.is_retired or kept_ids.any(id => id is not none) {
      <TraitField listed={listed} kept_ids={kept_ids} value_id={edit @call.answers[i].value_id}/>
    }
  }
  <div class="question">
    <label for="note">"Note"</label>
    <textarea
      id="note"
      value={edit @call.note}
      rows="2"
      placeholder="Optional. Only you and the leads can read it."
    ></textarea>
  </div>
}

view TraitField(listed: Trait, kept_ids: [Int?], edit value_id: Draft<Int?>) {
  <div class="question" role="radiogroup" aria-label={listed.name}>
    <span>
      {listed.name}
      if listed.is_retired { " (retired)" }
    </span>
    <div class="options">
      // A draft can't tie a radio button to none, and a named one that isn't tied takes `checked`
      // as only its default. `form-value` makes it a control of our own, which keeps following.
      <label class="unknown">
        <input
          type="radio"
          name="trait-{listed.id}"
          form-value=""
          checked={@value_id.value() is none}
          on.change={@value_id.set(none)}
          aria-label="{listed.name} unknown"
        />
        "Unknown"
      </label>
      for choice in offered(listed.values, kept_ids, is_closed: listed.is_retired) {
        <label>
          <input type="radio" name="trait-{listed.id}" checked={edit @value_id} value={choice.id}/>
          <Name choice={choice}/>
        </label>
      }
    </div>
  </div>
}

fn saved_value(saved: read Details?, listed: Trait) -> Int? {
  (try saved).answers.first_where(it => it.trait_id == listed.id)?.value_id
}

fn offered(choices: [Choice], kept_ids: [Int?], is_closed: Bool = false) -> List<Choice> {
  choices.filter(choice => kept_ids.has(choice.id) or not (choice.is_retired or is_closed))
}

view Name(choice: Choice) {
  if choice.is_retired { "{choice.name} (retired)" } else { {choice.name} }
}
