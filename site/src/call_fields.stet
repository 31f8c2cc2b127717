// The fields of a call, for logging one and for correcting one.
import editing { Draft }
import ../../share/catalog { Catalog, Choice, Trait }
import ../../src/call_log { Details }

// Something that's retired is only drawn while it's chosen, so that it can be kept or cleared.
pub view CallFields(catalog: Catalog, edit call: Draft<Details>) {
  <div class="question complaint" role="radiogroup" aria-label="Complaint">
    <span>"Complaint"</span>
    <div class="options">
      for choice in offered(catalog.complaints, @call.complaint_id.value()) {
        <label>
          <input
            type="radio"
            name="complaint_id"
            checked={edit @call.complaint_id}
            value={choice.id}
          />
          <Name choice={choice}/>
        </label>
      }
    </div>
  </div>
  for i, answer in @call.answers {
    listed = catalog.find_trait(answer.trait_id.value() else continue) else continue
    if not listed.is_retired or answer.value_id.value() is not none {
      <TraitField listed={listed} value_id={edit @call.answers[i].value_id}/>
    }
  }
  <div class="question">
    <label for="note">"Note"</label>
    <textarea
      id="note"
      value={edit @call.note}
      rows="2"
      placeholder="Optional. Only you and the leads can read it."
    ></textarea>
  </div>
}

view TraitField(listed: Trait, edit value_id: Draft<Int?>) {
  <div class="question" role="radiogroup" aria-label={listed.name}>
    <span>
      {listed.name}
      if listed.is_retired { " (retired)" }
    </span>
    <div class="options">
      <label class="unknown">
        <input
          type="radio"
          name="trait-{listed.id}"
          checked={@value_id.value() is none}
          on.change={@value_id.set(none)}
          aria-label="{listed.name} unknown"
        />
        "Unknown"
      </label>
      for choice in offered(listed.values, @value_id.value()) {
        <label>
          <input type="radio" name="trait-{listed.id}" checked={edit @value_id} value={choice.id}/>
          <Name choice={choice}/>
        </label>
      }
    </div>
  </div>
}

fn offered(choices: [Choice], chosen_id: Int?) -> List<Choice> {
  choices.filter(choice => not choice.is_retired or choice.id == chosen_id)
}

view Name(choice: Choice) {
  if choice.is_retired { "{choice.name} (retired)" } else { {choice.name} }
}
