// A contrast as paired bars. Every bar runs from 0 to 100%, so any two can be compared by eye.
import ../../share/catalog { Catalog }
import ../../share/contrast { Condition, Contrast, Tally }
import ./wording

pub view PairedBars(contrast: Contrast, inside_label: Str, says_if_empty: Bool = false) {
  <div class="bars">
    <Bar
      label={inside_label}
      tally={contrast.inside}
      is_inside={true}
      says_if_empty={says_if_empty}
    />
    <Bar label="The rest" tally={contrast.outside} is_inside={false} says_if_empty={says_if_empty}/>
  </div>
}

view Bar(label: Str, tally: Tally, is_inside: Bool, says_if_empty: Bool) {
  <div class="bar" class.inside={is_inside}>
    <span>{label}</span>
    <div class="track"><div class="fill" style.width="{wording.percent(tally)}%"></div></div>
    <b class="share">
      if tally.calls == 0 { "–" } else { "{wording.percent(tally)}%" }
    </b>
    <small class="tally">
      if says_if_empty and tally.calls == 0 { "No calls" } else { {wording.hits_of_calls(tally)} }
    </small>
  </div>
}

// Names a value, or a pair of them, each under its trait.
pub view Conditions(catalog: Catalog, conditions: [Condition]) {
  <h3 class="conditions">
    for i, condition in conditions key i {
      if i > 0 { <span class="plus">" + "</span> }
      <span>
        <small>"{wording.trait_name(catalog, condition)} "</small>
        {catalog.name_of(condition.value_id)}
      </span>
    }
  </h3>
}
