// A contrast as paired bars.
import ../../share/catalog { Catalog }
import ../../share/contrast { Condition, Contrast, Tally }
import ./shares { Track }
import ./wording

// What all the bars of one card or panel have in common, so that they line up. `decimals` is the
// most that any of their shares needs room for.
pub data Scale { track: Track, decimals: Int }

pub fn scale_for(contrasts: [Contrast]) -> Scale {
  decimals = contrasts.map(it => shares.of(it).decimals).max() else 0
  Scale { track: shares.track_for(contrasts), decimals }
}

pub view ScaleNote(scale: Scale) {
  if scale.track is :magnified {
    <small class="muted scale">"The tracks end at {scale.track.end}%, not 100%."</small>
  }
}

pub view PairedBars(
  contrast: Contrast,
  scale: Scale,
  inside_label: Str,
  says_if_empty: Bool = false,
) {
  (inside, outside) = wording.both_shares(contrast)

  <div class="bars" style.--decimals="{scale.decimals}">
    <Bar
      label={inside_label}
      tally={contrast.inside}
      share={inside}
      track={scale.track}
      is_inside={true}
      says_if_empty={says_if_empty}
    />
    <Bar
      label="The rest"
      tally={contrast.outside}
      share={outside}
      track={scale.track}
      is_inside={false}
      says_if_empty={says_if_empty}
    />
  </div>
}

view Bar(label: Str, tally: Tally, share: Str, track: Track, is_inside: Bool, says_if_empty: Bool) {
  filled = track.filled_by(tally)

  <div class="bar" class.inside={is_inside}>
    <span>{label}</span>
    <div class="track">
      <div class="fill" class.above-zero={filled > 0} style.width="{filled}%"></div>
    </div>
    <b class="share">
      if tally.calls == 0 { "–" } else { {share} }
    </b>
    <small class="tally">
      if says_if_empty and tally.calls == 0 { "No calls" } else { {wording.hits_of_calls(tally)} }
    </small>
  </div>
}

// Names a value, or a pair of them, each under its trait.
pub view Conditions(catalog: Catalog, conditions: [Condition]) {
  <h3 class="conditions">
    for i, condition in conditions key i {
      if i > 0 { <span class="plus">" + "</span> }
      <span>
        <small>"{wording.trait_name(catalog, condition)} "</small>
        {catalog.name_of(condition.value_id)}
      </span>
    }
  </h3>
}
