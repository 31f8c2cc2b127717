// One pair beside each of its values alone, and the reason that it's listed or isn't.
import ../../share/catalog { Catalog }
import ../../share/contrast { Condition, Contrast, Pair, least_calls }
import ../../share/period { Period }
import ../../src/crossing { Cell }
import ./bars { Conditions, PairedBars, Scale, ScaleNote, scale_for }
import ./finding_card { EvidenceBadge }
import ./wording

pub view PairPanel(
  catalog: Catalog,
  complaint_id: Int,
  cell: Cell,
  period: Period,
  include_issues: Bool,
) {
  pair = cell.pair
  both = [pair.first.condition, pair.second.condition]
  hits = pair.together.inside.hits
  scale = scale_for([pair.together, pair.first.alone, pair.second.alone])

  <div class="card stack">
    <p class="verdict" role="status">
      {explain(catalog, pair)}
      if pair.verdict() is :listed { " " <EvidenceBadge evidence={cell.evidence}/> }
    </p>
    <Comparison catalog={catalog} conditions={both} contrast={pair.together} scale={scale}/>
    <Comparison
      catalog={catalog}
      conditions={[pair.first.condition]}
      contrast={pair.first.alone}
      scale={scale}
    />
    <Comparison
      catalog={catalog}
      conditions={[pair.second.condition]}
      contrast={pair.second.alone}
      scale={scale}
    />
    <ScaleNote scale={scale}/>
    if hits > 0 {
      <a href={wording.calls_link(complaint_id, both, period, include_issues)}>
        "See the {hits.with_noun("call", "calls")} with both"
      </a>
    }
  </div>
}

view Comparison(catalog: Catalog, conditions: [Condition], contrast: Contrast, scale: Scale) {
  <div class="stack comparison">
    <div class="row">
      <Conditions catalog={catalog} conditions={conditions}/>
      <strong class="end gap">{wording.gap_in_points(contrast)}</strong>
    </div>
    <PairedBars
      contrast={contrast}
      scale={scale}
      inside_label={if conditions.size == 1 { "With it" } else { "With both" }}
    />
  </div>
}

fn explain(catalog: Catalog, pair: Pair) -> Text {
  match pair.verdict() {
    :listed => "Listed, since it beats each trait alone."
    :too_few_calls => "Not listed, since each side needs at least {least_calls} calls."
    :not_raised => "Not listed, since the complaint is no more common here than in the rest."
    :no_better_than(half) => {
      name = wording.describe(catalog, half.condition)
      if not pair.together.beats(half.alone) {
        return "Not listed, since it doesn't beat “{name}” alone."
      }

      "Not listed. On the calls where both traits are known, it doesn't beat “{name}” alone, which has {wording.both_shares(half.on_same_calls).0} and {wording.gap_in_points(half.on_same_calls)} there."
    }
  }
}
