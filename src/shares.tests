// How shares are rounded and drawn, on every screen.
import random
import test_tabs { BrowserTab, css }
import server/scenarios
import server/scenarios { TestClient }
import ../share/contrast { Tally }
import ./account { signed_in }
import ./desk { add_lists, log }
import ./issues { mark, record_as }
import ./main { play }
import ./samples
import ./lists

with scenarios, test_tabs

// How much of its track each of a card's bars fills, in percent.
fn fills(tab: BrowserTab, card: Str) -> List<F64> {
  tracks = tab.bounding_boxes(css("{card} .track"))
  drawn = tab.bounding_boxes(css("{card} .fill"))
  tracks.map(track => {
    fill = drawn.first_where(it => it.y == track.y) else return 0.0
    100.0 * fill.width / track.width
  })
}

test "a rare complaint's strong finding shows its contrast on every screen" {
  set_time_limit(10m)
  play(() => {
    lead = signed_in("lead")
    lead.send(Server.samples.set_up(false))
    id = lead.send(Server.lists.add(:complaints, "Burning smell"))
    log(lead, 12, "Burning smell", ["4.2"])
    for version in ["4.0", "4.1", "4.2", "4.3"] { log(lead, 2_500, "No heat", [version]) }

    tab = lead.open_tab("/?complaint={id}")
    expect tab.texts(css(".headline > *")) == [
      "These calls cluster under Software: 4.2",
      "“Burning smell” is 0.5% of the calls from those homes, and 0% of the rest.",
      "In all, it's 12 of 10,012 calls (0.1%).",
    ]
    expect tab.texts(css(".finding :is(.gap, .share, .scale)"))
      == ["+0.5 points", "0.5%", "0%", "The tracks end at 2%, not 100%."]
    expect fills(tab, ".finding").map(it => it.round()) == [24.0, 0.0]

    tab.visit("/calls/1")
    expect tab.has_text(css(".pattern"), "is 0.5% of calls, against 0% elsewhere.")

    record_as(lead, "Scorching", "Burning smell", ["4.2"])
    tab.visit("/issues")
    expect tab.texts(css(".issue :is(.share, .scale)"))
      == ["0.5%", "0%", "The tracks end at 2%, not 100%."]
    expect fills(tab, ".issue").map(it => it.round()) == [24.0, 0.0]
  })
}

// ## Any desk
// These read each figure back, and work out what it should be from the counts beside it.

// Works out one digit more than it needs, and rounds by that.
fn to_decimals(tally: Tally, decimals: Int) -> F64 {
  F64((tally.hits * Int(10).pow(decimals + 3) / tally.calls + 5) / 10) / F64(Int(10).pow(decimals))
}

// The shares of a comparison's two sides, or of one tally alone. A side with no calls has none.
fn shares_due(sides: [Tally]) -> List<F64> {
  tallies = sides.filter(it => it.calls > 0)
  for decimals in 0..4 {
    is_clear = tallies.all(one => {
      (one.hits == 0 or to_decimals(one, decimals) > 0.0) and tallies.all(other => {
        one.hits * other.calls == other.hits * one.calls
          or to_decimals(one, decimals) != to_decimals(other, decimals)
      })
    })

    if is_clear { return tallies.map(it => to_decimals(it, decimals)) }
  }

  tallies.map(it => to_decimals(it, 4))
}

fn written(number: F64) -> Text {
  var text = number.to_fixed(4)
  while text.ends_with("0") { text.truncate(text.size - 1) }
  Text(text.strip_suffix(".") else text)
}

fn texts_due(sides: [Tally]) -> List<Text> { shares_due(sides).map(it => "{written(it)}%") }

fn gap_due(sides: [Tally]) -> Text {
  [inside, outside] = shares_due(sides) else return "no gap"
  size = written((inside - outside).abs())
  "{if inside < outside { "−" } else { "+" }}{size} {if size == "1" { "point" } else { "points" }}"
}

fn tallies_in(tab: BrowserTab, selector: Str) -> List<Tally> {
  tab.texts(css(selector)).map(text => {
    (hits, some(calls)) = text.replace(",", "").cut_text(" of ") else return Tally {}
    Tally { hits: hits.to_int() else panic("a count"), calls: calls.to_int() else panic("a count") }
  })
}

fn check_card(tab: BrowserTab, card: Str) {
  tallies = tallies_in(tab, "{card} .tally")
  comparisons = tallies.chunks(2).map(it => [it[0], it[1]])
  expect tab.texts(css("{card} .share")).filter(it => it != "–")
    == comparisons.flat_map(it => texts_due(it))
  if card != ".issue" {
    expect tab.texts(css("{card} .gap")) == comparisons.map(it => gap_due(it))
  }

  is_low = tallies.all(it => it.calls == 0 or it.hits * 50 < it.calls)
  expect tab.has_text(css(card), "tracks end at 2%") == is_low
  for i, fill in fills(tab, card) {
    exact = F64(tallies[i].hits) / F64(max(1, tallies[i].calls))
      * if is_low { 5000.0 } else { 100.0 }
    expect (fill > 0.0) == (exact > 0.0) and (fill - exact).abs() < 1.5
  }
}

fn check_findings(tab: BrowserTab, overall: Tally) {
  expect tab.has_text(css(".headline"), "calls ({texts_due([overall])[0]}).")
  for list in ["#pairs", "#singles"] {
    for place in 1..=tab.count(css("{list} article")) {
      check_card(tab, "{list} article:nth-of-type({place})")
    }
  }
}

const homes: List<List<Str>> = [
  ["Two wires", "4.2"],
  ["Two wires", "4.1"],
  ["C wire", "4.2"],
  ["C wire", "4.1"],
]

fn log_squares(lead: TestClient, squares: [Tally]) {
  for i, tally in squares {
    log(lead, tally.hits, "Restarts", homes[i])
    log(lead, tally.calls - tally.hits, "No heat", homes[i])
  }
}

fn sum(tallies: [Tally]) -> Tally {
  Tally { calls: tallies.sum(it => it.calls), hits: tallies.sum(it => it.hits) }
}

test "every screen's shares, gaps and bars follow from its counts, however rare the complaint" {
  set_time_limit(5m)
  var rng = random.new(each(0..4))
  (most_hits, most_calls) = (each(2, 12), each(40, 700))
  squares = List.filled_by(4, i => Tally {
    calls: most_calls / 2 + rng.below(most_calls / 2),
    hits: if i == 0 { most_hits } else { rng.below(3) },
  })

  play(() => {
    lead = add_lists()
    log_squares(lead, squares)
    tab = lead.open_tab("/")
    check_findings(tab, sum(squares))
    if tab.is_visible("These calls cluster where Wiring: Two wires meets Version: 4.2") {
      due = texts_due([squares[0], sum(squares[1..])])
      expect tab.has_text(
        css(".headline"),
        "is {due[0]} of the calls from those homes, and {due[1]}",
      )
      half = [sum(squares[..2]), sum(squares[2..])]
      expect tab.is_visible("Wiring: Two wires alone has {texts_due(half)[0]}, {gap_due(half)}")
      tab.visit("/calls/1")
      expect tab.has_text(css(".pattern"), "is {due[0]} of calls, against {due[1]} elsewhere.")
    }

    tab.visit("/compare")
    expect tab.texts(css(".square b"))
      == tallies_in(tab, ".square small").map(it => texts_due([it])[0])
    for i, home in homes {
      tab.click("{home.join(" with ")}: {squares[i].hits} of {squares[i].calls}")
      check_card(tab, ".compare > .card")
    }

    // The bars since the fix share the card's scale, whether they have no calls or a high share.
    record_as(lead, "Dip", "Restarts", homes[0])
    mark(lead, "Dip", true)
    for _ in 0..2 {
      tab.visit("/issues")
      check_card(tab, ".issue")
      log(lead, 1, "Restarts", homes[0])
    }
  })
}
