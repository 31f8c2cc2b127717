// How shares are rounded and drawn, on every screen.
import test_tabs { BrowserTab, css }
import server/scenarios
import ./account { signed_in }
import ./desk { log }
import ./issues { record_as }
import ./main { play }
import ./samples
import ./lists

with scenarios, test_tabs

// How much of its track each of a card's bars fills, in percent.
fn fills(tab: BrowserTab, card: Str) -> List<F64> {
  tracks = tab.bounding_boxes(css("{card} .track"))
  drawn = tab.bounding_boxes(css("{card} .fill"))
  tracks.map(track => {
    fill = drawn.first_where(it => it.y == track.y) else return 0.0
    100.0 * fill.width / track.width
  })
}

test "a rare complaint's strong finding shows its contrast on every screen" {
  set_time_limit(10m)
  play(() => {
    lead = signed_in("lead")
    lead.send(Server.samples.set_up(false))
    id = lead.send(Server.lists.add(:complaints, "Burning smell"))
    log(lead, 12, "Burning smell", ["4.2"])
    for version in ["4.0", "4.1", "4.2", "4.3"] { log(lead, 2_500, "No heat", [version]) }

    tab = lead.open_tab("/?complaint={id}")
    expect tab.texts(css(".headline > *")) == [
      "These calls cluster under Software: 4.2",
      "“Burning smell” is 0.5% of the calls from those homes, and 0% of the rest.",
      "In all, it's 12 of 10,012 calls (0.1%).",
    ]
    expect tab.texts(css(".finding :is(.gap, .share, .scale)"))
      == ["+0.5 points", "0.5%", "0%", "The tracks end at 2%, not 100%."]
    expect fills(tab, ".finding").map(it => it.round()) == [24.0, 0.0]

    tab.visit("/calls/1")
    expect tab.has_text(css(".pattern"), "is 0.5% of calls, against 0% elsewhere.")

    record_as(lead, "Scorching", "Burning smell", ["4.2"])
    tab.visit("/issues")
    expect tab.texts(css(".issue :is(.share, .scale)"))
      == ["0.5%", "0%", "The tracks end at 2%, not 100%."]
    expect fills(tab, ".issue").map(it => it.round()) == [24.0, 0.0]
  })
}
