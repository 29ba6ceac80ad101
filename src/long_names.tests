// Names may be long, and have no space to break at. These need a real browser's layout.
import calls { Edit, Seen }
import test_tabs { BrowserTab, css }
import server/scenarios
import ../share/sizes { Limits }
import ./account { signed_in }
import ./counts
import ./drawings { Gap, Part }
import ./exceptions
import ./factory
import ./gaps
import ./main { play }
import ./parts
import ./people { invited }
import ./register { Request }
import ./requests
import ./reviews

with scenarios, test_tabs

const widths = [1280, 390]

test "a part's or a gap's heading shows the whole of a long name" {
  set_time_limit(2m)
  play(() => {
    (eva, name) = (invited("eva", :engineer).0, "W".repeat(80))
    part_id = eva.send(Server.parts.add(factory.part("C-1", name, 5, 6)))
    gap_id = eva.send(Server.gaps.add(factory.gap(name, Limits { least: 0 }, [(:adds, part_id)])))
    tab = eva.open_tab("/")
    for width in widths {
      tab.resize(width, 800)
      for address in ["/parts/{part_id}", "/gaps/{gap_id}"] {
        tab.visit(address)
        expect tab.texts(css("h1")) == [name]
        expect not tab.overflows_horizontally(css("html, main, h1"))
      }
    }
  })
}

// The widest text of this length. Its last letter tells it from others.
fn widest(length: Int, last: Str = "W") -> Text { "W".repeat(length - 1) + last }

// Says where what's on the screen is too wide for its place, at either width.
fn spills(tab: BrowserTab) -> List<Text> {
  var found = List<Text>()
  for width in widths {
    tab.resize(width, 800)
    for place in [
      "html", "main", "h1", "li", "dd", "p", ".card", ".alert", "td", "div:has(> table)", "dialog",
    ] {
      if tab.count(css(place)) > 0 and tab.overflows_horizontally(css(place)) {
        found.push("{place} of {tab.address().first_bytes(14)} at {width}")
      }
    }
  }

  found
}

test "nothing that people can type runs off any screen" {
  set_time_limit(5m)
  play(() => {
    (name, note) = (widest(80), widest(1_000))
    eva = invited(widest(100), :engineer, mailbox: "eva").0
    pat = invited(widest(100), :production, mailbox: "pat").0
    rae = invited(widest(100), :reviewer, mailbox: "w".repeat(60)).0

    // Two parts share a gap that has room for one exception, and each has an earlier drawing.
    pair = ["A", "B"].map(last => Part {
      number: widest(80, last),
      name,
      feature: name,
      smallest: 5,
      largest: 6,
    })

    ids = pair.map(part => eva.send(Server.parts.add(part)))
    chain = factory.gap(name, Limits { least: 0, most: 13 }, [(:adds, ids[0]), (:adds, ids[1])])
    gap_id = eva.send(Server.gaps.add(Gap { ..chain, purpose: note }))
    for i, part in pair {
      narrowed = Part { ..part, name: widest(80, "M"), smallest: 5.5 }
      _ = eva.send(Server.parts.update(ids[i], Edit.of(part, narrowed)))
      request = Request {
        part_id: ids[i],
        measured: 7,
        batch: name,
        quantity: 1_000_000,
        reason: note,
      }

      _ = pat.send(Server.requests.add(request))
    }

    rae.send(Server.reviews.close_earlier(1, note))
    rae.send(Server.reviews.grant(Seen.of(rae.send(Server.exceptions.one(1)).case), note))
    rae.send(Server.reviews.move_use_by(1, Clock.now() + 24h, note))
    for count in [1, 1_000_000] {
      pat.send(Server.counts.record(1, :scrapped, count, note))
      if count == 1 { rae.send(Server.counts.void(1, note)) }
    }

    var found = List<Text>()
    (reviewer, engineer) = (rae.open_tab("/"), eva.open_tab("/"))
    for address in [
      "/",
      "/exceptions",
      "/exceptions/1",
      "/exceptions/2",
      "/parts",
      "/parts/{ids[0]}",
      "/gaps",
      "/gaps/{gap_id}",
      "/history",
      "/history?of={ids[0]}",
      "/account",
      "/parts/{ids[1]}",
    ] {
      reviewer.visit(address)
      found += spills(reviewer)
    }

    reviewer.click(css("#earlier button"))
    found += spills(reviewer)

    reviewer.visit("/exceptions/1")
    reviewer.click("Void 1,000,000 scrapped")
    found += spills(reviewer)
    reviewer.click("Cancel")
    reviewer.click("Move the use-by time")
    found += spills(reviewer) + spills(pat.open_tab("/exceptions/1"))

    // A refusal and a question both quote the gap's name.
    engineer.visit("/gaps/{gap_id}/edit")
    engineer.type("At most", "12.5")
    engineer.click("Save gap")
    found += spills(engineer)
    engineer.visit("/gaps/{gap_id}")
    engineer.click("Delete")
    found += spills(engineer)

    asking = pat.open_tab("/exceptions/new?part={ids[1]}")
    asking.type("Measured size", "8")
    found += spills(asking) + spills(signed_in("admin").open_tab("/people"))

    // With EX-1 closed, two requests each fit. The second is left out, and its reason quotes the
    // gap.
    rae.send(factory.closing(1, 0, ""))
    _ = pat.send(Server.requests.add(Request { ..factory.request(ids[0], 7), batch: name }))
    reviewer.visit("/")
    for control in ["Select EX-2", "Select EX-3", "Grant selected", "Grant"] {
      reviewer.click(control)
      found += spills(reviewer)
    }

    expect reviewer.has_text(css("#outcomes"), "EX-3 was left out")
    expect found == []
  })
}
