// Names may be long, and have no space to break at. These need a real browser's layout.
import test_tabs { css }
import server/scenarios
import ../share/sizes { Limits }
import ./factory
import ./gaps
import ./main { play }
import ./parts
import ./people { invited }

with scenarios, test_tabs

const widths = [1280, 390]

test "a part's or a gap's heading shows the whole of a long name" {
  set_time_limit(2m)
  play(() => {
    (eva, name) = (invited("eva", :engineer).0, "W".repeat(80))
    part_id = eva.send(Server.parts.add(factory.part("C-1", name, 5, 6)))
    gap_id = eva.send(Server.gaps.add(factory.gap(name, Limits { least: 0 }, [(:adds, part_id)])))
    tab = eva.open_tab("/")
    for width in widths {
      tab.resize(width, 800)
      for address in ["/parts/{part_id}", "/gaps/{gap_id}"] {
        tab.visit(address)
        expect tab.texts(css("h1")) == [name]
        expect not tab.overflows_horizontally(css("html, main, h1"))
      }
    }
  })
}
