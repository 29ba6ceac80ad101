// Draws names, and the ways to type each that a reader can't tell apart.
import calls { ExportCall }
import server/scenarios { TestClient }
import ./drawings { Gap, Part }
import ./factory { Factory, arm, request }
import ./gaps
import ./main { play }
import ./parts
import ./register { Request }
import ./requests

type Mark = letter | accented | digit | dot | dash | space
type Way = Int where 0 <= it <= 3
type Marks = List<(Mark, Way, Way)> where it.size <= 4

table ways_to_type(mark: Mark) -> [Str] {
  :letter   => ["e", "E", "e\u{200b}", "\u{ad}e\u{200e}"]
  :accented => ["é", "É", "e\u{301}", "\u{2060}é"]
  :digit    => ["1", "1\u{feff}", "\u{202a}1\u{202c}", "1\u{fe0f}"]
  :dot      => [".", ".\u{200d}", "\u{200c}.", "."]
  :dash     => ["-", "\u{2011}", "\u{2013}", "\u{2212}"]
  :space    => [" ", "  ", "\u{a0}", "\t\u{200b}\u{202f}"]
}

fn typed(marks: [(Mark, Way)]) -> Text {
  "X{marks.map(((mark, way)) => ways_to_type(mark)[way]).join("")}X"
}

// A run of spaces shows as one.
fn as_seen(marks: Marks) -> List<Mark> {
  var seen = List<Mark>()
  for (mark, _, _) in marks {
    if mark != :space or seen.last() != some(:space) { seen.push(mark) }
  }

  seen
}

fn is_taken<T: Owned>(client: TestClient, call: ExportCall<T>) -> Bool {
  status = client.post_call(call).status()
  expect status == 200 or status == 400
  status == 200
}

// Tries the name as each thing that mustn't be recorded twice.
fn Factory.takes(self, name: Text) -> List<Bool> {
  [
    is_taken(@eva, Server.parts.add(Part { ..arm, number: name })),
    is_taken(@eva, Server.parts.add(Part { ..arm, feature: name })),
    is_taken(@eva, Server.gaps.add(Gap { ..@edge, name })),
    is_taken(@pat, Server.requests.add(Request { ..request(@arm_id, 300.5), batch: name })),
  ]
}

test "a name counts as a repeat just when it looks like one" (name: Marks, other: Marks)
    with scenarios {
  set_time_limit(2m)
  play(() => {
    plant = Factory()
    expect plant.takes(typed(name.map(it => (it.0, it.1)))) == List.filled(4, true)
    expect plant.takes(typed(name.map(it => (it.0, it.2)))) == List.filled(4, false)
    expect plant.takes(typed(other.map(it => (it.0, it.1))))
      == List.filled(4, as_seen(other) != as_seen(name))
  })
}
