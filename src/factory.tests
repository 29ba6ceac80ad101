// The people and the drawings that scenes start from. The tolerances are lopsided, and the arm has
// a different sign in each gap, so that a mixed-up end or sign gives a different figure.
//
//   Edge  = glass - arm - blade    19.100 to 21.000     limits 18.600 to 21.700
//   Reach = arm + blade            479.500 to 480.300   at least 479.100
import calls { Edit, ExportCall, Seen }
import test_tabs { BrowserTab, css }
import time
import server/scenarios { TestClient, wait }
import ../share/sizes { Length, Limits }
import ../share/stock { Stock }
import ../share/worst_case { Sign }
import ./account { signed_in }
import ./counts
import ./drawings { Gap, Link, Part }
import ./exceptions { ExceptionDetail }
import ./gaps
import ./parts
import ./people { invited }
import ./register { Fate, Quantity, Request }
import ./requests
import ./reviews
import ./sample
import ./selections { Outcome, Proposal }

pub fn part(number: Str, name: Str, smallest: Length, largest: Length) -> Part {
  Part { number, name, feature: "Length", smallest, largest }
}

pub const glass = part("G-1", "Glass", 499.4, 500.5)
pub const arm = part("A-1", "Arm", 299.7, 300.2)
pub const blade = part("B-1", "Blade", 179.8, 180.1)
pub const cap = part("C-1", "Cap", 5, 6)  // This is in no gap.

pub fn gap(name: Str, limits: Limits, links: [(Sign, Str)]) -> Gap {
  var chain = List<Link>()
  for id, (sign, part_id) in links { chain.push(Link { id, sign, part_id }) }
  Gap { name, purpose: "", limits, chain }
}

// The same gap, with another record in each of this part's places.
pub fn swapped(was: Gap, part_id: Str, other_id: Str) -> Gap {
  chain = was.chain.map(link => {
    if link.part_id == part_id { Link { ..link, part_id: other_id } } else { link }
  })

  Gap { ..was, chain }
}

pub data Factory {
  eva: TestClient,  // an engineer
  pat: TestClient,  // in production
  rae: TestClient,  // a quality reviewer
  glass_id: Text,
  arm_id: Text,
  blade_id: Text,
  edge_id: Text,
  edge: Gap,
}

fn invite_staff() -> (TestClient, TestClient, TestClient) {
  (invited("eva", :engineer).0, invited("pat", :production).0, invited("rae", :reviewer).0)
}

pub fn Factory.new() -> Factory {
  (eva, pat, rae) = invite_staff()
  glass_id = eva.send(Server.parts.add(glass))
  arm_id = eva.send(Server.parts.add(arm))
  blade_id = eva.send(Server.parts.add(blade))
  edge = gap("Edge", Limits { least: 18.6, most: 21.7 }, [
    (:adds, glass_id),
    (:subtracts, arm_id),
    (:subtracts, blade_id),
  ])
  edge_id = eva.send(Server.gaps.add(edge))
  reach = gap("Reach", Limits { least: 479.1 }, [(:adds, arm_id), (:adds, blade_id)])
  _ = eva.send(Server.gaps.add(reach))
  Factory { eva, pat, rae, glass_id, arm_id, blade_id, edge_id, edge }
}

// The same people with the sample's drawings. The edge is the driver blade's, and the glass is the
// windshield's top edge.
pub fn Factory.with_sample() -> Factory {
  (eva, pat, rae) = invite_staff()
  eva.send(Server.sample.load())
  glass_id = find_part(eva, "WS-100", "Pivot to top edge")
  arm_id = find_part(eva, "WA-210", "Length")
  blade_id = find_part(eva, "WB-600", "Center to tip")
  edge_id = find_gap(eva, "Driver blade to windshield edge")
  edge = eva.send(Server.gaps.one(edge_id)).gap
  Factory { eva, pat, rae, glass_id, arm_id, blade_id, edge_id, edge }
}

fn find_part(reader: TestClient, number: Str, feature: Str) -> Text {
  listed = reader.send(Server.parts.list())
  listed.first_where(it => it.number == number and it.feature == feature)?.id
    else panic("no such part")
}

fn find_gap(reader: TestClient, name: Str) -> Text {
  reader.send(Server.gaps.list()).first_where(it => it.name == name)?.id else panic("no such gap")
}

// ## Parts and gaps
// Eva makes these changes, to the drawings as they are now. Here and below, a name that ends in
// "ing" only prepares the call, for a test to send later or as someone else.

pub fn Factory.part_id(self, number: Str, feature: Str) -> Text { find_part(@eva, number, feature) }
pub fn Factory.saved_part(self, id: Str) -> Part { @eva.send(Server.parts.one(id)).part }
pub fn Factory.add_part(self, new: Part) -> Text { @eva.send(Server.parts.add(new)) }

pub fn Factory.changing_part(self, id: Str, change: fn(Part) -> Part) -> ExportCall<Part> {
  saved = @saved_part(id)
  Server.parts.update(id, Edit.of(saved, change(saved)))
}

pub fn Factory.change_part(self, id: Str, change: fn(Part) -> Part) {
  _ = @eva.send(@changing_part(id, change))
}

pub fn Factory.resize(self, part_id: Str, smallest: Length, largest: Length) {
  @change_part(part_id, saved => Part { ..saved, smallest, largest })
}

pub fn Factory.delete_part(self, id: Str) {
  @eva.send(Server.parts.delete(id, Seen.of(@saved_part(id))))
}

pub fn Factory.gap_id(self, name: Str) -> Text { find_gap(@eva, name) }
pub fn Factory.saved_gap(self, id: Str) -> Gap { @eva.send(Server.gaps.one(id)).gap }
pub fn Factory.add_gap(self, new: Gap) -> Text { @eva.send(Server.gaps.add(new)) }

pub fn Factory.changing_gap(self, id: Str, change: fn(Gap) -> Gap) -> ExportCall<Gap> {
  saved = @saved_gap(id)
  Server.gaps.update(id, Edit.of(saved, change(saved)))
}

pub fn Factory.change_gap(self, id: Str, change: fn(Gap) -> Gap) {
  _ = @eva.send(@changing_gap(id, change))
}

pub fn Factory.set_limits(self, gap_id: Str, limits: Limits) {
  @change_gap(gap_id, saved => Gap { ..saved, limits })
}

pub fn Factory.delete_gap(self, id: Str) {
  @eva.send(Server.gaps.delete(id, Seen.of(@saved_gap(id))))
}

// ## Requests and decisions

pub fn request(part_id: Str, measured: Length) -> Request {
  Request { part_id, measured, batch: "LOT-7", quantity: 1_200, reason: "The die is worn." }
}

// Has Pat ask for an exception, and returns its number.
pub fn Factory.ask(self, part_id: Str, measured: Length) -> Int {
  @pat.send(Server.requests.add(request(part_id, measured)))
}

// Bo, who has asked for an exception from production, and may then become a reviewer.
pub data Requester { client: TestClient, id: Text, number: Int }

pub fn Requester.new(part_id: Str, measured: Length) -> Requester {
  (client, id) = invited("bo", :production)
  Requester { number: client.send(Server.requests.add(request(part_id, measured))), client, id }
}

pub fn Requester.made_reviewer(self) -> TestClient {
  signed_in("admin").send(Server.people.set_role(@id, :reviewer))
  @client
}

pub fn Factory.read(self, number: Int) -> ExceptionDetail {
  @rae.send(Server.exceptions.one(number))
}

// The call that grants an exception on the figures as they are now.
pub fn Factory.granting(
  self,
  number: Int,
  pieces: Int? = none,
  use_by: Moment? = none,
) -> ExportCall<()> {
  Server.reviews.grant(Seen.of(@read(number).case), "", pieces, use_by)
}

pub fn Factory.refusing(self, number: Int) -> ExportCall<()> {
  Server.reviews.refuse(Seen.of(@read(number).case), "Rework them.")
}

pub fn Factory.grant(self, number: Int, pieces: Int? = none, use_by: Moment? = none) {
  @rae.send(@granting(number, pieces, use_by))
}

pub fn previewed(reviewer: TestClient, numbers: [Int]) -> List<Proposal> {
  reviewer.send(Server.selections.preview(Set.of(numbers))).proposals
}

// The call that grants these on the figures as they are now.
pub fn granting_all(
  reviewer: TestClient,
  numbers: [Int],
  use_by: Moment? = none,
) -> ExportCall<List<Outcome>> {
  seen = Map.of(previewed(reviewer, numbers), it => (it.exception.number, it.fingerprint))
  Server.selections.grant(seen, "", use_by)
}

// ## Times and pieces

// A time in UTC, on the day that a scene starts or a later one. It starts just after 9:00.
pub fn at(hour: Int, day: Int = 1) -> Moment {
  time.parse("2027-03-{day.zero_pad(2)}T{hour.zero_pad(2)}:00:00Z") else panic("no such time")
}

pub fn wait_until(moment: Moment) { wait(moment - Clock.now()) }

// Has Pat record pieces.
pub fn Factory.record(self, number: Int, fate: Fate, count: Quantity, note: Str = "") {
  @pat.send(Server.counts.record(number, fate, count, note))
}

pub fn Factory.stock(self, number: Int) -> Stock {
  @read(number).stock else panic("it has no counts")
}

// The call that closes an exception on seeing this many pieces left.
pub fn closing(number: Int, left: Int = 1_200, note: Str = "Reworked.") -> ExportCall<()> {
  Server.reviews.close(number, Seen.of(left), note)
}

// ## Reading the figures back

pub fn Factory.worst_edge(self) -> Text { @eva.send(Server.gaps.one(@edge_id)).sum.worst.text() }

pub fn Factory.worst_cases(self) -> List<Text> {
  @eva.send(Server.gaps.list()).map(listed => "{listed.name}: {listed.worst.text()}")
}

// Where one of a gauge's bars starts, and how wide it is.
pub fn bar(tab: BrowserTab, selector: Str) -> Text {
  "{tab.attribute(css(selector), "x") else ""} + {tab.attribute(css(selector), "width") else ""}"
}
