// A made-up front wiper system, for trying the board out.
import calls
import server/backend { Tx, User }
import ../share/sizes { Length, Limits }
import ./access
import ./audit
import ./drawings { Gap, Link, Part, Stamp }
import ./gaps
import ./parts
import ./state { State }

table SamplePart | number: Str | title: Str        | feature: Str         | smallest: Length | largest: Length {
  glass_top      | "WS-100"    | "Windshield"      | "Pivot to top edge"  | 869.2            | 870.8
  glass_side     | "WS-100"    | "Windshield"      | "Pivot to side edge" | 759.2            | 760.8
  driver_arm     | "WA-210"    | "Driver arm"      | "Length"             | 519.6            | 520.4
  other_arm      | "WA-220"    | "Passenger arm"   | "Length"             | 479.6            | 480.4
  adapter        | "AD-030"    | "Blade adapter"   | "Offset"             | 11.85            | 12.15
  driver_blade   | "WB-600"    | "Driver blade"    | "Center to tip"      | 299.5            | 300.5
  other_blade    | "WB-450"    | "Passenger blade" | "Center to tip"      | 224.5            | 225.5
  frame          | "LK-400"    | "Linkage frame"   | "Pivot spacing"      | 609.5            | 610.5
  shaft          | "PS-510"    | "Pivot shaft"     | "Shoulder to clip"   | 47.8             | 47.9
  journal        | "PS-510"    | "Pivot shaft"     | "Diameter"           | 11.973           | 12
  housing        | "PH-520"    | "Pivot housing"   | "Height"             | 45.94            | 46.06
  washer         | "TW-530"    | "Thrust washer"   | "Thickness"          | 0.78             | 0.82
  bushing        | "BU-550"    | "Pivot bushing"   | "Bore"               | 12.03            | 12.06
}

export mutation load(user: User, edit db: State, edit tx: Tx) {
  access.permit(user, :draw)
  if db.parts.size() > 0 {
    fail calls.invalid("The sample can only be loaded while there are no parts.")
  }

  // A sample that's loaded again mustn't inherit the history of the one that was deleted.
  load_id = tx.new_id()
  for row in SamplePart.all {
    invariant audit.is_all_on_record(old db, db, Stamp(tx))

    part = Part {
      number: row.number,
      name: row.title,
      feature: row.feature,
      smallest: row.smallest,
      largest: row.largest,
    }

    parts.insert(edit db, tx, row.id_in(load_id), part)
  }

  for gap in sample_gaps(load_id) {
    invariant audit.is_all_on_record(old db, db, Stamp(tx))
    invariant every id: Text {
      if db.gaps.row(id) is none { (old db).gaps.row(id) is none }
    }

    id = tx.new_id()
    gaps.insert(edit db, tx, id, gap)
  }
}

fn SamplePart.id_in(self, load_id: Str) -> Text { "{load_id}-{@name}" }

fn chain(load_id: Str, adds: [SamplePart], subtracts: [SamplePart]) -> List<Link> {
  var links = List<Link>()
  for part in adds {
    links.push(Link { id: links.size, part_id: part.id_in(load_id), sign: :adds })
  }

  for part in subtracts {
    links.push(Link { id: links.size, part_id: part.id_in(load_id), sign: :subtracts })
  }

  links
}

fn sample_gaps(load_id: Str) -> List<Gap> {
  [
    Gap {
      name: "Driver blade to windshield edge",
      purpose: "Too narrow, and the blade strikes the molding. Too wide, and it misses glass.",
      limits: Limits { least: 35.5, most: 41 },
      chain: chain(load_id, [:glass_top], [:driver_arm, :adapter, :driver_blade]),
    },
    Gap {
      name: "Passenger blade to windshield edge",
      purpose: "Keeps the blade off the pillar at the end of its sweep.",
      limits: Limits { least: 40, most: 47 },
      chain: chain(load_id, [:glass_side], [:other_arm, :adapter, :other_blade]),
    },
    Gap {
      name: "Blade to blade, parked",
      purpose: "The blades mustn't touch, even with ice on them.",
      limits: Limits { least: 41.5 },
      chain: chain(load_id, [:frame, :other_arm], [:other_blade, :driver_arm, :driver_blade]),
    },
    Gap {
      name: "Pivot end float",
      purpose: "Too little, and the pivot binds. Too much, and the arm chatters.",
      limits: Limits { least: 0.03, most: 0.5 },
      chain: chain(load_id, [:shaft], [:washer, :housing, :washer]),
    },
    Gap {
      name: "Shaft to bushing",
      purpose: "Leaves room for a film of grease.",
      limits: Limits { least: 0.015, most: 0.11 },
      chain: chain(load_id, [:bushing], [:journal]),
    },
  ]
}
