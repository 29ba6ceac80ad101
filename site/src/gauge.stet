// Draws worst cases against their limits, to scale.
import ../../share/sizes { Limits, Mm, Span, micrometers }

// Places sizes along a drawing's width, and leaves a margin at each side.
pub data Scale { low: Mm, high: Mm, margin: F64 }

pub fn Scale.percent(self, size: Mm) -> F64 {
  if @low == @high { return 50.0 }
  @margin + (100.0 - 2.0 * @margin) * F64(size - @low) / F64(@high - @low)
}

// Each bar lies over the next, so what shows of a bar is what it adds. `with_it` is the worst case
// with the exception that's being looked at.
pub view Gauge(limits: Limits, drawn: Span, open: Span, with_it: Span? = none) {
  live worst = with_it else open
  live scale = Scale {
    low: min(limits.least, @worst.low),
    high: max(limits.most else limits.least, @worst.high),
    margin: 10.0,
  }

  // A size that's far out squeezes the limits together, and their labels then have to lean apart.
  live is_crowded =
    limits.most is some(most) and @scale.percent(most) - @scale.percent(limits.least) < 20.0

  <svg
    class="gauge"
    class.crowded={@is_crowded}
    role="img"
    aria-label="Worst case {@worst.text()}. Allowed: {limits.text()}."
  >
    <rect class="track" x="0" y="4" width="100%" height="20"/>
    <Limit size={limits.least} at={@scale.percent(limits.least)} edge={0.0}/>
    if limits.most is some(most) {
      <Limit size={most} at={@scale.percent(most)} edge={100.0}/>
    }
    if with_it is some(span) { <Bar kind="this" span={span} scale={@scale}/> }
    <Bar kind="open" span={open} scale={@scale}/>
    <Bar kind="drawn" span={drawn} scale={@scale}/>
    for i, size in [some(limits.least), limits.most].filter_map(it => it) key i {
      x = @scale.percent(size).to_fixed(2)
      <line class="limit" x1="{x}%" x2="{x}%" y1="0" y2="28"/>
    }
  </svg>
}

// Shades what's beyond a limit, from there to the drawing's edge.
view Limit(size: Mm, at: F64, edge: F64) {
  <rect
    class="beyond"
    x="{min(at, edge).to_fixed(2)}%"
    y="4"
    width="{(at - edge).abs().to_fixed(2)}%"
    height="20"
  />
  <text x="{at.to_fixed(2)}%" y="41">"{size}"</text>
}

view Bar(kind: Literal, span: Span, scale: Scale) {
  live start = scale.percent(span.low)
  live width = scale.percent(span.high) - @start

  <rect
    class="bar {kind}"
    x="{@start.to_fixed(2)}%"
    y="8"
    width="{@width.to_fixed(2)}%"
    height="12"
  />
}

pub view Legend(has_exception: Bool = false) {
  <p class="legend">
    <span class="drawn">"Drawings"</span>
    if has_exception {
      <span class="open">"Other open exceptions and earlier drawings"</span>
      <span class="this">"This exception"</span>
    } else {
      <span class="open">"Open exceptions and earlier drawings"</span>
    }
    <span class="beyond">"Outside the limits"</span>
  </p>
}

pub view SpareBadge(spare: Mm) {
  if spare < 0 {
    <span class="badge danger">"{micrometers(-spare)} past the limit"</span>
  } else if spare == 0 {
    <span class="badge warning">"At the limit"</span>
  } else {
    <span class="badge success">"{micrometers(spare)} to spare"</span>
  }
}
