fn span(low: Mm, high: Mm) -> Span { Span { low, high } }

test "a size that subtracts makes the gap narrowest when it's largest" {
  glass = Term { sign: :adds, sizes: span(499.5, 500.5) }
  arm = Term { sign: :subtracts, sizes: span(449.7, 450.2) }
  expect add_up([glass, arm]) == span(49.3, 50.8)
  expect add_up([arm]) == span(-450.2, -449.7)
}

test "sums that a float would round are exact" {
  terms = [span(0.1, 0.101), span(0.2, 0.202)].map(sizes => Term { sign: :adds, sizes })
  expect add_up(terms) == span(0.3, 0.303)
}

test "the furthest exception on each side counts, in any order" {
  allowed = span(10, 11)
  expect sizes_in_use(allowed, []) == allowed
  expect sizes_in_use(allowed, [Span.only(10.5)]) == allowed
  rising: [Mm] = [11.1, 11.3, 11.3, 11.2]
  expect sizes_in_use(allowed, rising.map(Span.only)) == span(10, 11.3)
  expect sizes_in_use(allowed, [Span.only(11.1), Span.only(9.999)]) == span(9.999, 11.1)
  expect sizes_in_use(allowed, [span(9, 10.5), span(10.5, 12)]) == span(9, 12)
}
