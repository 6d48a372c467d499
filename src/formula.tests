import ./parse
import ./span { Operator }

fn written(notation: Notation, bound: Str) -> Text {
  found = parse.parse(`n, max_k in 1..9, s[n] of "a"; x in -10^30..` + bound)
  notation.write(found.variables[3].range.high, found.variables)
}

test "plain formulas" {
  expect written(:plain, each("200000", "2e5", "2*10^5")) == "2·10^5"
  expect written(:plain, "1e9+7") == "10^9 + 7" and written(:plain, "-2e5") == "-2·10^5"
  expect written(:plain, "5000") == "5000" and written(:plain, "250000") == "250000"
  expect written(:plain, "n*(n-1)/2") == "⌊n·(n - 1) / 2⌋"
  expect written(:plain, "n/2e5") == "⌊n / (2·10^5)⌋" and written(:plain, "1e4^2") == "(10^4)^2"
  expect written(:plain, "min(|s|, n - -1)") == "min(|s|, n - (-1))"
}

test "LaTeX formulas" {
  expect written(:latex, "2e18") == `2 \cdot 10^{18}`
  expect written(:latex, "max(max_k/2, 2^(|s|-1))")
    == `\max(\lfloor \mathit{max\_k} / 2 \rfloor, 2^{|s| - 1})`
  expect Notation.latex.letter('#') == `\texttt{\#}`
}

test "every formula of three operators reads back with the same value" {
  (a, b, c) = (each(Operator.all), each(Operator.all), each(Operator.all))
  for leaves in [[7, 3, 2, 20_000], [0, 0, 5, 2], [10_000, 2, 0, 3]] {
    [w, x, y, z] = leaves.map(leaf => Expression.number(leaf))[..] else panic("four leaves")
    shapes: List<Expression> = [
      :binary(a, :binary(b, w, x), :binary(c, y, z)),
      :binary(a, w, :binary(b, x, :binary(c, y, z))),
      :binary(a, w, :binary(b, :binary(c, x, y), z)),
      :binary(a, :binary(b, :binary(c, w, x), y), z),
      :binary(a, :binary(b, w, :binary(c, x, y)), z),
    ]

    for shape in shapes {
      value = shape.checked_span([]) catch _ { continue }
      text = Notation.plain.write(shape, []).replace("·", "*").replace("⌊", "(").replace("⌋", ")")
      expect parse.parse("n in {text}..{text}").variables[0].span == value
    }
  }
}
