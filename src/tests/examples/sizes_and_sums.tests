// Examples of the tests that are generated for lines with no choice.
import /src/kind { Kind }
import /src/restrict { NoTestFits }
import /src/writer { TooLarge }
import ../helpers/generating { made, numbers }

test "min and max put every value at a bound" {
  line = `n in 2..4, k in -n..n; a[n] in 5..9; s[1..3] of "a-z"; p[n] sorted distinct in 1..99`
  expect made(line, :min) == "2 -2\n5 5\na\n1 2\n"
  expect made(line, :max) == "4 4\n9 9 9 9\nzzz\n96 97 98 99\n"
}

test "a bound that later items can't live with is moved as little as it can be" {
  expect made("n in 1..9, k in 2..n", :min) == "2 2\n"
  expect made("n in 1..1e9; a[n] sorted distinct in 1..3", :max) == "3\n1 2 3\n"
  expect made("n in 1..9, m in 4..9; graph on n with m edges", :min).starts_with("4 4\n")
}

test "a limit on a sum is used up, by few cases or by many" {
  line = `t in 1..6; t cases { n in 2..10 }; sum n <= 25`
  expect numbers(made(line, each(Kind.large, :edge, :max))) == [3, 10, 10, 5]
  expect numbers(made(line, :many)) == [6, 4, 4, 4, 4, 4, 5]
  expect numbers(made(`t in 1..99; t cases { n in 2..10 }; sum n <= 7`, :many)) == [3, 2, 2, 3]
}

test "a value leaves room for a later one to use up a sum" {
  ranges = each("l in 1..1e9, r in l..1e9", "r in 1..1e9, l in 1..r")
  line = "t in 1..1e4; t cases \{ {ranges} }; sum r-l+1 <= 1e6"
  [cases, first, second] = numbers(made(line, each(Kind.large, :edge, :max), each(1..5)))[..]
    else panic("expected one case")
  expect cases == 1 and (first - second).abs() + 1 == 1_000_000
}

test "a block inside a case counts toward how few cases reach a limit" {
  line = `t in 1..5; t cases { n in 1..10; n times { k in 1..3 } }; sum k <= 20`
  expect numbers(made(line, :max)) == [1, 10, 3, 3, 3, 3, 3, 1, 1, 1, 1, 1]
}

test "under several sums, there are as few cases as reach one of them" {
  line = `t in 1..9; t cases { n, q in 1..5 }; sum q <= 40; sum n <= 9`
  expect numbers(made(line, :max)) == [2, 5, 5, 4, 5]
}

test "where two sums compete for a value, the first is used up first" {
  pair = `1 cases { x in 0..9, y in 0..9-x }`
  expect made("{pair}; sum x <= 8; sum y <= 7", :max) == "8 1\n"
  expect made("{pair}; sum y <= 7; sum x <= 8", :max) == "2 7\n"
}

test "a size isn't made smaller for the sake of a sum" {
  expect made("n in 1..3, k in 1..6/n; a[n] in 1..1; sum k <= 6", :max) == "3 2\n1 1 1\n"
  expect made("n, m in 1..10; sum n*m <= 25", :max) == "10 2\n"
}

test "the fewest cases are found even where the search for the most would give up" {
  line = `t in 1..200; t cases { x in 1..2e5, y in x..x+3 }; sum y/x <= 3`
  expect numbers(made(line, :max)) == [1, 1, 3]
}

test "a sum of wide ranges limits the counts around it" {
  ranges = `t in 1..1e4; t cases { l in 1..1e9, r in l..1e9 }; sum r-l+1 <= 1000`
  expect numbers(made(ranges, :many))[0] == 1000

  line = `t in 1..5; t cases { n in 1..100; n times { x in 1..2e5, y in x..x+1000 } }; `
    + `sum y-x+1 <= 2e5`
  expect made(line, each(Kind.all)) succeeds
}

test "a negative term earns the generator no credit" {
  expect numbers(made(`2 cases { x in -9..9 }; sum x <= 5`, :max)) == [5, 0]
}

test "closely tied values use up a sum" {
  line = `t in 1..50; t cases { l in 1..1e9, r in l..min(l+5, 1e9) }; sum r-l+1 <= 200`
  found = numbers(made(line, each(Kind.large, :many, :edge, :max)))
  expect found[1..].chunks(2).map(pair => pair[1] - pair[0] + 1).sum() == 200
}

test "values that are tied closely across wide ranges still get a test" {
  triangle = "a in 1..1e9, b in a+1..1e9, c in b+1..min(a+b-1, 1e9)"
  expect made(triangle, :min) == "2 3 4\n"

  window = "n in 1..1e5, l in 1..1e9, r in l..min(l+1000, 1e9); a[n] distinct in l..r"
  expect numbers(made(window, :max))[..3] == [1001, 999_999_000, 1_000_000_000]

  areas = `t in 1..1e4; t cases { x, y in 1..1e9, u in x..1e9, v in y..1e9 }; `
    + `sum (u-x+1)*(v-y+1) <= 100`
  expect numbers(made(areas, :many))[0] == 100
  expect made(each(triangle, window, areas), each(Kind.all)) succeeds
}

test "closely tied values reach a sum with as few cases as they can" {
  line = `t in 1..1e4; t cases { l in 1..1e9, r in l..min(l+5, 1e9) }; sum r-l+1 <= 200`
  expect numbers(made(line, each(Kind.large, :edge, :max)))[0] == 34
}

test "cases that share a sum differ from each other, and from another seed's" {
  line = `t in 1..10; t cases { l in 1..1e12, r in l..min(l+1e5,1e12) }; sum r-l+1 <= 5e5`
  var starts = Set<Int>()
  for seed in 1..=3 {
    found = numbers(made(line, :many, seed))
    expect found[0] == 10
    for pair in found[1..].chunks(2) {
      expect pair[1] - pair[0] + 1 == 50_000
      starts.add(pair[0])
    }
  }

  expect starts.size == 30
}

test "a value that bounds a rectangle's side, or distinct numbers, changes with the seed" {
  line = each(
    "u, v in 1..1e9, x in 1..u, y in 1..v; sum (u-x+1)*(v-y+1) <= 100",
    "x, y in 1..1e9, u in x..x+5, v in y..y+5; sum (u-x+1)*(v-y+1) <= 24",
    "m in 1..1e9, n in 1..9; a[n] distinct in 1..m; sum n <= 5",
  )
  firsts = List.filled_by(5, seed => numbers(made(line, :large, seed))[0])
  expect Set.of(firsts).size == 5
}

test "a free value leaves room for what's left when rounds share a sum unevenly" {
  line = `l in 1..1e9; 3 times { r in l..2*l; a[r-l+1] in 1..9 }; sum r-l+1 <= 10`
  expect numbers(made(line, :edge, each(0..12))).size == 1 + 3 + 10
}

test "a factor of a sum's term isn't free, and nor is the width of a query's range" {
  (kind, seed) = (each(Kind.large, :many, :edge), each(1..4))
  expect made("n, m in 1..10; sum n*m <= 25", kind, seed) == "10 2\n"

  line = `t in 1..3; t cases { n in 1..1e9; 2 times { l in 1..n, r in l..l+5 } }; sum r-l+1 <= 30`
  expect numbers(made(line, kind, seed))[1..].chunks(5).all(found => found[0] == 1_000_000_000)
}

test "a value is free if it only bounds a block's values, which set no length or sum" {
  line = `t in 1..50; t cases { n in 1..1e9, k in 1..min(n,1000); k times { x in 1..n } }; `
    + `sum k <= 1000`
  cases = numbers(made(line, :many))[1..].chunks(22).map(found => (found[0], found[1]))
  expect cases.all(((_, k)) => k == 20) and Set.of(cases).size == 50

  starts = List.filled_by(5, seed => numbers(made(line, :large, seed)))
  expect starts.all(start => start[0] == 1 and start[2] == 1000)
  expect Set.of(starts.map(start => start[1])).size == 5
}

test "max keeps every query at the end of its range" {
  line = `q in 1..3; q times { l in 1..1e9, r in l..min(l+5,1e9) }; sum r-l+1 <= 9`
  expect made(line, :max)
    == "3\n999999995 1000000000\n999999999 1000000000\n1000000000 1000000000\n"
}

test "an early case leaves enough for those after it" {
  expect numbers(made(`4 cases { n in 3..99 }; sum n <= 20`, :max)) == [11, 3, 3, 3]
  expect numbers(made(`2 cases { 2 times { n in 3..99 } }; sum n <= 20`, :max)) == [11, 3, 3, 3]
}

test "a large test has the largest sizes, but values that vary" {
  found = List.filled_by(
    20,
    seed => numbers(made("m in 1..50, n in 1..m, k in 1..n; a[n] in 1..1e9", :large, seed)),
  )
  expect found.all(file => file[0] == 50 and file[1] == 50)
  expect Set.of(found.map(file => file[2])).size > 10 and Set.of(found[0]).size > 50
}

test "no value keeps a length from its greatest in a large test" {
  kind = each(Kind.large, :many, :edge, :max)
  expect numbers(made("l in 1..500, r in l..500; a[r-l+1] in 1..9", kind)).size == 2 + 500
  expect numbers(made("l in 1..1e9, r in l..min(l+99, 1e9); a[r-l+1] in 1..9", kind)).size
    == 2 + 100
  expect numbers(made("n in 1..500, k in 0..n; a[n-k] in 1..9", kind))[..2] == [500, 0]
  expect numbers(made("k in 0..500, n in 0..500-k; a[n] in 1..9", kind))[..2] == [0, 500]
  expect numbers(made("k in 1..1e9, n in 1..50; a[n] in 1..9; sum n*k <= 1000", kind))[..2]
    == [20, 50]
}

test "a length that falls as a value rises reaches its limit under a sum, as does a signed value" {
  suffixes = `n in 1..5, q in 1..3; q times { l in 1..n; a[n-l+1] in 1..9 }; sum n-l+1 <= 9`
  expect made(suffixes, :max) == "5 3\n1\n9 9 9 9 9\n3\n9 9 9\n5\n9\n"

  kind = each(Kind.large, :edge, :max)
  expect numbers(made(suffixes, kind))[..3] == [5, 3, 1]
  expect numbers(made(suffixes.replace("sum", "sum l <= 15; sum"), kind))[..3] == [5, 3, 1]
  expect made(`3 times { x in -5..5 }; sum x*x <= 27`, kind) == "5\n1\n1\n"
}

test "no case is added to use up a sum, if that would keep a length from its limit" {
  line = `t in 1..9; t cases { n in 3..8; a[n] in 9..9 }; sum n <= `
  kind = each(Kind.large, :edge, :max)
  expect made(line + "9", kind) == "1\n8\n9 9 9 9 9 9 9 9\n"
  expect made(line + "17", kind) == "3\n8\n9 9 9 9 9 9 9 9\n6\n9 9 9 9 9 9\n3\n9 9 9\n"
  expect made(`t in 1..9; t cases { n in 1..5; a[2*n] in 9..9 }; sum 2*n <= 11`, kind)
    == "1\n5\n9 9 9 9 9 9 9 9 9 9\n"
}

test "a value before a block leaves room for its longest round, and not just for an even share" {
  line = `l in 1..99; 10 times { r in l..99; a[r-l+1] in 1..9 }; sum r-l+1 <= 200`
  expect numbers(made(line, each(Kind.large, :edge, :max)))[..2] == [1, 99]
}

test "summed blocks can be nested deeply" {
  opening = List.filled_by(60, level => "m{level} in 1..9; 1 times \{ ").join("")
  line = "{opening} k in 1..m0; a[k] in 1..1 {"}".repeat(60)}; sum k <= 3"
  expect made(line, :max) == "9\n".repeat(60) + "3\n1 1 1\n"
}

test "no value keeps a length from its least in the smallest test" {
  expect made("k in 1..500; a[501-k] in 1..9", :min) == "500\n1\n"
}

test "random varies a count that may be 0, and the lengths in its rounds" {
  line = `50 cases { q in 0..2e5; q times { s[1..1e5] of "a-z" } }; sum |s| <= 5000`
  rows = made(line, :random, 2).lines().map(row => (row.to_int(), row.size))
  expect Set.of(rows.filter_map(row => row.0)).size > 30
  expect Set.of(rows.filter(row => row.0 is none).map(row => row.1)).size > 10

  lists = made(`200 cases { n in 1..100, k in 0..2e5; a[k] distinct in 1..n }`, :random)
  sizes = lists.lines().chunks(2).map(pair => numbers(pair[0]))
  expect sizes.count(pair => pair[1] == pair[0]) < 20 and sizes.any(pair => pair[1] == 0)
}

test "random varies both coordinates of a point, under a limit on its distance" {
  distance = each("max(x,-x)+max(y,-y)", "x*x+y*y")
  line = "100 times \{ x, y in -1e9..1e9 }; sum {distance} <= 2e9"
  points = numbers(made(line, :random)).chunks(2).map(pair => (pair[0], pair[1]))
  expect Set.of(points.map(point => point.0)).size > 90
  expect Set.of(points.map(point => point.1)).size > 90
}

test "a small test is small enough for a brute force" {
  file = made(`t in 1..1e4; t cases { n in 1..2e5; a[n] in -1e9..1e9 }`, :small, each(0..10))
  expect numbers(file).all(number => -8 <= number <= 9)
}

test "a seed always gives the same test, and another seed another" {
  line = "n in 5..5; a[n] distinct in 1..99; tree on n"
  expect made(line, :random, 7) == "5\n96 98 81 87 27\n3 2\n5 1\n2 4\n2 1\n"
  expect made(line, :random, 8) != made(line, :random, 7)
}

// Setters keep a seed in place of the test, so a change to any of these breaks their scripts.
test "each kind's test for a seed stays the same, for every part of the notation" {
  line = `t in 1..3; t cases { n in 2..4, m in 1..6; a[n] in -99..99; `
    + `p[n] sorted distinct in 1..99; s[1..n] of "a-z"; `
    + `connected graph on n with m edges weights 1..9 }; sum n <= 5`
  expect Kind.all.map(kind => made(line, kind, 7).replace("\n", "/")) == [
    "1/2 1/-99 -99/1 2/a/1 2 1/",
    "2/2 1/8 8/1 9/b/2 1 9/3 2/1 -4 -1/2 3 11/g/2 3 2/1 3 8/",
    "2/2 1/96 98/7 86/d/2 1 8/2 1/-48 -7/14 16/rh/1 2 6/",
    "1/4 6/40 -44 68 96/6 11 85 96/tywl/2 3 7/4 2 9/4 1 9/4 3 8/1 2 2/1 3 6/",
    "2/2 1/40 -44/83 98/wb/1 2 5/3 3/46 87 76/26 44 55/deq/1 2 9/2 3 9/3 1 4/",
    "1/4 6/-98 98 98 -99/1 2 98 99/ybba/4 2 8/2 1 2/3 2 2/1 3 2/1 4 8/4 3 8/",
    "1/4 6/99 99 99 99/96 97 98 99/zzzz/3 2 9/1 2 9/3 4 9/1 3 9/2 4 9/1 4 9/",
  ]

  // Here the sum has room for a second case beside the longest.
  expect [Kind.large, :edge, :max].map(
    kind => made(line.replace("<= 5", "<= 6"), kind, 7).replace("\n", "/")
  )
    == [
      "2/4 6/40 -44 68 96/6 11 85 96/tywl/2 3 7/4 2 9/4 1 9/4 3 8/1 2 2/1 3 6/2 1/-64 33/5 74/ur/1 2 9/",
      "2/4 6/-98 98 98 -99/1 2 98 99/ybba/4 2 8/2 1 2/3 2 2/1 3 2/1 4 8/4 3 8/2 1/98 99/1 99/by/1 2 8/",
      "2/4 6/99 99 99 99/96 97 98 99/zzzz/3 2 9/1 2 9/3 4 9/1 3 9/2 4 9/1 4 9/2 1/99 99/98 99/zz/2 1 9/",
    ]
}

test "a seed's test stays the same on a line with no sum, and where a sum leaves nothing free" {
  windows = `2 cases { l in 1..99, r in l..min(l+2, 99); a[r-l+1] in 1..9 }`
  expect made(windows, :large, 7) == "97 99\n7 3 8\n97 99\n9 9 8\n"

  forced = `2 cases { m in 1..9, n in 1..m; a[n] in 1..99 }; sum n <= 18`
  expect made(forced, :large, 7)
    == "9 9\n70 28 84 98 99 87 7 11 40\n9 9\n16 54 73 93 88 45 56 26 47\n"
}

test "a line that nothing fits is reported" {
  line =
    each("a[5] distinct in 1..4", "graph on 3 with 4 edges", `3 cases { n in 2..9 }; sum n <= 5`)
  expect made(line, each(Kind.all)) fails NoTestFits {}
}

test "a test that's too large is refused before it's made" {
  line = each("a[1e18] in 1..9", `s[1e18] of "a"`, "tree on 1e18", `1e18 times { x in 1..9 }`)
  expect made(line, :max) fails TooLarge {}
  expect made(`1e18 times { tree on 1 }`, :max) == ""
}
