// Tries `random` on lines whose first value, k, has a far wider range than what follows it allows.
import random
import /src/parse
import ../helpers/generating { generated }

fn from_to(low: Int, high: Int) -> List<Int> { List.filled_by(high - low + 1, step => low + step) }

// Each is what may follow k, with the values of k that leave a valid file.
fn limits(top: Int) -> List<(Text, List<Int>)> {
  [
    ("a[k] distinct in 1..{top}", from_to(0, top)),
    ("a[k] in k..{top}", from_to(0, top)),
    ("k times \{ x in k..{top} }", from_to(0, top)),
    ("k times \{ x in 3..9 }; sum x <= {3 * top}", from_to(0, top)),
    ("m in 0..9; k times \{ s[m+1] of \"a\" }; sum |s| <= {top}", from_to(0, top)),
    ("graph on 12 with k edges weights k..{top}", from_to(0, top)),
    ("tree on k weights k..{top}", from_to(1, top)),
    ("y in -1e9..1e9; sum max(k,-k)+max(y,-y) <= {top}", from_to(-top, top)),
    ("y in -1e9..1e9; sum k*k+y*y <= {top * top}", from_to(-top, top)),
    ("k times \{ x in 300..k, y in k..{300 + top} }", from_to(0, 0) + from_to(300, 300 + top)),
    (
      "either \{ \"a\", x in 1..k, y in k..{top} } or \{ \"b\", x in 900..k, y in k..{900 + top} }",
      from_to(1, top) + from_to(900, 900 + top),
    ),
  ]
}

test "random spreads a value evenly over all that fits, whether or not its range has 0" {
  which = each(0..11)
  var rng = random.new(which)
  for low in [-1_000_000, 0, 1] {
    (rest, allowed) = copy limits(rng.between(20, 40))[which]
    line = "k in {low}..{rng.between(1000, 1_000_000)}; {rest}"
    fitting = allowed.filter(value => value >= low)
    layout = parse.parse(line)
    var quarters = [0; 4]
    for seed in 0..120 {
      file = generated(layout, :random, seed, max_bytes: 100_000)
      k = file.words().first()?.to_int() else panic("k comes first")
      quarters[(fitting.find(k) else panic("{k} doesn't fit")) * 4 / fitting.size] += 1
    }

    expect (line, quarters.filter(count => not (12 <= count <= 50))) == (line, [])
  }
}
