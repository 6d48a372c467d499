// Tries the generator on random blocks of queries under sums. They're so simple that the right
// count and lengths can be worked out as the line is made up.
import random
import /src/kind { Kind }
import ../helpers/generating { made }

test "max has as many queries as several sums can pay for, where each type adds to one" {
  var rng = random.new(each(0..4))
  for seed in 0..25 {
    var forms = List<Text>(), cheapest = Map<Str, Int>()
    for tag in 0..rng.between(2, 5) {
      (name, cost) = (["x", "y", "z"][rng.below(3)], rng.between(1, 9))
      forms.push("\{ \"{tag}\", {name} in {cost}..n }")
      cheapest[name] = min(cheapest.get(name) else cost, cost)
    }

    var line = "n in 9..99, q in 0..1e9; q times \{ either {forms.join(" or ")} }", most = 0
    for name, cost in cheapest {
      limit = rng.below(99)
      line += "; sum {name} <= {limit}"
      most += limit / cost
    }

    file = made(line, :max, seed)
    expect (line, file.lines().first()) == (line, "99 {most}")
  }
}

test "each type's length reaches its limit if the sum has room, whatever comes before it" {
  var rng = random.new(each(0..4))
  for seed in 0..40 {
    var forms = List<Text>(), longest = Map<Text, Int>(), dearest = 0
    for tag in 0..rng.between(2, 4) {
      (low, high) = (rng.between(0, 3), rng.between(4, 30))
      has_length = rng.below(3) > 0
      forms.push(
        "\{ \"t{tag}\", k in {low}..{high}{if has_length { ", a[k] in 1..9" } else { "" }} }"
      )
      if has_length { longest["t{tag}"] = high }
      dearest = max(dearest, low)
    }

    rounds = rng.between(forms.size, 12)
    limit = longest.values().sum() + (rounds - longest.size) * dearest + rng.below(20)
    opening = ["", "x in 1..9; "][rng.below(2)]
    line = "{rounds} times \{ {opening}either {forms.join(" or ")} }; sum k <= {limit}"
    for kind in [Kind.large, :edge, :max] {
      file = made(line, kind, seed)
      short = longest.keys().filter(tag => not file.contains("{tag} {longest[tag]} "))
      expect (line, kind, seed, short) == (line, kind, seed, [])
    }
  }
}
