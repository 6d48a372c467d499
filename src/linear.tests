import ./parse

fn floor_of(values: Str, term: Str) -> i128? {
  found = parse.parse("{values}; sum {term} <= 9")
  floor(found.totals[0].terms[0].amount, found.variables)
}

test floor_of {
  "l in 1..1e9, r in l..1e9", "r-l+1"                        => 1
  "r in 1..1e9, l in 1..r-2", "3*(r-l)"                      => 6
  "a in 1..9, b in a..9, c in b+1..20", "c-a"                => 1
  "l in 2..9, r in l..9", "r-l*l"                            => -79
  "l in 1..9, r in l+1..9", "(r-l+1)*(r-l+2)"                => 6
  "x in -9..9", "x*x"                                        => 0
  "x, y in -9..9", "max(x-y, y-x)"                           => 0
  "x in -9..9", "max(x+4, 2-x)"                              => 3
  "a in 0..1, b in a*1e30..1e30, c in 0..0", "c*1e30*1e30+b" => none
}
