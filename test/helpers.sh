# What the scripts here share. It has no #! line, so it isn't run as a test.

expect_equal() {
  [ "$1" = "$2" ] || { echo "$3: expected $2, but got $1"; exit 1; }
}

# Runs an awk program on the test that the other arguments generate.
measured() {
  program=$1
  shift
  "$PROGRAM" gen "$@" > generated
  awk "$program" generated
}
