#!/bin/sh
# Builds displays that get a number from outside, and hand it to a sifted query in different ways.
# A budget below 0 must never be taken for no budget.
set -e
mkdir -p tmp/outside
cd tmp/outside

# Builds a display that ends its call of `sift` with these arguments, and counts the results.
build() {
  cat > display.stet <<END
import seachart { Builder, Chart, Kind, Point, Rect }

fn main() {
  [argument] = Env.args() else panic("it takes a number")
  n = argument.to_int() else panic("it takes a number")
  var builder = Builder.new()
  for _ in 0..5 { builder.add(:buoy, Rect.at(Point { x: 0, y: 0 }), "") }
  file = builder.pack()
  results = Chart.open(file).sift(Rect.everywhere(), $1)
  Console.print("{n} gives {results.count()}")
}
END
  stet build display.stet --dev -o display > build.out 2>&1
}

fail() { echo "$1"; exit 1; }

# Checks how many results the display gets when n is 3, and when it's below 0.
gives() {
  build "$1" || fail "$(cat build.out)"
  test "$(./display 3)" = "3 gives $2" || fail "with $1, 3 doesn't give $2"
  for n in -1 -1000 -9223372036854775808; do
    if ./display $n > run.out 2> run.err; then
      test "$(cat run.out)" = "$n gives $3" || fail "with $1, $(cat run.out)"
    else
      test "$3" = "a panic" && grep -q 'not a valid Budget' run.err || fail "with $1, $(cat run.err)"
    fi
  done
}

is_refused() {
  if build "$1"; then fail "it builds with $1, and $(./display -1)"; fi
  grep -q 'type-mismatch.*may be none' build.out || fail "$(cat build.out)"
}

gives '0, Kind.all' 5 5
gives '0, Kind.all, n' 3 'a panic'
gives '0, Kind.all, budget: seachart.Budget.of(n) else 0' 3 0

# Any test of a number gives none if it fails, so `sift` mustn't take a number that may be absent.
is_refused 'seachart.Zoom.of(n), Kind.all'
is_refused '0, Kind.all, budget: seachart.Budget.of(n)'
is_refused '0, Kind.all, Size.of(n)'
is_refused '0, Kind.all, u32.of(n)'
