#!/bin/sh
# Builds displays that get a budget of -1 from outside, and checks that none takes it for no budget.
set -e
mkdir -p tmp/outside
cd tmp/outside

# Builds a display that ends its call of `sift` with these arguments, and counts the results.
build() {
  cat > display.stet <<END
import seachart { Builder, Chart, Kind, Point, Rect }

fn main() {
  [argument] = Env.args() else panic("it takes a number")
  n = argument.to_int() else panic("it takes a number")
  var builder = Builder.new()
  for _ in 0..5 { builder.add(:buoy, Rect.at(Point { x: 0, y: 0 }), "") }
  file = builder.pack()
  results = Chart.open(file).sift(Rect.everywhere(), $1)
  Console.print("{n} gives {results.count()}")
}
END
  stet build display.stet --dev -o display > build.out 2>&1
}

if build '0, Kind.all, budget: seachart.Budget.of(n)'; then
  echo "an untested Budget.of(n) builds, and $(./display -1)"
  exit 1
fi
