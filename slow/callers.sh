#!/bin/sh
# Proves and releases separate programs that add the package as README.md says. Stet proves a
# package's claims again inside each caller, where they can fail though they pass here.
# Run it from the package's folder. It takes a few minutes.
set -eu

package=$PWD
work=$(mktemp -d)
trap 'rm -rf "$work"' EXIT

stet new "$work/caller" tool empty > /dev/null
cd "$work/caller"
stet add "$package" local/scoring > /dev/null

failures=0

# Proves and releases the program on standard input, whose output has to start with the lines $2.
check() {
  cat > src/main.stet
  if ! { stet prove && stet release; } > "$work/log" 2>&1; then
    echo "FAILED: $1"
    cat "$work/log"
    failures=$((failures + 1))
  elif [ "$(out/main | head -n "$(echo "$2" | wc -l)")" != "$2" ]; then
    echo "FAILED: $1 doesn't print $2"
    failures=$((failures + 1))
  else
    echo "released: $1"
  fi
}

unrelated_claim='
fn capped(n: Int) -> Int {
  claim result <= 100

  min(n, 100)
}'

for unit in words characters; do
  for ignoring in '' ', scoring.Ignoring { case: true, punctuation: true }'; do
    check "an unrelated claim, by $unit$ignoring" 1 << END
import local/scoring { Reference }
$unrelated_claim

fn main() {
  reference = Reference.$unit("a (b)"$ignoring)
  output = scoring.$unit("a c"$ignoring)
  Console.print("{capped(reference.align(output).counts().errors())}")
}
END
  done
done

check "a claim about exact references" 0 << 'END'
import local/scoring { Reference }

fn errors_against_itself(tokens: [Text]) -> Int {
  claim result == 0

  Reference.exact(tokens).align(tokens).counts().errors()
}

fn main() { Console.print("{errors_against_itself(["a", "(b)"])}") }
END

check "a claim on each promise" "[0, 0, 1, 0, 6, 6, 0, 6]" << END
$(sed 's#^import scoring#import local/scoring#' "$package/slow/promises.stet")
END

# Prints the $2th block of README.md that's in the language $1.
readme_block() {
  awk -v fence='```'"$1" -v wanted="$2" '
    /^```/ { inside = ($0 == fence && ++seen == wanted); next }
    inside' "$package/README.md"
}

# An example has to print what README.md shows below it, with the claim and without.
for number in $(seq "$(grep -c '^```stet$' "$package/README.md")"); do
  example=$(readme_block stet "$number")
  shown=$(readme_block text "$number")
  printf '%s\n' "$example" > src/main.stet
  if [ "$(stet run 2> /dev/null)" != "$shown" ]; then
    echo "FAILED: README.md's example $number doesn't print what's shown"
    failures=$((failures + 1))
  fi

  check "README.md's example $number" "$shown" << END
$example
$unrelated_claim
END
done

[ "$failures" = 0 ]
