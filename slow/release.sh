#!/bin/sh
# A program that adds the store as README.md says can be released. Its release proves each `proved
# require` that it reaches again, and can fail where the package's own proofs pass. That takes over
# a minute the first time, so this is run by hand, from the project's top.
set -eu

store=$PWD
work=$(mktemp -d)
trap 'rm -rf "$work"' EXIT

# Releases the program on standard input from a new project, and goes to that project's folder. The
# argument is a line for its limits.
release() {
  cd "$(mktemp -d "$work/caller.XXXXXX")"
  stet new app tool empty > log 2>&1
  cat > app/src/main.stet
  cd app
  if [ $# -gt 0 ]; then echo "  $1" >> package.stet; fi
  { stet add "$store" local/factstore && stet release; } > ../log 2>&1 || { cat ../log; exit 1; }
}

# Runs the released program, which has to print the arguments, a line each.
prints() {
  out/main > ../printed
  printf '%s\n' "$@" | diff - ../printed
}

# Prints one of README.md's blocks, given its language and its number among those.
block() {
  awk -v fence='```'"$1" -v wanted="$2" \
    '/^```/ { inside = $0 == fence && ++seen == wanted; next } inside' "$store/README.md"
}

# Releases one of README.md's examples, which has to print just what's shown after it. A second
# argument is a line for its limits.
example() {
  block stet "$1" > "$work/example"
  block text "$1" > "$work/shown"
  test -s "$work/shown"
  shift
  release "$@" < "$work/example"
  out/main > ../printed
  diff "$work/shown" ../printed
}

release "may read args" <<'END'
import local/factstore { Builder }

fn main() {
  var builder = Builder.new()
  builder.add("a", "b", "c")
  image = builder.finish()
  cut = Env.args().size
  Console.print("{factstore.open(image[..image.size - cut]).fact_count()}")
}
END
prints 1
if out/main cut 2> ../refusal; then echo "an image that's cut short was opened"; exit 1; fi
grep -q "changed or cut short" ../refusal

example 1 "may edit places.facts"
example 2

# Releases a program that uses the given calls and no others. Each call gives a line to print.
calls() {
  release <<END
import local/factstore

fn main() {
  var builder = factstore.Builder.new()
  builder.add("a", "b", "c")
  image = builder.finish()
$(printf '%s\n' "$@" | sed 's/.*/  Console.print("{&}")/')
}
END
  prints $(printf '1 %.0s' "$@")
}

# What a release has to prove depends on the calls that it reaches, so each is tried alone too.
any='factstore.Pattern {}'
question='[(:unknown("x"), :blank, :blank)]'
set --
for open in open open_trusted; do
  for call in \
    'fact_count()' \
    "count($any)" \
    "find($any).list().size" \
    'count_about("a")' \
    'count_about("a", "b")' \
    'about("a").list().size' \
    'about("a", "b").count()' \
    "join($any, $any, on: [(:object, :object)]).list().size" \
    "join($any, $any, on: []).count()" \
    "ask($question).list().size" \
    "ask($question).count()" \
    "choose($question, [\"x\"]).list().size" \
    "choose($question, []).count()"
  do
    calls "factstore.$open(image).$call"
    set -- "$@" "factstore.$open(image).$call"
  done
done

calls "$@"
calls 'Int(image.size > 0)'
echo "all released"
