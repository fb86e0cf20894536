#!/bin/sh
# A program that adds the package has to be able to prove a claim of its own from the package's.
# The prover asks more of a package's specs there than it does here.
set -e
package=$PWD
scratch=$(mktemp -d)
trap 'rm -rf "$scratch"' EXIT
cd "$scratch"
stet new compiler tool empty
cd compiler
stet add "$package" local/ownership
cat > src/main.stet <<'END'
import local/ownership

fn annotated(function: ownership.Function) -> ownership.Function {
  claim if succeeds { ownership.without_annotations(result) == function }

  ownership.place(function)
}

fn main() { Console.print(ownership.format(annotated(ownership.parse(`fn(x) { f(x, x) }`)))) }
END
stet prove --thorough
