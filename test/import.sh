#!/bin/sh
# Adds the package to a new program, as a user would, and runs README.md's examples there. The
# package's own tests can't show that this works: an import that starts at the project's root
# passes them all, and then names the wrong root in another program.
set -eu

package=$PWD
program=$(mktemp -d)
trap 'rm -rf "$program"' EXIT
cd "$program"

# Prints the code block that comes at this place in README.md, counting from 1.
readme_block() {
  awk -v wanted="$1" '/^```/ { fences++; next } fences == 2 * wanted - 1' "$package/README.md"
}

stet new . tool empty
stet add "$package" facts/triples > added.txt 2>&1 || { cat added.txt; exit 1; }

# Whoever adds it is told of each panic, unproved guard and loop that may not end.
if grep -E 'panic|guard|terminate' added.txt; then exit 1; fi

# Each example is followed by what it prints.
for example in 1 3 5 7 9; do
  readme_block "$example" > src/main.stet
  readme_block "$((example + 1))" > expected.txt
  test -s expected.txt
  stet run > actual.txt
  diff expected.txt actual.txt
done

# Such a program prints each blank alone as its name, with a stem or without.
cat > src/main.stet <<'END'
import facts/triples

const document = "_:shop_1 <p> _:lib_2, _:_shop_1, _:shop_0, _:shop_01, _:a_b_1, _:ann, [] ."

fn main() {
  for stem in [some("lib"), none] {
    facts = triples.parse(document, stem: stem)
    terms = [facts[0].subject] + facts.map(fact => fact.value)
    Console.print(terms.map(term => if term is :blank(blank) { "{blank}" } else { "?" }).join(" "))
  }
}
END
stet run > actual.txt
diff - actual.txt <<'END'
_:_shop_1 _:_lib_2 _:__shop_1 _:shop_0 _:shop_01 _:a_b_1 _:ann _:lib_1
_:shop_1 _:lib_2 _:__shop_1 _:shop_0 _:shop_01 _:a_b_1 _:ann _:_1
END
