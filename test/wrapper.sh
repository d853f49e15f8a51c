#!/bin/sh
# A wrapper for another language can pass on each of the package's refusals, and all of its data.
set -eu
. test/users/projects.sh

new_wrapper <<'END'
import story/transitions { Extent, Mask, Picture, Problem }

export fn area(width: Int, height: Int) -> Int fails Problem { Extent(width, height).area() }

export fn picture_size(rgba: [u8]) -> Int fails Problem {
  Picture.of_rgba(Extent(4, 1), rgba).rgba().size
}

export fn mixed_size(width: Int, height: Int) -> Int fails Problem {
  Mask.sweep(Extent(4, 1)).mixed(Mask.sweep(Extent(width, height))).levels().size
}
END

# Every public type can be passed too, but for those with private fields, which Stet has a wrapper
# keep in a type of its own.
echo 'import story/transitions' > types.stet
for type in $(sed -n 's/^pub type \([A-Za-z]*\) .*/\1/p' "$package/transitions.stet"); do
  case $type in Picture | Mask | Transition | Player) continue ;; esac
  name=$(echo "$type" | tr A-Z a-z)
  echo "export fn same_$name(value: transitions.$type) -> transitions.$type { value }" >> types.stet
done

stet build types.stet --lib python -o types

stet build wrapper.stet --lib js -o js
stet build wrapper.stet --lib python -o python
python3 -m zipfile -e python/*.whl site-packages
PYTHONPATH=site-packages python3 - <<'END'
from stet_wrapper import Extent, Problem, area, mixed_size, picture_size

def refusal(call, *arguments):
    try:
        call(*arguments)
    except Problem as problem:
        return problem

assert area(4, 1) == 4
problem = refusal(area, 0, 1)
assert isinstance(problem, Problem.impossible_extent)
assert (problem.width, problem.height, str(problem)) == (0, 1, "no picture can be 0x1")

problem = refusal(picture_size, bytes(3))
assert isinstance(problem, Problem.wrong_length)
assert (problem.expected, problem.found) == (16, 3)
assert str(problem) == "expected 16 values for the pixels, but got 3"

problem = refusal(mixed_size, 2, 3)
assert isinstance(problem, Problem.different_extents)
assert (problem.expected, problem.found) == (Extent(4, 1), Extent(2, 3))
assert str(problem) == "expected a size of 4x1, but got 2x3"
END
