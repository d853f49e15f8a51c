#!/bin/sh
# A wrapper for another language can pass on the package's refusals.
set -eu
. test/users/projects.sh

new_wrapper <<'END'
import story/transitions { Extent, Problem }

export fn area(width: Int, height: Int) -> Int fails Problem { Extent(width, height).area() }
END

stet build wrapper.stet --lib js -o js
stet build wrapper.stet --lib python -o python
python3 -m zipfile -e python/*.whl site-packages
PYTHONPATH=site-packages python3 - <<'END'
from stet_wrapper import Problem, area

def refusal(call, *arguments):
    try:
        call(*arguments)
    except Problem as problem:
        return problem

assert area(4, 1) == 4
problem = refusal(area, 0, 1)
assert isinstance(problem, Problem.impossible_extent)
assert (problem.width, problem.height, str(problem)) == (0, 1, "no picture can be 0x1")
END
