#!/bin/sh
# The README's example can be released from a project of its own, with a press back at its end.
set -eu
. test/users/projects.sh

release_example 'player.back()'
