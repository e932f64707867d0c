#!/bin/sh
# A program that plans has to prove the package's claims again before it's released. In the
# package's own folder, a lemma that fails is tried once more for just the values that code can
# hold. An importer gets no such second try, so no lemma may need it. If one does, have it `require`
# the limit that it relies on, such as `steps.size <= Size.max_items()`.
set -eu

verdicts=$(stet prove --thorough -v changeover.stet 2>&1)
if echo "$verdicts" | grep "for values that code can hold"; then exit 1; fi
