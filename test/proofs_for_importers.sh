#!/bin/sh
# Fails if a lemma is only proved for the values that code can hold, since a program that adds the
# package then couldn't be released. Have that lemma `require` the limit that it relies on, such as
# `steps.size <= max_size`. src/sizes.stet says why.
set -eu

verdicts=$(stet prove --thorough -v changeover.stet 2>&1)
if echo "$verdicts" | grep "for values that code can hold"; then exit 1; fi
