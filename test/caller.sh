#!/bin/sh
# Adds the package to a new program, and proves the demo there. A caller's `job_time` makes new
# instances of a Run's code, whose guards have to be proved without this package's claims. If one
# isn't, the `must` lines here fail the caller's build, though our own proofs pass.
set -eu

package=$PWD
scratch=$(mktemp -d)
trap 'rm -rf "$scratch"' EXIT

stet new "$scratch/caller" tool empty
cd "$scratch/caller"
stet add "$package" gates/slackgate
sed 's|^import slackgate|import gates/slackgate|' "$package/demo/main.stet" > src/main.stet
stet prove
