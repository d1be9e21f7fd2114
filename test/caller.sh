#!/bin/sh
# Adds the package to a new program, and proves and releases the demo there. A caller's `job_time`
# makes new instances of a Run's code, whose guards have to be proved without this package's claims.
# If one isn't, the `must` lines here fail the caller's release, though our own proofs pass.
set -eu

package=$PWD
scratch=$(mktemp -d)
trap 'rm -rf "$scratch"' EXIT

stet new "$scratch/caller" tool empty
cd "$scratch/caller"
stet add "$package" gates/slackgate
sed 's|^import slackgate|import gates/slackgate|' "$package/demo/main.stet" > src/main.stet
cat >> src/main.stet <<'END'

// Nothing in the package uses these two names, but a caller's claims may.
pub proof fn older_names_work(comparison: Comparison, taps: [Tap]) {
  require comparison.background.answers(taps), comparison.background.admissions.is_empty()
  claim comparison.background.serves(taps)
}
END
stet prove
stet release
