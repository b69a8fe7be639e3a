#!/bin/sh
# Runs whatif on a toy service of three processes. Its arguments go to whatif.
#
# A job takes 4 ms in api, 10 ms in render and 7 ms in store, and they work side by side. So only
# render is worth speeding up, and only until store becomes the limit, at 43% more jobs.
set -e
here=$(cd "$(dirname "$0")" && pwd)
export STAGE="$here/stage.py"
WORK=$(mktemp -d)
export WORK
trap 'rm -r "$WORK"' EXIT

"${PROGRAM:-$here/../out/whatif}" --job-log "$WORK/jobs" \
  --run api='python3 "$STAGE" 4 "$WORK/api" "$WORK/render" --in-flight 12' \
  --run render='python3 "$STAGE" 10 "$WORK/render" "$WORK/store"' \
  --run store='python3 "$STAGE" 7 "$WORK/store" "$WORK/api" --log "$WORK/jobs"' \
  "$@"
