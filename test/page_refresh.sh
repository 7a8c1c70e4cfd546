#!/bin/sh
# Runs the plan page's script against the built server. It needs the system's Node.js, 18 or later.
if ! command -v nodejs >/dev/null; then
  echo "nodejs isn't installed" >"$SKIP_FILE"
  exit 0
fi

exec nodejs "$(dirname "$0")/support/page_refresh.js"
