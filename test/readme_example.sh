#!/bin/sh
# Runs the example in README.md as it's written, and then as on a live disk. There, once the view is
# open, each line is followed by enough writes to thin away every moment that nothing holds.
set -e
mkdir -p tmp
for writes in 0 50000; do
  awk -v writes=$writes '
    /^```stet/ { is_inside = 1; next }
    is_inside && /^```/ { exit }
    is_inside { sub("ops/rewind", "rewind"); print }
    is_inside && /open_view/ { is_live = 1 }
    is_live && /^  [a-zA-Z]/ { print "  for _ in 0.." writes " { disk.write(0, \"busy\") }" }
  ' README.md > tmp/readme_example.stet
  printed=$(stet run tmp/readme_example.stet)
  echo "$printed"
  [ "$printed" = "good
good" ]
done
