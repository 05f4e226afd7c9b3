#!/bin/sh
# Starts the built server, opens its first screen in Chromium, and saves a picture in tmp/frames.png.
# It fails on a 500, or if the page is blank, or logs or throws an error.
# It's skipped if Chromium doesn't start. To have it fail instead, as in CI, remove --skip-without-chromium.
cd "$(dirname "$0")/.." || exit

# screenshots.mjs kills Chromium, and then deletes its profile. A network service in a process of its
# own outlives the kill and saves a file there, which can fail the delete with ENOTEMPTY. So put a
# wrapper on the PATH that keeps that service in the browser's process.
if chromium=$(command -v chromium); then
  mkdir -p tmp/play
  printf '#!/bin/sh\nexec "%s" --enable-features=NetworkServiceInProcess2 "$@"\n' "$chromium" >tmp/play/chromium
  chmod +x tmp/play/chromium
  PATH=$PWD/tmp/play:$PATH
fi

exec node "$STET_ROOT/web/browser/screenshots.mjs" --skip-without-chromium "$PROGRAM" tmp/frames.png
