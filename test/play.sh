#!/bin/sh
# Starts the built server, opens its first screen in Chromium, and saves a picture in tmp/frames.png.
# It fails on a 500, or if the page is blank, or logs or throws an error.
# It's skipped if Chromium doesn't start. To have it fail instead, as in CI, remove --skip-without-chromium.
cd "$(dirname "$0")/.." || exit

# Chromium's helpers go on writing to its profile for a moment after it's killed, so removing the
# profile just then can fail with ENOTEMPTY. Give it one in tmp/play, which the next run removes.
REAL_CHROME=${CHROME:-$(command -v chromium)}
if [ -n "$REAL_CHROME" ]; then
    rm -rf tmp/play && mkdir -p tmp/play || exit
    export REAL_CHROME CHROME="$PWD/tmp/play/chromium"
    cat > "$CHROME" <<'END'
#!/bin/sh
for arg do
    shift
    case $arg in --user-data-dir=*) arg="--user-data-dir=$(dirname "$0")/profile" ;; esac
    set -- "$@" "$arg"
done
exec "$REAL_CHROME" "$@"
END
    chmod +x "$CHROME" || exit
fi

exec node "$STET_ROOT/web/browser/screenshots.mjs" --skip-without-chromium "$PROGRAM" tmp/frames.png
