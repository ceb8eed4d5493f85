#!/bin/sh
# Starts the built server, opens its first screen in Chromium, and saves a picture in tmp/frames.png.
# It fails on a 500, or if the page is blank, or logs or throws an error.
# It's skipped if Chromium doesn't start. To have it fail instead, as in CI, remove --skip-without-chromium.
cd "$(dirname "$0")/.." || exit

# The last line's script deletes Chromium's profile as soon as Chromium ends, and fails with ENOTEMPTY
# if Chromium's network process, which ends a moment later, is still saving there. So Chromium gets
# another profile, in the temporary folder that `stet test` deletes.
if REAL_CHROME=$(command -v "${CHROME:-${CHROME_PATH:-chromium}}"); then
    folder=$(mktemp -d) || exit
    cat > "$folder/chromium" <<'END' || exit
#!/bin/sh
for flag do
    shift
    case $flag in --user-data-dir=*) flag=--user-data-dir=$(dirname "$0")/profile ;; esac
    set -- "$@" "$flag"
done
exec "$REAL_CHROME" "$@"
END
    chmod +x "$folder/chromium" || exit
    export REAL_CHROME CHROME="$folder/chromium" CHROME_PATH="$folder/chromium"
fi

exec node "$STET_ROOT/web/browser/screenshots.mjs" --skip-without-chromium "$PROGRAM" tmp/frames.png
