#!/bin/sh
# Runs the built program, $PROGRAM, on the real clock. The margins are wide, for a busy machine.
set -eu

cat > layout.json <<'END'
{"deadline_ms": 3000, "slots": [
  {"name": "top", "cards": [{"name": "hello", "required": {"title": "Hello"}}]},
  {"name": "next", "cards": [
    {"name": "stuck", "lookups": [{"name": "shop", "service": "shops", "key": "stuck"}],
     "required": {"title": "{shop.name}"}},
    {"name": "spare", "lookups": [{"name": "shop", "service": "shops", "key": "deli"}],
     "required": {"title": "{shop.name}"}}]}]}
END
cat > services.json <<'END'
{"shops": {"latency_ms": 10, "slow_keys": {"stuck": 600000}, "records": {"deli": {"name": "Deli"}}}}
END

expect_text() {
  grep -qF -- "$2" "$1" || { echo "expected '$2' in $1, but got: $(cat "$1")"; exit 1; }
}

# The stuck call would take ten minutes. Each line is stamped with the second that it arrived in.
{ timeout 30 "$PROGRAM" layout.json services.json; echo "exit $?"; } |
  while read -r line; do echo "$(date +%s) $line"; done > out
expect_text out 'exit 0'
expect_text out '"card":"spare","fields":{"title":"Deli"}'
expect_text out '"card":"stuck","verdict":"out_of_time"'

first=$(sed -n '1s/ .*//p' out)
second=$(sed -n '2s/ .*//p' out)
[ "$second" -gt "$first" ] || { echo "the top slot waited for the next one"; exit 1; }

code=0
"$PROGRAM" missing.json services.json 2> err || code=$?
[ "$code" = 2 ] || { echo "expected exit code 2, but got $code"; exit 1; }
expect_text err 'no such file or folder'
