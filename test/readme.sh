#!/usr/bin/env bash
# Runs README.md's own commands against the built server, with other requests in place of its
# sleeve. The program's path is in PROGRAM, and a free port is in PORT.
set -euo pipefail
project=$(dirname "$0")/..

coproc server {
  exec "$PROGRAM" --listen "127.0.0.1:$PORT" --catalog "$project/catalog.example.json"
}
trap 'kill "$server_PID"' EXIT
read -r -t 20 <&"${server[0]}"

fail() {
  echo "$1" >&2
  exit 1
}

# The block that opens the socket, sends the sleeve and prints the reply.
sed -n '/^    exec 3<>/,/^$/p' "$project/README.md" |
  sed -e "s|/7400|/$PORT|" -e "s|'SHAPE sleeve .*'|\"\$(<request)\"|" >ask.sh

# Takes a request and what its reply starts with. The whole reply is left in the file `reply`.
check() {
  printf %s "$1" >request
  timeout 20 bash ask.sh >reply || fail "the commands didn't finish, for ${#1} bytes"
  [[ $(<reply) == "$2"* ]] || fail "expected $2 for ${#1} bytes, but got $(head -c 200 reply)"
  [[ $(wc -l <reply) -eq 1 && $(<reply) == *} ]] || fail "the reply to ${#1} bytes was cut short"
}

# Takes a batch, a machine, and then points as in "400,187".
request() {
  local outline='' point
  for point in "${@:3}"; do outline+="{\"height_mm\":${point%,*},\"width_mm\":${point#*,}},"; done
  printf 'SHAPE 1 {"batch":"%s","machine":"%s","outline":[%s]}' "$1" "$2" "${outline%,}"
}

check_long_request() {
  local points=() i
  for i in {0..160}; do
    points+=("$((25 * i / 10)).$((25 * i % 10)),$((120 + 4 * i / 10)).$((4 * i % 10))")
  done

  check "$(request merino-2417 flat-7 "${points[@]}")" \
    'OK 1 {"rows":160,"height_mm":400.00,"cast_on":36,"final_stitches":55,"departure":{"mm":2.00,'
}

check_padded_request() {
  local short bytes
  short=$(request cotton-0932 flat-12 0,30 9000,1100 10000,37)
  check "$short" 'ERR 1 {"error":"needs_padding",'
  bytes=$(sed 's/.*"bytes":\([0-9]*\).*/\1/' reply)
  check "$(printf '%-*s' "$bytes" "$short")" \
    'OK 1 {"rows":4278,"height_mm":9999.83,"cast_on":8,"final_stitches":10,'
}

check_long_reply() {
  local points=() i
  for i in {0..999}; do points+=("$((10 * i)),$((150 + i * i % 101 % 7))"); done
  check "$(request cotton-0932 flat-12 "${points[@]}")" 'OK 1 {"rows":4274,'
  [[ $(wc -c <reply) -gt 8192 ]] || fail "the long reply isn't long"
}

check_long_request
check_padded_request
check_long_reply
