#!/usr/bin/env bash
# Runs README.md's own commands against the built server, with its sleeve and then with other
# requests. The program's path is in PROGRAM, and a free port is in PORT.
set -euo pipefail
project=$(dirname "$0")/..

coproc server {
  exec "$PROGRAM" --listen "127.0.0.1:$PORT" --catalog "$project/catalog.example.json"
}
trap 'kill "$server_PID"' EXIT
read -r -t 20 <&"${server[0]}"

fail() {
  echo "$1" >&2
  exit 1
}

# The block that opens the socket, sends the sleeve and prints the reply.
sed -n '/^    exec 3<>/,/^$/p' "$project/README.md" | sed "s|/7400|/$PORT|" >sleeve.sh
sed "s|'SHAPE sleeve .*'|\"\$(<request)\"|" sleeve.sh >ask.sh

check_first_sleeve() {
  local shown
  shown=$(sed -n '/^    OK sleeve /,/^$/s/^ *//p' "$project/README.md" | tr -d '\n')
  timeout 20 bash sleeve.sh >reply || fail "the sleeve's commands didn't finish"
  [[ $(<reply) == "$shown" ]] || fail "README.md doesn't show the sleeve's reply, $(<reply)"
}

# Takes a request, what its reply starts with, and any size to pad it to, as README.md says to. The
# whole reply is left in the file `reply`.
check() {
  printf %s "$1" >request
  timeout 20 bash -c "$(sed "s/printf %s/printf %${3:+-$3}s/" ask.sh)" >reply ||
    fail "the commands didn't finish, for ${#1} bytes"
  [[ $(<reply) == "$2"* ]] || fail "expected $2 for ${#1} bytes, but got $(head -c 200 reply)"
  [[ $(wc -l <reply) -eq 1 && $(<reply) == *} ]] || fail "the reply to ${#1} bytes was cut short"
}

# Takes a batch, a machine, and then points as in "400,187".
request() {
  local outline='' point
  for point in "${@:3}"; do outline+="{\"height_mm\":${point%,*},\"width_mm\":${point#*,}},"; done
  printf 'SHAPE 1 {"batch":"%s","machine":"%s","outline":[%s]}' "$1" "$2" "${outline%,}"
}

check_long_request() {
  local points=() i
  for i in {0..160}; do
    points+=("$((25 * i / 10)).$((25 * i % 10)),$((120 + 4 * i / 10)).$((4 * i % 10))")
  done

  check "$(request merino-2417 flat-7 "${points[@]}")" \
    'OK 1 {"rows":160,"height_mm":400.00,"cast_on":36,"final_stitches":55,"departure":{"mm":2.00,'
}

check_padded_request() {
  local short bytes
  short=$(request cotton-0932 flat-12 0,30 9000,1100 10000,37)
  check "$short" 'ERR 1 {"error":"needs_padding",'
  bytes=$(sed 's/.*"bytes":\([0-9]*\).*/\1/' reply)
  check "$short" 'OK 1 {"rows":4278,"height_mm":9999.83,"cast_on":8,"final_stitches":10,' "$bytes"
}

check_long_reply() {
  local points=() i
  for i in {0..999}; do points+=("$((10 * i)),$((150 + i * i % 101 % 7))"); done
  check "$(request cotton-0932 flat-12 "${points[@]}")" 'OK 1 {"rows":4274,'
  [[ $(wc -c <reply) -gt 8192 ]] || fail "the long reply isn't long"
}

# A request that's cut anywhere is malformed, since its spaces come before its last brace.
check_any_request_size() {
  local short bytes
  short=$(request merino-2417 flat-7 0,120 400,187)
  for bytes in 512 513 1024 4096 4097 8192 8193 16385 32769 65506 65507; do
    check "$(printf '%-*s}' $((bytes - 1)) "${short%?}")" 'OK 1 {"rows":160,'
  done
}

# More points make a longer reply, and the last of these nearly fills a datagram.
check_any_reply_size() {
  local points=() i
  for i in {0..999}; do
    points+=("$((10 * i)),$((100 + i * i % 101 % 56))")
    if ((i % 100 == 99)); then
      check "$(request cotton-0932 flat-12 "${points[@]}")" 'OK 1 ' 65507
    fi
  done

  [[ $(wc -c <reply) -gt 60000 ]] || fail "the longest reply has only $(wc -c <reply) bytes"
}

check_first_sleeve
check_any_request_size
check_any_reply_size
check_long_request
check_padded_request
check_long_reply
