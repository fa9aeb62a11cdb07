#!/bin/sh
# The built program starts, explains itself, and carries a rider forward if routing is down.
set -eu

"$PROGRAM" --help | grep -q -- --window

ROUTING_URL=$URL "$PROGRAM" > out 2> err <<'EVENTS'
{"type":"position","driver":"cab","at":{"lat":51.5,"lon":-0.12}}
{"type":"request","rider":"ann","at":{"lat":51.5,"lon":-0.13}}
EVENTS
grep -q '"calls":{"answered":0,"failed":1,"not_asked":0,"first_failure":"[^"]\+"}' out
grep -q 'routing calls failed' err
