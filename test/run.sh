#!/bin/sh
# Starts the built server, adds an animal, and stops it.
set -e
ADMIN_NAME=admin ADMIN_PASSWORD='a long password' "$PROGRAM" >server.log 2>&1 &
server=$!
trap 'kill $server' EXIT
token=$(curl -sf --retry 20 --retry-connrefused --retry-delay 1 "$URL/login" \
  --json '{"name":"admin","password":"a long password"}' | jq -r .token)
curl -sf "$URL/animals" -H "Authorization: Bearer $token" --json '{"name":"Rex"}' | grep -q Rex
