# A script reads this in with `.`, from the project's top. It starts the built server on several
# cores with an empty board, sets ORIGIN and SERVER_LOG, and stops the server when the script ends.
folder=$(mktemp -d) || exit

# With PORT=0 it would serve on just one core.
port=$(node -e 's = net.createServer().listen(0, "127.0.0.1", () => { console.log(`${s.address().port}`); s.close() })')
export ORIGIN="http://127.0.0.1:$port" SERVER_LOG="$folder/log"
PORT=$port STET_CORES=4 DATA="$folder/data" SMTP=log SITE_URL=https://app.example \
  ADMIN_EMAIL=keeper@example.com ADMIN_PASSWORD=a-password timeout 120 "$PROGRAM" >"$SERVER_LOG" 2>&1 &
server=$!
trap 'kill $server; wait $server; rm -r "$folder"' EXIT
until grep -qs '^ready ' "$SERVER_LOG"; do
  kill -0 $server || { cat "$SERVER_LOG"; exit 1; }
  sleep 0.1
done
