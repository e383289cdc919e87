#!/bin/sh
# Reads the list of people while an invitation comes and goes. A scene can't show this race, since
# it takes the built server's several cores.
cd "$(dirname "$0")/.." || exit
folder=$(mktemp -d) || exit

# With PORT=0 it would serve on just one core.
port=$(node -e 's = net.createServer().listen(0, "127.0.0.1", () => { console.log(`${s.address().port}`); s.close() })')
PORT=$port STET_CORES=4 DATA="$folder/data" SMTP=log SITE_URL=https://app.example \
  ADMIN_EMAIL=keeper@example.com ADMIN_PASSWORD=a-password timeout 90 "$PROGRAM" >"$folder/log" 2>&1 &
server=$!
trap 'kill $server; wait $server; rm -r "$folder"' EXIT
until grep -qs '^ready ' "$folder/log"; do
  kill -0 $server || { cat "$folder/log"; exit 1; }
  sleep 0.1
done

node --input-type=module - "http://127.0.0.1:$port" <<'END'
import assert from "node:assert/strict"

const origin = process.argv[2]
const headers = { origin, "content-type": "application/json" }

async function call(name, input = {}) {
  const reply = await fetch(`${origin}/_calls/${name}`, { method: "POST", headers, body: JSON.stringify(input) })
  assert.equal(reply.status, 200, `${name} gave ${reply.status}`)
  const cookies = reply.headers.getSetCookie().map(line => line.split(";")[0])
  if (cookies.length > 0) headers.cookie = cookies.join("; ")
  return reply.json()
}

const invite = name => call("people/invite", { name, email: `${name}@example.com`, role: "member" })

await call("account/sign_in", { email: "keeper@example.com", password: "a-password" })
for (let number = 0; number < 80; number++) await invite(`member${number}`)

let isDone = false

async function inviteAndWithdraw() {
  const deadline = Date.now() + 30_000
  for (let round = 0; round < 400 && Date.now() < deadline; round++) {
    await invite("zoe")
    await call("people/withdraw", { id: (await call("account/others")).at(-1).id })
  }
  isDone = true
}

async function keepReading() {
  while (!isDone) {
    const everyone = await call("people/list")
    assert.equal(everyone.filter(person => person.name != "zoe").length, 81)
  }
}

await Promise.all([inviteAndWithdraw(), ...Array.from({ length: 6 }, keepReading)])
END
