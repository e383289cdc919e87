#!/bin/sh
# Sixty members rush the largest offer on the built server's several cores, and take all of it home.
cd "$(dirname "$0")/.." || exit
folder=$(mktemp -d) || exit

# With PORT=0 it would serve on just one core.
port=$(node -e 's = net.createServer().listen(0, "127.0.0.1", () => { console.log(`${s.address().port}`); s.close() })')
PORT=$port STET_CORES=4 DATA="$folder/data" SMTP=log SITE_URL=https://app.example \
  ADMIN_EMAIL=keeper@example.com ADMIN_PASSWORD=a-password timeout 120 "$PROGRAM" >"$folder/log" 2>&1 &
server=$!
trap 'kill $server; wait $server; rm -r "$folder"' EXIT
until grep -qs '^ready ' "$folder/log"; do
  kill -0 $server || { cat "$folder/log"; exit 1; }
  sleep 0.1
done

node --input-type=module - "http://127.0.0.1:$port" "$folder/log" <<'END'
import assert from "node:assert/strict"
import { readFileSync } from "node:fs"
import { setTimeout as sleep } from "node:timers/promises"

const [origin, log] = process.argv.slice(2)
const password = "a-password"

// Returns a function that calls the server with cookies of its own.
function browser() {
  const headers = { origin, "content-type": "application/json" }
  return async (name, input = {}) => {
    const reply = await fetch(`${origin}/_calls/${name}`, { method: "POST", headers, body: JSON.stringify(input) })
    assert.equal(reply.status, 200, `${name} gave ${reply.status}`)
    const cookies = reply.headers.getSetCookie().map(line => line.split(";")[0])
    if (cookies.length > 0) headers.cookie = cookies.join("; ")
    return reply.json()
  }
}

const mailedCodes = () => [...readFileSync(log, "utf8").matchAll(/\/reset#([\w.~-]+)/g)].map(found => found[1])

const giver = browser()
await giver("account/sign_in", { email: "keeper@example.com", password })
const names = Array.from({ length: 60 }, (_, number) => `member${number}`)
for (const name of names) await giver("people/invite", { name, email: `${name}@example.com`, role: "member" })
for (let tries = 0; mailedCodes().length < names.length; tries++) {
  assert.ok(tries < 600, "every invitation is mailed")
  await sleep(100)
}

for (const code of mailedCodes()) await browser()("reset/set_password", { code, password })
const members = names.map(browser)
for (const [at, member] of members.entries()) await member("account/sign_in", { email: `${names[at]}@example.com`, password })

const species_id = "discus"
await giver("tanks/add_arrival", { species_id, supplier_id: null, day: "2025-01-10" })
const offer_id = await giver("swap/make_offer", { species_id, bags: 50, note: "🐟".repeat(300) })
const numbers = await Promise.all(members.map(member => member("swap/ask", { offer_id })))
assert.equal(new Set(numbers).size, 60)
assert.equal(await giver("offer_cards/errand_count"), 50)

// The first five cancel at once, so their bags pass to the first five in the queue.
const among = (first, last, step) => Promise.all(
  members.map((member, at) => first <= numbers[at] && numbers[at] <= last && step(member, { offer_id, number: numbers[at] })),
)
await among(1, 5, (member, request) => member("swap/cancel", request))
await among(6, 55, (_, request) => giver("swap/hand_over", request))
await among(6, 55, (member, request) => member("swap/confirm", request))
await among(56, 60, async member => assert.equal((await member("offer_cards/all")).notices[0].ending, "all_gone"))
assert.deepEqual((await giver("offer_cards/all")).offers, [])
assert.equal((await giver("lines/one", { species_id })).kept_by.length, 51)
END
