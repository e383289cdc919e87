#!/bin/sh
# Sixty members rush the largest offer on the built server's several cores, and take all of it home.
cd "$(dirname "$0")/.." || exit
. test/start_server.sh

node --input-type=module <<'END'
import assert from "node:assert/strict"
import { readFileSync } from "node:fs"
import { setTimeout as sleep } from "node:timers/promises"
import { invite, password, signedIn, visitor } from "./test/callers.mjs"

const mailedCodes = () => [...readFileSync(process.env.SERVER_LOG, "utf8").matchAll(/\/reset#([\w.~-]+)/g)].map(found => found[1])

const giver = await signedIn("keeper")
const names = Array.from({ length: 60 }, (_, number) => `member${number}`)
for (const name of names) await invite(giver, name)
for (let tries = 0; mailedCodes().length < names.length; tries++) {
  assert.ok(tries < 600, "every invitation is mailed")
  await sleep(100)
}

for (const code of mailedCodes()) await visitor()("reset/set_password", { code, password })
const members = []
for (const name of names) members.push(await signedIn(name))

const species_id = "discus"
await giver("tanks/add_arrival", { species_id, supplier_id: null, day: "2025-01-10" })
const offer_id = await giver("swap/make_offer", { species_id, bags: 50, note: "🐟".repeat(300) })
const numbers = await Promise.all(members.map(member => member("swap/ask", { offer_id })))
assert.equal(new Set(numbers).size, 60)
assert.equal(await giver("offer_cards/errand_count"), 50)

// The first five cancel at once, so their bags pass to the first five in the queue.
const among = (first, last, step) => Promise.all(
  members.map((member, at) => first <= numbers[at] && numbers[at] <= last && step(member, { offer_id, number: numbers[at] })),
)
await among(1, 5, (member, request) => member("swap/cancel", request))
await among(6, 55, (_, request) => giver("swap/hand_over", request))
await among(6, 55, (member, request) => member("swap/confirm", request))
await among(56, 60, async member => assert.equal((await member("offer_cards/all")).notices[0].ending, "all_gone"))
assert.deepEqual((await giver("offer_cards/all")).offers, [])
assert.equal((await giver("lines/one", { species_id })).kept_by.length, 51)
END
