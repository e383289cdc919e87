#!/bin/sh
# Reads the list of people while an invitation comes and goes. A scene can't show this race, since
# it takes the built server's several cores.
cd "$(dirname "$0")/.." || exit
. test/start_server.sh

node --input-type=module <<'END'
import assert from "node:assert/strict"
import { invite, signedIn } from "./test/callers.mjs"

const keeper = await signedIn("keeper")
for (let number = 0; number < 80; number++) await invite(keeper, `member${number}`)

let isDone = false

async function inviteAndWithdraw() {
  const deadline = Date.now() + 30_000
  for (let round = 0; round < 400 && Date.now() < deadline; round++) {
    await invite(keeper, "zoe")
    await keeper("people/withdraw", { id: (await keeper("account/others")).at(-1).id })
  }
  isDone = true
}

async function keepReading() {
  while (!isDone) {
    const everyone = await keeper("people/list")
    assert.equal(everyone.filter(person => person.name != "zoe").length, 81)
  }
}

await Promise.all([inviteAndWithdraw(), ...Array.from({ length: 6 }, keepReading)])
END
