// Callers of the server that start_server.sh has started.
import assert from "node:assert/strict"

const origin = process.env.ORIGIN
export const password = "a-password"

// Returns a function that calls the server with cookies of its own, and expects it to succeed.
export function visitor() {
  const headers = { origin, "content-type": "application/json" }
  return async (name, input = {}) => {
    const reply = await fetch(`${origin}/_calls/${name}`, { method: "POST", headers, body: JSON.stringify(input) })
    assert.equal(reply.status, 200, `${name} gave ${reply.status}`)
    const cookies = reply.headers.getSetCookie().map(line => line.split(";")[0])
    if (cookies.length > 0) headers.cookie = cookies.join("; ")
    return reply.json()
  }
}

export async function signedIn(name) {
  const call = visitor()
  await call("account/sign_in", { email: `${name}@example.com`, password })
  return call
}

export const invite = (keeper, name) => keeper("people/invite", { name, email: `${name}@example.com`, role: "member" })
