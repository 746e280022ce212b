#!/usr/bin/env node
// Opens the built site in a Chromium that blocks site data, counts the sheets that it prints, and
// reads its notices. A page test can neither block site data nor print.
import assert from "node:assert/strict"
import { spawn } from "node:child_process"
import { once } from "node:events"
import fs from "node:fs"
import http from "node:http"
import os from "node:os"
import path from "node:path"
import { setTimeout as sleep } from "node:timers/promises"

const types = { ".html": "text/html", ".js": "text/javascript", ".css": "text/css" }
const server = http.createServer((request, response) => {
  const file = path.join(process.env.SITE, request.url === "/" ? "index.html" : request.url)
  fs.readFile(file, (error, body) => {
    response.writeHead(error ? 404 : 200, { "content-type": types[path.extname(file)] ?? "" })
    response.end(body)
  })
})
await once(server.listen(0, "127.0.0.1"), "listening")

const profile = fs.mkdtempSync(path.join(os.tmpdir(), "printing-"))
const blocked = { profile: { default_content_setting_values: { cookies: 2 } } }
fs.mkdirSync(path.join(profile, "Default"))
fs.writeFileSync(path.join(profile, "Default", "Preferences"), JSON.stringify(blocked))

// Chromium won't start as root with its sandbox on. It's only shown this site.
const flags = ["--headless", "--remote-debugging-pipe", `--user-data-dir=${profile}`]
if (process.getuid() === 0) flags.push("--no-sandbox")
const chromium = spawn(process.env.CHROME_PATH ?? "chromium", flags, {
  stdio: ["ignore", "ignore", "pipe", "pipe", "pipe"],
  timeout: 120_000,
})

// Its helper processes can outlive it and write to the profile. They share its stderr, so "close"
// waits for them all.
chromium.stderr.resume()
const exited = once(chromium, "close")

// The DevTools protocol is JSON, with a zero byte after each message.
const waiting = []
let unread = ""
chromium.stdio[4].setEncoding("utf8").on("data", text => {
  const messages = (unread + text).split("\0")
  unread = messages.pop()
  for (const message of messages.map(it => JSON.parse(it))) waiting[message.id - 1]?.(message)
})

async function send(method, params, sessionId) {
  const answer = new Promise(resolve => waiting.push(resolve))
  chromium.stdio[3].write(JSON.stringify({ id: waiting.length, method, params, sessionId }) + "\0")
  const { result, error } = await Promise.race([answer, exited.then(() => ({ error: "it ended" }))])
  assert.equal(error, undefined, `${method}: ${JSON.stringify(error)}`)
  return result
}

async function check(tab) {
  async function evaluate(expression) {
    return (await tab("Runtime.evaluate", { expression, returnByValue: true })).result.value
  }

  async function until(expression) {
    while (!(await evaluate(expression))) await sleep(100)
  }

  async function click(label) {
    const button = `document.querySelector("[aria-label='${label}']")`
    await until(`${button} !== null`)
    await evaluate(`${button}.click()`)
  }

  async function sheets(paperWidth, paperHeight) {
    const { data } = await tab("Page.printToPDF", { paperWidth, paperHeight })
    return atob(data).match(/\/Type \/Page\b/g).length
  }

  const printed = async () => ({ letter: await sheets(8.5, 11), a4: await sheets(8.27, 11.69) })

  await tab("Page.navigate", { url: `http://127.0.0.1:${server.address().port}/` })
  await until(`document.querySelector(".preview .cell") !== null`)
  assert.deepEqual(await printed(), { letter: 4, a4: 4 })
  await click("Lock problem 2")
  await until(`document.body.innerText.includes("be saved on this device.")`)
  assert.deepEqual(await printed(), { letter: 4, a4: 4 })

  for (const label of ["Block 2: Subtraction", "Borrows: 0"]) await click(label)
  await until(`document.body.innerText.includes("2 notices")`)
  const notices = `[...document.querySelectorAll(".notices p")].map(it => it.innerText)`
  assert.deepEqual(await evaluate(notices), [
    "Your changes couldn’t be saved on this device. Use “Save as a file” to keep them.",
    "Block 2: Found 0 of 6 problems. No problem has all these traits, so loosen one.",
  ])
}

try {
  const { targetId } = await send("Target.createTarget", { url: "about:blank" })
  const { sessionId } = await send("Target.attachToTarget", { targetId, flatten: true })
  await check((method, params) => send(method, params, sessionId))
} finally {
  chromium.kill()
  await exited
  server.close()
  fs.rmSync(profile, { recursive: true, force: true, maxRetries: 10 })
}
