// Serves the built site, and opens it in Chromium for as long as a script's steps take.
import { spawn } from "node:child_process";
import { once } from "node:events";
import fs from "node:fs";
import http from "node:http";
import os from "node:os";
import path from "node:path";

const { SITE, CHROME, CHROME_PATH, STET_NO_BROWSER_SANDBOX } = process.env;
const types = { ".html": "text/html", ".js": "text/javascript", ".css": "text/css" };

function serve(request, response) {
  const name = new URL(request.url, "http://127.0.0.1").pathname.replace(/\/$/, "/index.html");
  fs.readFile(path.join(SITE, name), (error, body) => {
    response.writeHead(error ? 404 : 200, { "content-type": types[path.extname(name)] ?? "" });
    response.end(body);
  });
}

// Gives a function that sends a DevTools command, and waits for its result.
function connect(chromium) {
  const waiting = [];
  let unread = "";
  chromium.stdio[4].setEncoding("utf8").on("data", (text) => {
    const messages = (unread + text).split("\0");
    unread = messages.pop();
    for (const message of messages.map((it) => JSON.parse(it))) waiting[message.id]?.(message);
  });

  return (method, params, sessionId) => new Promise((resolve, reject) => {
    const id = waiting.push((it) => it.error ? reject(Error(it.error.message)) : resolve(it.result));
    chromium.stdio[3].write(`${JSON.stringify({ id: id - 1, method, params, sessionId })}\0`);
  });
}

export async function withPage(steps) {
  const server = http.createServer(serve).listen(0, "127.0.0.1");
  await once(server, "listening");
  const profile = fs.mkdtempSync(path.join(os.tmpdir(), "chromium-"));
  const flags = ["--headless", "--remote-debugging-pipe", "--window-size=1400,900"];
  if (STET_NO_BROWSER_SANDBOX === "1") flags.push("--no-sandbox");
  const chromium = spawn(CHROME_PATH ?? CHROME ?? "chromium", [...flags, `--user-data-dir=${profile}`], {
    stdio: ["ignore", "ignore", "ignore", "pipe", "pipe"],
    timeout: 180_000,
  });
  const exited = once(chromium, "exit").finally(() => server.close());
  const send = connect(chromium);

  try {
    const { targetId } = await send("Target.createTarget", { url: "about:blank" });
    const { sessionId } = await send("Target.attachToTarget", { targetId, flatten: true });

    // Calls a function in the page.
    async function run(action, ...args) {
      const expression = `(${action})(...${JSON.stringify(args)})`;
      const reply = await send("Runtime.evaluate", { expression, returnByValue: true }, sessionId);
      if (reply.exceptionDetails) throw Error(reply.exceptionDetails.exception.description);
      return reply.result.value;
    }

    async function waitFor(selector) {
      const deadline = Date.now() + 60_000;
      while (!(await run((it) => document.querySelector(it) !== null, selector))) {
        if (Date.now() > deadline) throw Error(`${selector} never appeared`);
        await new Promise((resolve) => setTimeout(resolve, 20));
      }
    }

    async function click(selector, awaited) {
      await run((it) => document.querySelector(it).click(), selector);
      await waitFor(awaited);
    }

    // Shows a file as books that the browser keeps, which close in Dec 2026.
    async function show(name, text) {
      const url = `http://127.0.0.1:${server.address().port}/?books=loaded`;
      await run(() => document.body.replaceChildren());
      await send("Page.navigate", { url }, sessionId);
      await waitFor("h1");
      await run((file) => {
        localStorage.setItem("loaded-books", JSON.stringify(file));
        document.body.replaceChildren();
      }, { name, closing: 2026 * 12 + 11, text });
      await send("Page.navigate", { url }, sessionId);
      await waitFor(".who");
    }

    await steps({ run, click, show });
  } finally {
    // If it were killed, its other processes would go on writing to the profile.
    await Promise.race([send("Browser.close"), exited]);
    await exited;
    await fs.promises.rm(profile, { recursive: true, force: true, maxRetries: 10 });
  }
}
