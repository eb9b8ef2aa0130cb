// Serves the built site on the loopback address, and opens it in a Chromium that runs in real time.
import { spawn } from "node:child_process";
import { once } from "node:events";
import { mkdtemp, readFile, rm } from "node:fs/promises";
import { createServer } from "node:http";
import { tmpdir } from "node:os";
import { extname, join } from "node:path";
import { setTimeout as wait } from "node:timers/promises";
import { listener } from "./ears.mjs";
import { addHands } from "./hands.mjs";

const types = { ".html": "text/html", ".js": "text/javascript", ".mjs": "text/javascript", ".svg": "image/svg+xml" };

async function serve(network) {
  const server = createServer(async (request, response) => {
    if (network.isDown) return response.destroy();
    const path = request.url === "/" ? "/index.html" : request.url;
    const body = path === "/listener.js" ? listener : await readFile(join(process.env.SITE, path)).catch(() => null);
    response.writeHead(body ? 200 : 404, { "content-type": types[extname(path)] ?? "text/plain" });
    response.end(body);
  });
  await once(server.listen(0, "127.0.0.1"), "listening");
  return server;
}

// Returns a function that makes one call of the DevTools protocol.
function connect(chromium) {
  const waiting = [];
  let unread = "";
  chromium.stdio[4].on("data", (chunk) => {
    const messages = (unread + chunk).split("\0");
    unread = messages.pop();
    for (const message of messages.map((text) => JSON.parse(text))) waiting[message.id]?.(message);
  });
  return (method, params, sessionId) =>
    new Promise((resolve, reject) => {
      const id = waiting.push(({ error, result }) => (error ? reject(error) : resolve(result))) - 1;
      chromium.stdio[3].write(JSON.stringify({ id, method, params, sessionId }) + "\0");
    });
}

// Each page has a window of its own, so that none is hidden.
async function openPage(browser, url, isPainted) {
  const { targetId } = await browser("Target.createTarget", { url: "about:blank", newWindow: true });
  const { sessionId } = await browser("Target.attachToTarget", { targetId, flatten: true });
  const call = (method, params) => browser(method, params, sessionId);

  // Runs a function in the page, as if the person had just clicked.
  const run = async (code, ...args) => {
    const options = { awaitPromise: true, returnByValue: true, userGesture: true };
    const expression = `(${code})(...${JSON.stringify(args)})`;
    const reply = await call("Runtime.evaluate", { expression, ...options });
    if (reply.exceptionDetails) throw new Error(reply.exceptionDetails.exception.description);
    return reply.result.value;
  };
  const load = async () => {
    await call("Page.navigate", { url });
    await run(addHands);
    await run(() => until(() => one(".cell")));
    if (!isPainted) await run(() => (document.body.style.display = "none"));
  };
  const resize = (width, height) => call("Emulation.setDeviceMetricsOverride", { width, height, deviceScaleFactor: 1, mobile: false });
  const screenshot = async () => (await call("Page.captureScreenshot", { optimizeForSpeed: true })).data;

  // Asks for reduced motion. A `theme` of "light" or "dark" forces its colors too.
  const holdStill = (theme = "ordinary") => {
    const features = [{ name: "prefers-reduced-motion", value: "reduce" }];
    if (theme !== "ordinary") features.push({ name: "forced-colors", value: "active" }, { name: "prefers-color-scheme", value: theme });
    return call("Emulation.setEmulatedMedia", { features });
  };
  await load();
  return { run, call, reload: load, resize, screenshot, holdStill };
}

// Its processes have a group of their own, so that a crash can end them all at once.
function launch(profile) {
  const child = spawn(
    process.env.CHROME_PATH ?? "chromium",
    ["--headless", "--no-sandbox", "--mute-audio", "--remote-debugging-pipe", `--user-data-dir=${profile}`],
    { stdio: ["ignore", "ignore", "ignore", "pipe", "pipe"], timeout: 120_000, detached: true },
  );
  return { browser: connect(child), closed: once(child, "exit"), group: child.pid };
}

// Scripts run side by side, and on a small machine their browsers would spoil each other's timing.
// So they take turns to hold this port, which is freed even if a script is killed.
const turnPort = 27_720;

// If some other program has the port, this goes ahead after five minutes.
async function waitForTurn() {
  const turn = createServer().unref();
  const takeTurn = () => once(turn.listen(turnPort, "127.0.0.1"), "listening").catch(() => wait(100));
  for (const deadline = Date.now() + 300_000; !turn.listening && Date.now() < deadline; ) await takeTurn();
  return turn;
}

export async function withPage(use, { isPainted = true } = {}) {
  const turn = await waitForTurn();
  const network = { isDown: false };
  const server = (await serve(network)).unref();
  const profile = await mkdtemp(join(tmpdir(), "egg-"));
  let chromium = launch(profile);
  const openWindow = () => openPage(chromium.browser, `http://127.0.0.1:${server.address().port}/`, isPainted);
  const crashAndReopen = async () => {
    process.kill(-chromium.group, "SIGKILL");
    await chromium.closed;
    chromium = launch(profile);
    return openWindow();
  };
  try {
    await use({ ...(await openWindow()), network, openWindow, crashAndReopen });
  } finally {
    chromium.browser("Browser.close");
    await chromium.closed;
    server.close();
    turn.close();
    await rm(profile, { recursive: true, maxRetries: 10 });
  }
}

// Painting with no GPU takes a core. A script that reads just the page's elements keeps better
// time without it.
export function withUnpaintedPage(use) {
  return withPage(use, { isPainted: false });
}
