#!/usr/bin/env node
// Looks at the built page in Chromium with forced colors on, which a page test can't ask for.
import assert from "node:assert/strict";
import { spawn } from "node:child_process";
import { once } from "node:events";
import { mkdtemp, readFile, rm } from "node:fs/promises";
import { createServer } from "node:http";
import { tmpdir } from "node:os";
import { extname, join } from "node:path";

const types = { ".html": "text/html", ".css": "text/css", ".js": "text/javascript" };

const server = createServer(async (request, response) => {
  const path = request.url === "/" ? "/index.html" : new URL(request.url, address).pathname;
  const body = await readFile(join(process.env.SITE, path)).catch(() => null);
  response.writeHead(body ? 200 : 404, { "content-type": types[extname(path)] ?? "text/plain" });
  response.end(body);
}).listen(0, "127.0.0.1");
await once(server, "listening");
const address = `http://127.0.0.1:${server.address().port}/`;

// Chromium has no sandbox for root. It's only ever shown our own page.
const profile = await mkdtemp(join(tmpdir(), "forced-colors-"));
const chromium = spawn(
  process.env.CHROME ?? process.env.CHROME_PATH ?? "chromium",
  ["--headless", "--remote-debugging-pipe", `--user-data-dir=${profile}`]
    .concat(process.getuid() === 0 ? ["--no-sandbox"] : []),
  { stdio: ["ignore", "ignore", "ignore", "pipe", "pipe"], timeout: 240_000 },
);
const closed = once(chromium, "close");

// The DevTools protocol ends each message with a zero byte.
const waiting = [];
let unread = "";
chromium.stdio[4].setEncoding("utf8").on("data", (text) => {
  const messages = (unread + text).split("\0");
  unread = messages.pop();
  for (const message of messages.map(JSON.parse)) waiting[message.id]?.(message);
});

let sessionId;
async function send(method, params = {}) {
  const reply = new Promise((resolve) => waiting.push(resolve));
  const id = waiting.length - 1;
  chromium.stdio[3].write(JSON.stringify({ id, method, params, sessionId }) + "\0");
  const { result, error } = await Promise.race([reply, closed.then(() => ({ error: "closed" }))]);
  assert.ok(result, `${method}: ${JSON.stringify(error)}`);
  return result;
}

async function evaluate(expression) {
  const options = { expression, awaitPromise: true, returnByValue: true };
  return (await send("Runtime.evaluate", options)).result.value;
}

const nextFrame = () => evaluate("new Promise(done => requestAnimationFrame(done))");

// Reduced motion keeps the page paused, so that two pictures of it can be compared.
async function setTheme(forcedColors, scheme) {
  const features = [
    { name: "prefers-reduced-motion", value: "reduce" },
    { name: "forced-colors", value: forcedColors },
    { name: "prefers-color-scheme", value: scheme },
  ];
  await send("Emulation.setEmulatedMedia", { features });
  await nextFrame();
}

async function open(width, height) {
  const metrics = { width, height, deviceScaleFactor: 1, mobile: false };
  await send("Emulation.setDeviceMetricsOverride", metrics);
  await setTheme("none", "light");
  await send("Page.navigate", { url: address });
  while (!(await evaluate("document.querySelector('.origin') !== null"))) await nextFrame();
  for (let frame = 0; frame < 3; frame++) await nextFrame();
}

// Where each canvas is, less a pixel all round for the rules that border it.
const canvases = () => evaluate(`[...document.querySelectorAll("canvas")].map(canvas => {
  const { x, y, width, height } = canvas.getBoundingClientRect();
  return { id: canvas.id, x: x + 1, y: y + 1, width: width - 2, height: height - 2 };
})`);

// A PNG of part of the window, in base64.
async function picture({ x, y, width, height }) {
  return (await send("Page.captureScreenshot", { clip: { x, y, width, height, scale: 1 } })).data;
}

async function colorAt(x, y) {
  const png = await picture({ x, y, width: 1, height: 1 });
  return evaluate(`(async () => {
    const bytes = Uint8Array.from(atob("${png}"), letter => letter.charCodeAt(0));
    const context = new OffscreenCanvas(1, 1).getContext("2d");
    context.drawImage(await createImageBitmap(new Blob([bytes])), 0, 0);
    return [...context.getImageData(0, 0, 1, 1).data.slice(0, 3)];
  })()`);
}

const isDarkBlue = ([red, green, blue]) => red < green && green < blue && blue < 128;

async function lightThemeKeepsTheBlueprint() {
  await open(1358, 790);
  await setTheme("active", "light");
  assert.deepEqual(await colorAt(1, 788), [255, 255, 255], "the theme should be on");

  // The drawings differ on each visit, so they're slid out of their boxes to show what's behind.
  await evaluate(`for (const canvas of document.querySelectorAll("canvas")) {
    canvas.style.objectPosition = "9999px 0";
  }`);
  for (const { id, x, y, width, height } of await canvases()) {
    for (const share of [0.1, 0.5, 0.9]) {
      const color = await colorAt(x + Math.floor(width * share), y + Math.floor(height * share));
      assert.ok(isDarkBlue(color), `#${id} is ${color}, and not dark blue`);
    }
  }
}

const themes = [["none", "light"], ["active", "light"], ["active", "dark"]];

async function noThemeChangesACanvas(width, height) {
  await open(width, height);
  for (const canvas of await canvases()) {
    await setTheme("none", "dark");
    const plain = await picture(canvas);
    for (const [forcedColors, scheme] of themes) {
      await setTheme(forcedColors, scheme);
      const isSame = await picture(canvas) === plain;
      assert.ok(isSame, `a ${scheme} theme changes #${canvas.id} (forced colors: ${forcedColors})`);
    }
  }
}

try {
  const { targetId } = await send("Target.createTarget", { url: "about:blank" });
  ({ sessionId } = await send("Target.attachToTarget", { targetId, flatten: true }));
  await noThemeChangesACanvas(1358, 790);
  await noThemeChangesACanvas(390, 800);
  await lightThemeKeepsTheBlueprint();
} finally {
  chromium.kill();
  await closed;
  server.close();
  await rm(profile, { recursive: true, force: true, maxRetries: 5 });
}
