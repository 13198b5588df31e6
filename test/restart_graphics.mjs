#!/usr/bin/env node
// Has Chromium lose the built page's canvases and restore them, which no page test can do.
import assert from "node:assert/strict";
import { spawn } from "node:child_process";
import { once } from "node:events";
import { mkdtemp, readFile, rm } from "node:fs/promises";
import { createServer } from "node:http";
import { tmpdir } from "node:os";
import { extname, join } from "node:path";
import { setTimeout as sleep } from "node:timers/promises";

const types = { ".html": "text/html", ".css": "text/css", ".js": "text/javascript" };
const server = createServer(async (request, response) => {
  const path = request.url === "/" ? "/index.html" : request.url;
  const body = await readFile(join(process.env.SITE, path)).catch(() => null);
  response.writeHead(body ? 200 : 404, { "content-type": types[extname(path)] ?? "" }).end(body);
}).listen(0, "127.0.0.1");

await once(server, "listening");

// Only a canvas that the graphics process draws is lost with it, so that draws them, in software.
const profile = await mkdtemp(join(tmpdir(), "graphics-"));
const chromium = spawn(process.env.CHROME_PATH ?? "chromium", [
  "--headless", "--remote-debugging-pipe", `--user-data-dir=${profile}`, "--enable-gpu",
  "--use-gl=angle", "--use-angle=swiftshader", "--enable-unsafe-swiftshader",
  "--ignore-gpu-blocklist", "--enable-gpu-rasterization", "--disable-gpu-process-crash-limit",
  ...(process.env.STET_NO_BROWSER_SANDBOX || process.getuid() === 0 ? ["--no-sandbox"] : []),
], { stdio: ["ignore", "ignore", "ignore", "pipe", "pipe"], timeout: 300_000 });

// DevTools' messages are JSON, and each ends with a zero byte.
const waiting = new Map();
let unread = "", lastId = 0, sessionId;
chromium.stdio[4].setEncoding("utf8").on("data", text => {
  const messages = (unread + text).split("\0");
  unread = messages.pop();
  for (const message of messages.map(JSON.parse)) waiting.get(message.id)?.(message);
});

chromium.on("exit", () => waiting.forEach(answer => answer({ error: "Chromium has gone" })));

async function send(method, params = {}) {
  const message = { id: ++lastId, method, params };
  if (!/^(Browser|Target)\./.test(method)) message.sessionId = sessionId;
  chromium.stdio[3].write(JSON.stringify(message) + "\0");
  const { result, error } = await new Promise(answer => waiting.set(message.id, answer));
  assert.ifError(error);
  return result;
}

async function evaluate(expression) {
  const answer = await send("Runtime.evaluate", { expression, returnByValue: true, awaitPromise: true });
  assert.ifError(answer.exceptionDetails);
  return answer.result.value;
}

async function until(what, isTrue) {
  for (const start = Date.now(); !(await isTrue()); await sleep(50)) {
    assert(Date.now() - start < 60_000, `gave up waiting until ${what}`);
  }
}

// This runs before the page does, and keeps each canvas that's drawn on, and counts frames.
function watchCanvases() {
  Object.assign(window, { pens: [], restored: 0, frameCount: 0 });
  const getContext = HTMLCanvasElement.prototype.getContext;
  HTMLCanvasElement.prototype.getContext = function (...options) {
    this.addEventListener("contextrestored", () => restored++);
    pens.push(getContext.apply(this, options));
    return pens.at(-1);
  };

  (function count() { frameCount++; requestAnimationFrame(count); })();
}

// The canvas as it shows a few frames from now. With reduced motion, nothing in it moves.
async function picture() {
  const frames = await evaluate("frameCount");
  await until("frames are drawn", () => evaluate(`frameCount > ${frames} + 2`));
  const clip = { x: 0, y: 0, width: 800, height: 1000, scale: 1 };
  return (await send("Page.captureScreenshot", { clip, optimizeForSpeed: true })).data;
}

async function open(moves) {
  await evaluate(`localStorage.game = '${JSON.stringify({ seed: 2, moves })}'; pens = []`);
  await send("Page.reload");
  await until("the page opens", () => evaluate("pens.length > 0").catch(() => false));
  return picture();
}

async function press(key) {
  for (const type of ["keyDown", "keyUp"]) await send("Input.dispatchKeyEvent", { type, key });
}

async function restartGraphics() {
  await evaluate("restored = 0");
  await send("Browser.crashGpuProcess");
  const areRestored = "restored > 0 && !pens.some(pen => pen.isContextLost())";
  await until("the canvases are restored", () => evaluate(areRestored));
}

// Does to one canvas what the browser does as it loses or restores it.
function wipe(at, event) {
  return evaluate(`pens[${at}].reset(); pens[${at}].canvas.dispatchEvent(new Event("${event}"))`);
}

// This runs in the page. Even with no canvas lost, a picture that's painted again can differ by a
// level or two in 255.
async function areAlike(...pictures) {
  const [first, second] = await Promise.all(pictures.map(async png => {
    const pen = new OffscreenCanvas(800, 1000).getContext("2d", { willReadFrequently: true });
    const bytes = Uint8Array.from(atob(png), letter => letter.charCodeAt(0));
    pen.drawImage(await createImageBitmap(new Blob([bytes])), 0, 0);
    return pen.getImageData(0, 0, 800, 1000).data;
  }));

  return first.every((level, at) => Math.abs(level - second[at]) <= 4);
}

async function comesBack(expected, when) {
  const isBack = async () => evaluate(`(${areAlike})("${expected}", "${await picture()}")`);
  await until(`the picture is back ${when}`, isBack);
}

try {
  const { targetId } = await send("Target.createTarget", { url: "about:blank" });
  ({ sessionId } = await send("Target.attachToTarget", { targetId, flatten: true }));
  await send("Page.enable");
  await send("Page.addScriptToEvaluateOnNewDocument", { source: `(${watchCanvases})()` });
  const screen = { width: 1168, height: 1000, deviceScaleFactor: 1, mobile: false };
  await send("Emulation.setDeviceMetricsOverride", screen);
  const features = [{ name: "prefers-reduced-motion", value: "reduce" }];
  await send("Emulation.setEmulatedMedia", { features });
  await send("Page.navigate", { url: `http://127.0.0.1:${server.address().port}/` });

  const fresh = await open([]);
  await restartGraphics();
  await comesBack(fresh, "in a new game");
  await press("k");
  await comesBack(fresh, "after a move");

  // That's where the bead of spot 10 is drawn.
  for (const type of ["mousePressed", "mouseReleased"]) {
    await send("Input.dispatchMouseEvent", { type, x: 603, y: 275, button: "left", clickCount: 1 });
  }

  const { moves } = JSON.parse(await evaluate("localStorage.game"));
  assert.deepEqual(moves, [{ keep_out_of_rock: true }, { reach: 10 }]);

  // Canvases come back one by one. Whichever is last, the picture is whole, and shows a season that
  // passed meanwhile. A fig that's left alone dies in its 23rd, so N counts only once.
  const ended = await open(Array(23).fill("pass_season"));
  await open(Array(22).fill("pass_season"));
  for (let at = 0, count = await evaluate("pens.length"); at < count; at++) {
    await wipe(at, "contextlost");
    await press("n");
    await picture();
    await wipe(at, "contextrestored");
    await comesBack(ended, `when canvas ${at} is restored last`);
  }

  for (const time of [1, 2]) {
    await restartGraphics();
    await comesBack(ended, `in a game that has ended, after restart ${time}`);
  }
} finally {
  server.close();
  send("Browser.close").catch(() => {});
  await once(chromium, "exit");
  await rm(profile, { recursive: true, force: true, maxRetries: 5 });
}
