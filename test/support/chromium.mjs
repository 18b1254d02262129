// Serves the built site on the loopback address, and drives it in Chromium.
import { spawn } from "node:child_process";
import { once } from "node:events";
import { existsSync } from "node:fs";
import { mkdtemp, readFile, rm } from "node:fs/promises";
import { createServer } from "node:http";
import { tmpdir } from "node:os";
import { delimiter, extname, join } from "node:path";
import { setTimeout as sleep } from "node:timers/promises";

const patienceMs = 60_000;
const longestRunMs = 300_000;

export async function until(what, isTrue) {
  const deadline = Date.now() + patienceMs;
  while (!(await isTrue())) {
    if (Date.now() > deadline) throw new Error(`Gave up waiting for ${what}.`);
    await sleep(50);
  }
}

async function serve(folder) {
  const types = { ".html": "text/html", ".js": "text/javascript", ".svg": "image/svg+xml" };
  const server = createServer(async (request, response) => {
    const { pathname } = new URL(request.url, "http://localhost");
    const file = join(folder, pathname === "/" ? "index.html" : pathname);
    const body = await readFile(file).catch(() => null);
    response.writeHead(body ? 200 : 404, { "content-type": types[extname(file)] ?? "text/plain" });
    response.end(body);
  });
  await once(server.listen(0, "127.0.0.1"), "listening");
  return server.unref();
}

function findChromium() {
  const names = ["chrome-headless-shell", "chromium", "chromium-browser", "google-chrome"];
  const folders = process.env.PATH.split(delimiter);
  const onPath = names.flatMap(name => folders.map(folder => join(folder, name))).find(existsSync);
  const found = process.env.CHROME_PATH || process.env.CHROME || onPath;
  if (!found) throw new Error("This needs Chromium, on PATH or named by CHROME_PATH.");
  return found;
}

// Returns a function that makes one call of the DevTools protocol, whose messages end with a NUL.
function connect(chromium) {
  const [calls, replies] = chromium.stdio.slice(3);
  const waiting = [];
  let unread = "";
  replies.setEncoding("utf8").on("data", chunk => {
    const messages = (unread + chunk).split("\0");
    unread = messages.pop();
    for (const { id, error, result } of messages.map(message => JSON.parse(message))) {
      if (error) waiting[id]?.reject(new Error(error.message));
      else waiting[id]?.resolve(result);
    }
  });
  chromium.on("exit", () => waiting.forEach(call => call.reject(new Error("Chromium stopped."))));

  return (method, params, sessionId) => new Promise((resolve, reject) => {
    const id = waiting.push({ resolve, reject }) - 1;
    calls.write(JSON.stringify({ id, method, params, sessionId }) + "\0");
  });
}

const callOf = (code, args) => `(${code})(...${JSON.stringify(args)})`;

// `prepare` and the functions given to `run` are sent as text, so they see only their arguments.
async function openTab(send, url, prepare, args) {
  const { targetId } = await send("Target.createTarget", { url: "about:blank" });
  const { sessionId } = await send("Target.attachToTarget", { targetId, flatten: true });
  const call = (method, params) => send(method, params, sessionId);
  await call("Page.enable");
  await call("Page.addScriptToEvaluateOnNewDocument", { source: callOf(prepare, args) });
  await call("Page.navigate", { url });

  async function run(code, ...args) {
    const request = { expression: callOf(code, args), awaitPromise: true, returnByValue: true };
    const { result, exceptionDetails } = await call("Runtime.evaluate", request);
    if (exceptionDetails) throw new Error(result.description);
    return result.value;
  }

  // This is a press of the mouse, since a script's click doesn't permit a page to make sound.
  async function click(label, selector = "button") {
    let middle;
    await until(label ?? selector, async () => (middle = await run(middleOf, selector, label)));
    for (const type of ["mousePressed", "mouseReleased"]) {
      await call("Input.dispatchMouseEvent", { type, ...middle, button: "left", clickCount: 1 });
    }
  }

  async function press(key) {
    for (const type of ["keyDown", "keyUp"]) await call("Input.dispatchKeyEvent", { type, key });
  }

  return {
    run,
    click,
    clickOn: selector => click(null, selector),
    press,
    close: () => send("Target.closeTarget", { targetId }),
  };
}

// Of several matches this takes the last, which is drawn in front.
function middleOf(selector, label) {
  const found = [...document.querySelectorAll(selector)]
    .findLast(it => label === null || (it.ariaLabel ?? it.innerText) === label);
  found?.scrollIntoView({ block: "nearest" });
  const box = found?.getBoundingClientRect();
  return box && { x: box.x + box.width / 2, y: box.y + box.height / 2 };
}

export async function openSite(folder) {
  const program = findChromium();
  const server = await serve(folder);
  const url = `http://127.0.0.1:${server.address().port}/`;
  const profile = await mkdtemp(join(tmpdir(), "chimes-"));
  const flags = [
    "--headless",
    "--remote-debugging-pipe",
    "--disable-background-networking",
    "--autoplay-policy=document-user-activation-required",
    "--mute-audio",
    "--force-prefers-reduced-motion",
    "--window-size=1280,900",
    `--user-data-dir=${profile}`,
  ];

  // Chromium has no sandbox for root. It's shown nothing but this project's own page.
  if (process.env.STET_NO_BROWSER_SANDBOX || process.getuid?.() === 0) flags.push("--no-sandbox");
  const stdio = ["ignore", "ignore", "ignore", "pipe", "pipe"];
  const chromium = spawn(program, flags, { stdio, timeout: longestRunMs });
  const exited = once(chromium, "exit");
  const send = connect(chromium);

  return {
    openTab: (prepare, ...args) => openTab(send, url, prepare, args),
    async close() {
      chromium.kill();
      await exited;
      server.close();
      await rm(profile, { recursive: true, maxRetries: 10 });
    },
  };
}
