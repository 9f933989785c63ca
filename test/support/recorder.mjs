// Opens the built page in Chromium, and records what it would send to the speakers. The page's clock
// and its audio's are both run by hand, so a recording is the same on a slow machine.
import { spawn } from "node:child_process";
import { once } from "node:events";
import { mkdtemp, readFile, rm } from "node:fs/promises";
import { createServer } from "node:http";
import { tmpdir } from "node:os";
import { extname, join } from "node:path";

export const rate = 48000;

// This runs in the page, before the page's own script.
function installRecorder({ rate, seconds, hasEcho, saved }) {
  localStorage.clear();
  if (saved) localStorage.setItem("season", JSON.stringify(saved));

  let now = 0, lastId = 0, context;
  const timers = new Map(), opened = Date.now(), realTimeout = setTimeout;
  const settle = () => new Promise(resolve => realTimeout(resolve));
  window.setTimeout = (run, ms = 0) => (timers.set(++lastId, { run, due: now + ms }), lastId);
  window.clearTimeout = id => timers.delete(id);
  performance.now = () => now;
  Date.now = () => opened + now;

  window.wait = async ms => {
    const end = now + ms;
    for (;;) {
      await settle();
      const [id, timer] = [...timers].sort((a, b) => a[1].due - b[1].due)[0] ?? [];
      if (!timer || timer.due > end) break;
      timers.delete(id);
      now = timer.due;
      timer.run();
    }
    now = end;
  };

  // Like a strict browser's, it stays silent unless the page resumes it.
  window.AudioContext = class extends OfflineAudioContext {
    constructor() { super(2, seconds * rate, rate); }
    get currentTime() { return now / 1000; }
    async resume() { context = this; }
  };
  if (!hasEcho) {
    window.ConvolverNode = class extends ConvolverNode {
      constructor(owner) { super(owner); }
    };
  }

  // Both channels are mixed, as on a phone's speaker.
  window.finish = async () => {
    await wait(seconds * 1000 - now);
    const sound = await (context ?? new AudioContext()).startRendering();
    const right = sound.getChannelData(1), reader = new FileReader();
    reader.readAsDataURL(new Blob([sound.getChannelData(0).map((left, i) => left + right[i])]));
    await new Promise(resolve => reader.onload = resolve);
    return reader.result.split(",")[1];
  };
}

const types = { ".html": "text/html", ".js": "text/javascript", ".css": "text/css" };

async function serveSite() {
  const server = createServer(async (request, response) => {
    const path = new URL(request.url, "http://127.0.0.1").pathname.replace(/\/$/, "/index.html");
    const body = await readFile(join(process.env.SITE, path)).catch(() => null);
    response.writeHead(body ? 200 : 404, { "content-type": types[extname(path)] ?? "" }).end(body);
  });
  await once(server.listen(0, "127.0.0.1"), "listening");
  return server;
}

// Returns a function that makes one call of the DevTools protocol.
function connect(chromium) {
  const waiting = new Map();
  let lastId = 0, unread = "";
  chromium.stdio[4].setEncoding("utf8").on("data", chunk => {
    const messages = (unread + chunk).split("\0");
    unread = messages.pop();
    for (const reply of messages.map(text => JSON.parse(text))) waiting.get(reply.id)?.(reply);
  });
  return async (method, params, sessionId) => {
    chromium.stdio[3].write(JSON.stringify({ id: ++lastId, method, params, sessionId }) + "\0");
    const { result, error } = await new Promise(resolve => waiting.set(lastId, resolve));
    const failure = error ?? result.exceptionDetails;
    if (failure) throw new Error(`${method}: ${JSON.stringify(failure)}`);
    return result;
  };
}

export async function openRecorder() {
  const server = await serveSite();
  server.unref();
  const profile = await mkdtemp(join(tmpdir(), "gibbons-"));

  // It opens only our own page, and its sandbox can't start in a container.
  const chromium = spawn(
    process.env.CHROME_PATH ?? process.env.CHROME ?? "chromium",
    ["--headless", "--no-sandbox", "--disable-background-networking", "--remote-debugging-pipe",
      `--user-data-dir=${profile}`],
    { stdio: ["ignore", "ignore", "ignore", "pipe", "pipe"], timeout: 300_000 },
  );
  const send = connect(chromium);
  const { targetId } = await send("Target.createTarget", { url: "about:blank" });
  const { sessionId } = await send("Target.attachToTarget", { targetId, flatten: true });
  const ask = (method, params) => send(method, params, sessionId);
  await ask("Page.enable");

  const source = (code, args) => `(${code})(...${JSON.stringify(args)})`;
  async function inPage(code, ...args) {
    const options = { expression: source(code, args), awaitPromise: true, returnByValue: true };
    return (await ask("Runtime.evaluate", options)).result.value;
  }

  // Opens a new game, or the saved one, takes the steps, and returns the samples.
  async function record({ seconds, hasEcho = false, saved }, steps) {
    const script = await ask("Page.addScriptToEvaluateOnNewDocument", {
      source: source(installRecorder, [{ rate, seconds, hasEcho, saved }]),
    });
    await ask("Page.navigate", { url: `http://127.0.0.1:${server.address().port}/` });
    await inPage(async () => { while (!document.querySelector(".desk")) await wait(0); });
    await ask("Page.removeScriptToEvaluateOnNewDocument", script);
    await steps();
    const bytes = Buffer.from(await inPage(() => finish()), "base64");
    return new Float32Array(new Uint8Array(bytes).buffer);
  }

  async function close() {
    send("Browser.close");
    await once(chromium, "exit");
    server.close();
    await rm(profile, { recursive: true, maxRetries: 10 });
  }

  return { record, inPage, close };
}
