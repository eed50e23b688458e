// Opens a built site in a headless Chromium, and drives that over its debugging pipe.
import { spawn } from "node:child_process";
import { EventEmitter, once } from "node:events";
import { mkdtemp, readFile, rm } from "node:fs/promises";
import { createServer } from "node:http";
import { tmpdir } from "node:os";
import { extname, join } from "node:path";

const patienceMs = 90_000;
const contentTypes = {
  ".html": "text/html",
  ".css": "text/css",
  ".js": "text/javascript",
  ".mjs": "text/javascript",
};

async function serve(folder) {
  const server = createServer(async (request, response) => {
    const path = new URL(request.url, "http://site").pathname.replace(/\/$/, "/index.html");
    const body = await readFile(join(folder, path)).catch(() => null);
    const type = contentTypes[extname(path)] ?? "application/octet-stream";
    response.writeHead(body ? 200 : 404, { "content-type": type }).end(body);
  });
  await once(server.listen(0, "127.0.0.1"), "listening");
  return server;
}

// Each message on the pipe is JSON, and ends with a zero byte.
function connect(browser) {
  const inbox = new EventEmitter();
  let unread = "", lastId = 0;
  browser.stdio[4].setEncoding("utf8").on("data", (chunk) => {
    const texts = (unread + chunk).split("\0");
    unread = texts.pop();
    for (const message of texts.map((text) => JSON.parse(text))) {
      inbox.emit(message.method ?? `reply ${message.id}`, message);
    }
  });

  async function receive(name) {
    const [message] = await once(inbox, name, { signal: AbortSignal.timeout(patienceMs) });
    if (message.error) throw new Error(message.error.message);
    return message.result;
  }

  function send(method, params, sessionId) {
    const id = ++lastId;
    browser.stdio[3].write(JSON.stringify({ id, method, params, sessionId }) + "\0");
    return receive(`reply ${id}`).catch((cause) => {
      throw new Error(`${method} failed`, { cause });
    });
  }

  return { send, receive };
}

// Loads the page on a phone that has nothing saved.
async function openPhone({ send, receive }, url, { width, scheme }) {
  const context = await send("Target.createBrowserContext");
  const { targetId } = await send("Target.createTarget", { url: "about:blank", ...context });
  const { sessionId } = await send("Target.attachToTarget", { targetId, flatten: true });
  const tell = (method, params) => send(method, params, sessionId);

  const screen = { width, height: 700, deviceScaleFactor: 1, mobile: true };
  const features = [{ name: "prefers-color-scheme", value: scheme }];
  await tell("Emulation.setDeviceMetricsOverride", screen);
  await tell("Emulation.setEmulatedMedia", { features });
  await tell("Emulation.setFocusEmulationEnabled", { enabled: true });
  await tell("Page.enable");
  await Promise.all([receive("Page.loadEventFired"), tell("Page.navigate", { url })]);

  return {
    async run(work, argument) {
      const expression = `(${work})(${JSON.stringify(argument)})`;
      const options = { expression, awaitPromise: true, returnByValue: true, userGesture: true };
      const { result, exceptionDetails } = await tell("Runtime.evaluate", options);
      if (exceptionDetails) throw new Error(result.description);
      return result.value;
    },
    close: () => send("Target.disposeBrowserContext", context),
  };
}

// Calls `work` with a function that opens the site on a phone.
export async function withChromium(folder, work) {
  const server = await serve(folder);
  const url = `http://127.0.0.1:${server.address().port}/`;
  const profile = await mkdtemp(join(tmpdir(), "waterline-"));
  const flags = [
    "--headless",
    "--remote-debugging-pipe",
    "--disable-background-networking",
    `--user-data-dir=${profile}`,
  ];

  // Chromium can't have its own sandbox as root.
  if (process.getuid?.() === 0) flags.push("--no-sandbox");
  const stdio = ["ignore", "ignore", "ignore", "pipe", "pipe"];
  const browser = spawn(process.env.CHROME_PATH ?? "chromium", flags, { stdio });
  const exited = once(browser, "exit");

  try {
    const connection = connect(browser);
    await work((phone) => openPhone(connection, url, phone));
  } finally {
    browser.kill();
    await exited;
    server.close();
    await rm(profile, { recursive: true, force: true, maxRetries: 10 });
  }
}
