// Serves the built site on the loopback address, and drives Chromium through its DevTools pipe.
import { spawn } from "node:child_process";
import { EventEmitter, once } from "node:events";
import { mkdtemp, readFile, rm } from "node:fs/promises";
import { createServer } from "node:http";
import { tmpdir } from "node:os";
import { extname, join } from "node:path";

const contentTypes = { ".html": "text/html", ".js": "text/javascript", ".svg": "image/svg+xml" };

async function serve(site) {
  const server = createServer(async (request, response) => {
    const { pathname } = new URL(request.url, "http://127.0.0.1");
    const file = join(site, pathname === "/" ? "index.html" : pathname);
    const body = await readFile(file).catch(() => null);
    response.setHeader("content-type", contentTypes[extname(file)] ?? "text/plain");
    response.writeHead(body ? 200 : 404).end(body);
  });
  await once(server.listen(0, "127.0.0.1"), "listening");
  return server;
}

// Emits each reply under its id, and each event under its name.
function readMessages(pipe) {
  const messages = new EventEmitter();
  let unfinished = "";
  pipe.setEncoding("utf8").on("data", (text) => {
    const parts = (unfinished + text).split("\0");
    unfinished = parts.pop();
    for (const message of parts.map((part) => JSON.parse(part))) {
      messages.emit(String(message.id ?? message.method), message);
    }
  });
  return messages;
}

export async function launch(site) {
  const server = await serve(site);
  const profile = await mkdtemp(join(tmpdir(), "listen-"));
  const flags = ["--headless", "--remote-debugging-pipe", "--disable-background-networking"];

  // This follows the setting that `stet test` follows.
  if (process.env.STET_NO_BROWSER_SANDBOX === "1") flags.push("--no-sandbox");
  const program = process.env.CHROME ?? process.env.CHROME_PATH ?? "chromium";
  const stdio = ["ignore", "ignore", "ignore", "pipe", "pipe"];
  const child = spawn(program, [...flags, `--user-data-dir=${profile}`], { stdio });
  const life = new AbortController();
  const exited = once(child, "exit").then(() => life.abort("Chromium has exited"));
  const messages = readMessages(child.stdio[4]);
  const next = (name) => once(messages, name, { signal: life.signal });
  let lastId = 0;

  async function send(method, params, sessionId) {
    const id = ++lastId;
    child.stdio[3].write(JSON.stringify({ id, method, params, sessionId }) + "\0");
    const [{ result, error }] = await next(String(id));
    const failure = error ?? result.exceptionDetails;
    if (failure) throw new Error(`${method}: ${JSON.stringify(failure)}`);
    return result;
  }

  return {
    origin: `http://127.0.0.1:${server.address().port}`,
    next,

    // Returns a function that sends commands to a new tab, which has storage of its own.
    async openTab() {
      const context = await send("Target.createBrowserContext");
      const target = await send("Target.createTarget", { url: "about:blank", ...context });
      const { sessionId } = await send("Target.attachToTarget", { ...target, flatten: true });
      return (method, params) => send(method, params, sessionId);
    },

    async close() {
      child.kill();
      await exited;
      server.close();
      await rm(profile, { recursive: true, force: true, maxRetries: 10 });
    },
  };
}
