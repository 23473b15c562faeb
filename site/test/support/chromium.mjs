// Serves the built site on the loopback address, and opens it in a headless Chromium.
import { spawn } from "node:child_process";
import { once } from "node:events";
import { mkdtemp, readFile, rm } from "node:fs/promises";
import { createServer } from "node:http";
import { tmpdir } from "node:os";
import { extname, join } from "node:path";

const types = { ".html": "text/html", ".js": "text/javascript", ".css": "text/css", ".svg": "image/svg+xml" };

async function serve(folder) {
  const server = createServer(async (request, response) => {
    const { pathname } = new URL(request.url, "http://127.0.0.1");
    const file = join(folder, pathname === "/" ? "index.html" : pathname);
    const body = await readFile(file).catch(() => null);
    response.writeHead(body ? 200 : 404, { "content-type": types[extname(file)] ?? "text/plain" });
    response.end(body);
  });
  await once(server.listen(0, "127.0.0.1"), "listening");
  return server;
}

// Tries the places where `stet test` looks for Chromium.
async function launch(profile) {
  const flags = ["--headless", "--remote-debugging-pipe", "--disable-background-networking", `--user-data-dir=${profile}`];

  // Repainting part of a tile smooths its edges differently, so two pictures of one thing would differ.
  flags.push("--disable-partial-raster");
  if (process.env.STET_NO_BROWSER_SANDBOX === "1") flags.push("--no-sandbox");
  const names = [process.env.CHROME, process.env.CHROME_PATH, "chromium", "chromium-browser", "google-chrome", "chrome-headless-shell"];
  for (const name of names.filter(Boolean)) {
    const child = spawn(name, flags, { stdio: ["ignore", "ignore", "ignore", "pipe", "pipe"] });
    if (await once(child, "spawn").then(() => true, () => false)) return child;
  }
  throw new Error("Chromium isn't on PATH");
}

// Returns a function that makes one call of the DevTools protocol.
function connect(child) {
  const waiting = new Map();
  let lastId = 0;
  let unread = "";
  child.stdio[4].setEncoding("utf8").on("data", (chunk) => {
    const messages = (unread + chunk).split("\0");
    unread = messages.pop();
    for (const { id, result, error } of messages.map((text) => JSON.parse(text))) {
      if (error) waiting.get(id)?.reject(new Error(error.message));
      else waiting.get(id)?.resolve(result);
    }
  });
  child.on("exit", () => waiting.forEach(({ reject }) => reject(new Error("Chromium stopped"))));
  return (method, params = {}, sessionId) =>
    new Promise((resolve, reject) => {
      waiting.set(++lastId, { resolve, reject });
      child.stdio[3].write(JSON.stringify({ id: lastId, method, params, sessionId }) + "\0");
    });
}

export async function startBrowser(site) {
  const server = await serve(site);
  const profile = await mkdtemp(join(tmpdir(), "pie-"));
  const child = await launch(profile);
  const send = connect(child);

  return {
    // `script` runs before the page's own. `contrast` is "light" or "dark", for a theme with forced colors.
    async open(script, { width = 1280, height = 800, contrast } = {}) {
      const { targetId } = await send("Target.createTarget", { url: "about:blank" });
      const { sessionId } = await send("Target.attachToTarget", { targetId, flatten: true });
      const call = (method, params) => send(method, params, sessionId);
      await call("Page.enable");
      await call("Emulation.setDeviceMetricsOverride", { width, height, deviceScaleFactor: 1, mobile: false });
      if (contrast) {
        const features = [{ name: "forced-colors", value: "active" }, { name: "prefers-color-scheme", value: contrast }];
        await call("Emulation.setEmulatedMedia", { features });
      }
      await call("Emulation.setFocusEmulationEnabled", { enabled: true });
      await call("Page.addScriptToEvaluateOnNewDocument", { source: script });
      await call("Page.navigate", { url: `http://127.0.0.1:${server.address().port}/` });
      return {
        // Calls one of the functions that `script` put in the page, such as "clock.pass".
        async ask(name, ...values) {
          const expression = `${name}(...${JSON.stringify(values)})`;
          const { result, exceptionDetails } = await call("Runtime.evaluate", { expression, awaitPromise: true, returnByValue: true });
          if (exceptionDetails) throw new Error(result.description ?? exceptionDetails.text);
          return result.value;
        },
        // Sends an event of the protocol's Input domain, which the browser takes as a person's.
        input: (method, params) => call(`Input.${method}`, params),
        screenshot: async () => (await call("Page.captureScreenshot")).data,
        close: () => send("Target.closeTarget", { targetId }),
      };
    },

    async stop() {
      const exited = once(child, "exit");
      await send("Browser.close").catch(() => {});
      await exited;
      server.close();
      await rm(profile, { recursive: true, force: true, maxRetries: 10 });
    },
  };
}
