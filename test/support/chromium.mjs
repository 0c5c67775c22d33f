// Serves the built site on the loopback address, and drives one Chromium tab at it.
import { spawn } from "node:child_process";
import { once } from "node:events";
import { mkdtemp, readFile, rm } from "node:fs/promises";
import { createServer } from "node:http";
import { tmpdir } from "node:os";
import { extname, join } from "node:path";
import { setTimeout as sleep } from "node:timers/promises";

const mediaTypes = { ".html": "text/html", ".js": "text/javascript", ".css": "text/css" };
const timeLimitMs = 120_000;

export async function withTab(site, steps) {
  const server = serve(site).listen(0, "127.0.0.1");
  await once(server, "listening");
  const profile = await mkdtemp(join(tmpdir(), "kith-and-kin-"));
  const browser = spawn(
    process.env.CHROME_PATH ?? process.env.CHROME ?? "chromium",
    // Chromium's sandbox can't start as root. It's shown nothing but this site.
    ["--headless", "--remote-debugging-pipe", "--lang=en-US", `--user-data-dir=${profile}`]
      .concat(process.getuid() === 0 ? ["--no-sandbox"] : []),
    { stdio: ["ignore", "ignore", "ignore", "pipe", "pipe"], timeout: timeLimitMs },
  );
  const ended = once(browser, "exit");
  const send = connect(browser.stdio[3], browser.stdio[4]);
  try {
    await Promise.race([
      openTab(send, `http://127.0.0.1:${server.address().port}/`).then(steps),
      ended.then(() => Promise.reject(new Error("Chromium ended before the steps did"))),
    ]);
  } finally {
    server.close();
    browser.kill();
    await ended;
    await rm(profile, { recursive: true, force: true, maxRetries: 10 });
  }
}

function serve(site) {
  return createServer(async (request, response) => {
    const path = new URL(request.url, "http://site").pathname.replace(/\/$/, "/index.html");
    const body = await readFile(join(site, path)).catch(() => undefined);
    const type = mediaTypes[extname(path)] ?? "application/octet-stream";
    response.writeHead(body ? 200 : 404, { "Content-Type": type }).end(body);
  });
}

// The DevTools protocol's messages are JSON, and each ends in a zero byte.
function connect(requests, replies) {
  const waiting = [];
  let unread = "";
  replies.setEncoding("utf8").on("data", (chunk) => {
    const messages = (unread + chunk).split("\0");
    unread = messages.pop();
    for (const { id, result, error } of messages.map((it) => JSON.parse(it))) {
      if (error) waiting[id]?.reject(new Error(error.message));
      else waiting[id]?.resolve(result);
    }
  });

  return (method, params, sessionId) =>
    new Promise((resolve, reject) => {
      const id = waiting.push({ resolve, reject }) - 1;
      requests.write(JSON.stringify({ id, method, params, sessionId }) + "\0");
    });
}

async function openTab(send, home) {
  const { targetId } = await send("Target.createTarget", { url: "about:blank" });
  const { sessionId } = await send("Target.attachToTarget", { targetId, flatten: true });
  const call = (method, params) => send(method, params, sessionId);

  // Runs a function in the page until it gives something truthy, and returns that.
  async function until(probe, ...args) {
    const expression = `(${probe})(...${JSON.stringify(args)})`;
    for (let tries = 0; tries < 400; tries++) {
      const { result } = await call("Runtime.evaluate", { expression, returnByValue: true });
      if (result.value) return result.value;
      await sleep(50);
    }

    throw new Error(`this never came true: ${expression}`);
  }

  return {
    until,
    async visit(fragment) {
      for (const url of ["about:blank", home + fragment]) {
        await call("Page.navigate", { url });
        await until((it) => location.href === it && document.readyState === "complete", url);
      }

      await until(() => document.querySelector("main") !== null);
    },
    async print(paper) {
      return Buffer.from((await call("Page.printToPDF", paper)).data, "base64");
    },
  };
}
