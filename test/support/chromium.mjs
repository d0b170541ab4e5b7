// Serves a built site on the loopback address, and drives one tab of Chromium at it.
import { spawn } from "node:child_process";
import { once } from "node:events";
import { existsSync, mkdtempSync, readFileSync, rmSync } from "node:fs";
import { createServer } from "node:http";
import { tmpdir } from "node:os";
import { extname, join } from "node:path";

const types = { ".html": "text/html", ".js": "text/javascript", ".svg": "image/svg+xml" };

async function serve(site) {
  const server = createServer((request, response) => {
    const path = new URL(request.url, "http://localhost").pathname;
    const file = join(site, path === "/" ? "index.html" : path);
    if (!existsSync(file)) return response.writeHead(404).end();
    response.writeHead(200, { "content-type": types[extname(file)] ?? "text/plain" });
    response.end(readFileSync(file));
  });
  await once(server.listen(0, "127.0.0.1"), "listening");
  return server;
}

function find_chromium() {
  const names = ["chromium", "chromium-browser", "google-chrome", "chrome-headless-shell"];
  const { PATH, CHROME_PATH, CHROME } = process.env;
  const on_path = PATH.split(":").flatMap(folder => names.map(name => join(folder, name)));
  const found = [CHROME_PATH, CHROME, ...on_path].find(it => it && existsSync(it));
  if (!found) throw new Error("Chromium isn't on PATH, and CHROME_PATH doesn't name it.");
  return found;
}

// Returns a function that sends a command of the DevTools protocol, and waits for its result.
function connect(browser) {
  const waiting = new Map();
  let unread = "", count = 0;
  browser.stdio[4].setEncoding("utf8").on("data", text => {
    const messages = (unread + text).split("\0");
    unread = messages.pop();
    for (const message of messages.map(it => JSON.parse(it))) waiting.get(message.id)?.(message);
  });
  return async (method, params = {}, sessionId) => {
    const id = ++count;
    browser.stdio[3].write(JSON.stringify({ id, method, params, sessionId }) + "\0");
    const { result, error } = await new Promise(resolve => waiting.set(id, resolve));
    waiting.delete(id);
    if (error) throw new Error(`${method}: ${error.message}`);
    return result;
  };
}

export async function with_tab(site, use) {
  const profile = mkdtempSync(join(tmpdir(), "winch-"));

  // Its sandbox won't start as root, and it only ever loads this site.
  const flags = ["--headless", "--no-sandbox", "--remote-debugging-pipe", `--user-data-dir=${profile}`];
  const browser = spawn(find_chromium(), flags, { stdio: ["ignore", "ignore", "ignore", "pipe", "pipe"] });
  const [server, command] = [await serve(site), connect(browser)];
  try {
    const { targetId } = await command("Target.createTarget", { url: "about:blank" });
    const { sessionId } = await command("Target.attachToTarget", { targetId, flatten: true });
    const send = (method, params) => command(method, params, sessionId);

    // Calls a function in the page.
    const run = async (code, ...args) => {
      const expression = `(${code})(...${JSON.stringify(args)})`;
      const { result, exceptionDetails } =
        await send("Runtime.evaluate", { expression, awaitPromise: true, returnByValue: true });
      if (exceptionDetails) throw new Error(exceptionDetails.exception.description);
      return result.value;
    };

    const wait_for = async selector => {
      for (let tries = 0; !(await run(it => !!document.querySelector(it), selector)); tries++) {
        if (tries === 1200) throw new Error(`${selector} never appeared.`);
        await new Promise(resolve => setTimeout(resolve, 50));
      }
    };

    await use({
      send,
      run,
      wait_for,
      set_font_size: standard => send("Page.setFontSizes", { fontSizes: { standard } }),
      resize: (width, height) =>
        send("Emulation.setDeviceMetricsOverride", { width, height, deviceScaleFactor: 1, mobile: false }),

      async visit(path) {
        await send("Page.navigate", { url: `http://127.0.0.1:${server.address().port}${path}` });
        await wait_for(".game");
      },

      // Presses the last button with this name, which is the one in any dialog that's open.
      click: name => run(name => {
        const buttons = [...document.querySelectorAll("button, [role=button]")];
        const button = buttons.findLast(it => (it.ariaLabel ?? it.textContent.trim()) === name);
        if (!button) throw new Error(`There's no button called ${name}.`);
        button.dispatchEvent(new MouseEvent("click", { bubbles: true }));
        return new Promise(resolve => requestAnimationFrame(() => setTimeout(resolve)));
      }, name),
    });
  } finally {
    command("Browser.close");
    await once(browser, "exit");
    server.close();
    rmSync(profile, { recursive: true, force: true, maxRetries: 5 });
  }
}
