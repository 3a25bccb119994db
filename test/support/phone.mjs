// Opens the built page on a touch screen of 390 by 844, by Chromium's DevTools protocol.
import { spawn } from "node:child_process";
import { once } from "node:events";
import { mkdtemp, readFile, rm } from "node:fs/promises";
import { createServer } from "node:http";
import { tmpdir } from "node:os";
import { extname, join } from "node:path";
import { setTimeout as sleep } from "node:timers/promises";

// Plain 42 at Scout, in meters east and north.
export const exact_map = [[459, 373], [-356, 512], [354, -693], [-546, -109], [174, -316]];
export const main_button = ".onward .primary";

const pixels_a_meter = 390 * 0.435 / 1000;
const time_limit_ms = 180_000;
const content_types = { ".html": "text/html", ".css": "text/css", ".js": "text/javascript" };

export async function with_phone(address, play) {
  const server = createServer(serve_site).listen(0, "127.0.0.1");
  await once(server, "listening");
  const profile = await mkdtemp(join(tmpdir(), "phone-"));
  const chromium = start_chromium(profile);
  const exit = once(chromium, "exit");
  const send = connect(chromium);
  try {
    const { targetId } = await send("Target.createTarget", { url: "about:blank" });
    const { sessionId } = await send("Target.attachToTarget", { targetId, flatten: true });
    const phone = new Phone((method, params) => send(method, params, sessionId));
    await phone.open(`http://127.0.0.1:${server.address().port}${address}`);
    await play(phone);
  } finally {
    chromium.kill();
    await exit;
    server.close();
    await rm(profile, { recursive: true, maxRetries: 10 });
  }
}

async function serve_site(request, response) {
  const { pathname } = new URL(request.url, "http://site");
  const file = join(process.env.SITE, pathname === "/" ? "index.html" : pathname);
  const body = await readFile(file).catch(() => null);
  response.writeHead(body ? 200 : 404, { "content-type": content_types[extname(file)] ?? "" });
  response.end(body);
}

function start_chromium(profile) {
  const flags = ["--headless", "--remote-debugging-pipe", `--user-data-dir=${profile}`];

  // Chromium's sandbox won't start as root.
  if (process.getuid() === 0) flags.push("--no-sandbox");
  return spawn(process.env.CHROME_PATH || "chromium", flags, {
    stdio: ["ignore", "ignore", "ignore", "pipe", "pipe"],
    timeout: time_limit_ms,
  });
}

// Returns a function that sends one command, and waits for its result.
function connect(chromium) {
  const waiting = [];
  let unread = "";
  chromium.stdio[4].setEncoding("utf8").on("data", (text) => {
    const messages = (unread + text).split("\0");
    unread = messages.pop();
    for (const { id, result, error } of messages.map((message) => JSON.parse(message))) {
      if (error) waiting[id].reject(new Error(error.message));
      else waiting[id]?.resolve(result);
    }
  });
  chromium.on("exit", () => waiting.forEach(({ reject }) => reject(new Error("Chromium ended"))));
  return (method, params, sessionId) => new Promise((resolve, reject) => {
    const id = waiting.push({ resolve, reject }) - 1;
    chromium.stdio[3].write(JSON.stringify({ id, method, params, sessionId }) + "\0");
  });
}

// A point is [x, y] in the screen's own pixels, whatever the zoom.
class Phone {
  constructor(send) { this.send = send; }

  async open(url) {
    const screen = { width: 390, height: 844, deviceScaleFactor: 1, mobile: true };
    await this.send("Emulation.setDeviceMetricsOverride", screen);
    await this.send("Emulation.setTouchEmulationEnabled", { enabled: true, maxTouchPoints: 5 });
    await this.send("Page.navigate", { url });
    await this.wait_for("main");
  }

  async evaluate(expression) {
    const request = { expression, returnByValue: true, awaitPromise: true };
    const { result, exceptionDetails } = await this.send("Runtime.evaluate", request);
    if (exceptionDetails) throw new Error(`${expression}: ${result.description}`);
    return result.value;
  }

  refuse(name) {
    return this.send("Browser.setPermission", { permission: { name }, setting: "denied" });
  }

  zoom() { return this.evaluate("visualViewport.scale"); }
  text(selector) { return this.evaluate(`document.querySelector("${selector}")?.textContent`); }

  async wait_for(selector) {
    while ((await this.text(selector)) === undefined) await sleep(100);
  }

  // The point that is this many pixels of the page to the right of an element's middle, and below.
  point_in(selector, right = 0, below = 0) {
    return this.evaluate(`{
      const box = document.querySelector("${selector}").getBoundingClientRect();
      const { offsetLeft, offsetTop, scale } = visualViewport;
      [
        (box.x + box.width / 2 + ${right} - offsetLeft) * scale,
        (box.y + box.height / 2 + ${below} - offsetTop) * scale,
      ]
    }`);
  }

  point_on_map([east, north]) {
    return this.point_in("#stage", east * pixels_a_meter, -north * pixels_a_meter);
  }

  // Takes a start and an end for each finger. They all land, move together, and lift.
  async stroke(...paths) {
    const moves = 6;
    for (let move = 0; move <= moves; move++) {
      const zoom = await this.zoom();
      const touchPoints = paths.map(([from, to], id) => {
        const [x, y] = [0, 1].map((i) => (from[i] + (to[i] - from[i]) * move / moves) / zoom);
        return { id, x, y };
      });
      await this.touch(move === 0 ? "touchStart" : "touchMove", touchPoints);
    }

    await this.touch("touchEnd", []);
  }

  async tap(point) {
    const zoom = await this.zoom();
    const touchPoints = [{ x: point[0] / zoom, y: point[1] / zoom }];

    // These go together, or a slow machine could make a long press of them.
    await Promise.all([this.touch("touchStart", touchPoints), this.touch("touchEnd", [])]);
  }

  // Two fingers go from one distance apart to another, on each side of a point.
  pinch([x, y], from, to) {
    const path = (side) => [[x + side * from / 2, y], [x + side * to / 2, y]];
    return this.stroke(path(-1), path(1));
  }

  // A new zoom takes a frame to reach the page.
  async touch(type, touchPoints) {
    await this.send("Input.dispatchTouchEvent", { type, touchPoints });
    await this.evaluate("new Promise(done => requestAnimationFrame(() => requestAnimationFrame(done)))");
  }
}
