// Records what the page sends to the loudspeaker. The page runs on a virtual clock and its audio
// is rendered afterward, so a recording doesn't depend on how busy the machine is.

export const sampleRate = 22050;

// This runs in the page. The audio nodes are all Chromium's own, and only the context is swapped.
function installTape(sampleRate, seconds) {
  window.AudioContext = class extends OfflineAudioContext {
    #born = performance.now();
    #state = "suspended";

    constructor() {
      super(1, sampleRate * seconds, sampleRate);
      window.tape = this;
    }

    get currentTime() { return (performance.now() - this.#born) / 1000; }
    get state() { return this.#state; }

    // The strictest browsers start the sound only during a press.
    async resume() { if (window.event?.type === "click") this.#state = "running"; }

    async samples() {
      if (this.#state !== "running") throw new Error("the page never resumed its audio");
      return Array.from((await this.startRendering()).getChannelData(0));
    }
  };
}

// This runs in the page too, and waits until the control has been drawn.
async function control(label) {
  for (let tries = 0; tries < 1000; tries++) {
    const found = [...document.querySelectorAll("button, label")].find(
      (it) => (it.ariaLabel ?? it.textContent.trim()) === label,
    );
    if (found) return found;
    await new Promise((wake) => setTimeout(wake, 20));
  }
  throw new Error(`the page has no "${label}"`);
}

// Opens a tune, and takes the steps: a label is clicked, and a number is seconds to wait. Returns
// the first `seconds` of sound, counted from the first click that makes any.
export async function record(browser, tune, steps, seconds) {
  const send = await browser.openTab();
  const run = async (expression) => {
    const options = { expression, awaitPromise: true, returnByValue: true };
    return (await send("Runtime.evaluate", options)).result.value;
  };

  await send("Page.enable");
  const loaded = browser.next("Page.loadEventFired");
  await send("Page.navigate", { url: `${browser.origin}/#${tune.replaceAll(" ", "_")}_end` });
  await loaded;
  await run(`(${installTape})(${sampleRate}, ${seconds})`);
  await run(`(${control})("Play").then(() => {})`);
  await send("Emulation.setVirtualTimePolicy", { policy: "advance" });
  const samples = await run(`(async () => {
    for (const step of ${JSON.stringify(steps)}) {
      if (typeof step === "string") (await (${control})(step)).click();
      else await new Promise((wake) => setTimeout(wake, step * 1000));
    }
    return tape.samples();
  })()`);
  await send("Page.close");
  return samples;
}
