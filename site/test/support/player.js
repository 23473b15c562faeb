// This runs in the page. It sets the times of frames and of events, so that a test can put a press
// between two frames, however slow the machine is. Timers and CSS animations keep real time.
(() => {
  const nextRealFrame = requestAnimationFrame.bind(window);
  const frameCallbacks = new Map();
  let frameTime = 0;

  function runCallback(id) {
    const callback = frameCallbacks.get(id);
    frameCallbacks.delete(id);
    callback?.(frameTime);
  }

  window.requestAnimationFrame = (callback) => {
    const id = nextRealFrame(() => runCallback(id));
    frameCallbacks.set(id, callback);
    return id;
  };

  const sleep = (milliseconds) => new Promise((wake) => setTimeout(wake, milliseconds));

  async function runFrame(time) {
    frameTime = time;
    [...frameCallbacks.keys()].forEach(runCallback);
    await sleep(0);
  }

  async function find(selector) {
    for (let tries = 0; tries < 1200; tries++) {
      const element = document.querySelector(selector);
      if (element) return element;
      await sleep(50);
    }
    throw new Error(`nothing matches ${selector}`);
  }

  const keyEvent = (key) => (isDown) => new KeyboardEvent(isDown ? "keydown" : "keyup", { key, bubbles: true });
  const events = {
    space: keyEvent(" "),
    enter: keyEvent("Enter"),
    mouse: (isDown) => new PointerEvent(isDown ? "pointerdown" : "pointerup", { pointerId: 1, bubbles: true }),
  };

  async function setButton(device, isDown, time) {
    const event = Object.defineProperty(events[device](isDown), "timeStamp", { value: time });
    document.querySelector("#hold")?.dispatchEvent(event);
    await sleep(0);
  }

  window.player = {
    async click(selector) {
      (await find(selector)).click();
      await sleep(0);
    },

    texts: (selector) => [...document.querySelectorAll(selector)].map((element) => element.textContent),

    attributes: (selector, name) => [...document.querySelectorAll(selector)].map((element) => element.getAttribute(name)),

    // Starts the strips at time 0, and plays each change of the button, with a frame every 97 ms.
    async play(device, changes) {
      await find("#hold");
      await setButton(device, true, 0);
      await setButton(device, false, 0);
      await runFrame(0);
      for (const { time, isDown } of changes) {
        while (frameTime + 97 < time) await runFrame(frameTime + 97);
        await setButton(device, isDown, time);
      }
    },
  };
})();
