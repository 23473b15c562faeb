// This runs in the page. It sets the times of frames and of events, so that a test can put a press
// between two frames, however slow the machine is. Timers and CSS animations keep real time.
(() => {
  const nextRealFrame = requestAnimationFrame.bind(window);
  const frameCallbacks = new Map();
  let frameTime = 0;

  function runCallback(id) {
    const callback = frameCallbacks.get(id);
    frameCallbacks.delete(id);
    callback?.(frameTime);
  }

  window.requestAnimationFrame = (callback) => {
    const id = nextRealFrame(() => runCallback(id));
    frameCallbacks.set(id, callback);
    return id;
  };

  const sleep = (milliseconds) => new Promise((wake) => setTimeout(wake, milliseconds));

  async function runFrame(time) {
    frameTime = time;
    [...frameCallbacks.keys()].forEach(runCallback);
    await sleep(0);
  }

  async function find(selector) {
    for (let tries = 0; tries < 1200; tries++) {
      const element = document.querySelector(selector);
      if (element) return element;
      await sleep(50);
    }
    throw new Error(`nothing matches ${selector}`);
  }

  const keyEvent = (key, code) => (isDown) => new KeyboardEvent(isDown ? "keydown" : "keyup", { key, code, bubbles: true });
  const events = {
    space: keyEvent(" ", "Space"),
    enter: keyEvent("Enter", "Enter"),
    mouse: (isDown) => new PointerEvent(isDown ? "pointerdown" : "pointerup", { pointerId: 1, bubbles: true }),
  };

  function sendEvent(device, isDown, time) {
    const event = Object.defineProperty(events[device](isDown), "timeStamp", { value: time });
    document.querySelector("#hold")?.dispatchEvent(event);
  }

  async function setButton(device, isDown, time) {
    sendEvent(device, isDown, time);
    await sleep(0);
  }

  async function pixelsOf(png) {
    const bitmap = await createImageBitmap(new Blob([Uint8Array.from(atob(png), (byte) => byte.charCodeAt(0))]));
    const context = new OffscreenCanvas(bitmap.width, bitmap.height).getContext("2d");
    context.drawImage(bitmap, 0, 0);
    return context.getImageData(0, 0, bitmap.width, bitmap.height);
  }

  const colorAt = (pixels, { x, y }) => {
    const at = 4 * (Math.round(y) * pixels.width + Math.round(x));
    return [...pixels.data.slice(at, at + 3)];
  };

  const areAlike = (one, other) => one.every((level, i) => level === other[i]);
  const areFarApart = (one, other) => one.some((level, i) => Math.abs(level - other[i]) > 50);

  // A row is light dough, and an upright is brown.
  function doughOf([red, green, blue]) {
    if (red > 220 && green > 180) return "o";
    return red > green + 30 && green > blue + 20 && green > 70 ? "." : "?";
  }

  // Reads each crossing at four points, and goes by three of them, since one may be a fleck.
  function chartOf(width, element, centerOf, reach, markAt) {
    const toScreen = element.getScreenCTM();
    const positions = [...Array(width).keys()];
    const crossing = (row, column) => {
      const marks = [[-1, -1], [-1, 1], [1, -1], [1, 1]].map(([right, down]) =>
        markAt(new DOMPoint(centerOf(column) + right * reach, centerOf(row) + down * reach).matrixTransform(toScreen)),
      );
      return marks.find((mark) => marks.filter((other) => other === mark).length >= 3) ?? "?";
    };
    return positions.map((row) => positions.map((column) => crossing(row, column)).join("")).join(" ");
  }

  window.player = {
    async click(selector) {
      (await find(selector)).click();
      await sleep(0);
    },

    // The time from a click until its result has been drawn.
    async timeClick(selector) {
      const element = await find(selector);
      const start = performance.now();
      element.click();
      await new Promise(nextRealFrame);
      return performance.now() - start;
    },

    async drawOnBoard(overs) {
      const size = await find(".tools select");
      size.value = Math.sqrt(overs.length);
      size.dispatchEvent(new Event("change", { bubbles: true }));
      for (const [at, isOver] of overs.entries()) {
        await sleep(0);
        const crossing = await find(`#crossing-${at}`);
        if (crossing.classList.contains("over") !== isOver) crossing.click();
      }
    },

    texts: (selector) => [...document.querySelectorAll(selector)].map((element) => element.textContent),

    attributes: (selector, name) => [...document.querySelectorAll(selector)].map((element) => element.getAttribute(name)),

    async centerOf(selector) {
      const { x, y, width, height } = (await find(selector)).getBoundingClientRect();
      return { x: x + width / 2, y: y + height / 2 };
    },

    async waitFor(selector) {
      await find(selector);
    },

    // Ends the steam and the like. A falling strip is left alone, since it should be gone by itself.
    settle() {
      for (const animation of document.getAnimations()) {
        if (!animation.effect.target.closest(".dropped")) animation.finish();
      }
    },

    setStyle(selector, property, value) {
      for (const element of document.querySelectorAll(selector)) element.style[property] = value;
    },

    addStyle(rules) {
      const sheet = new CSSStyleSheet();
      sheet.replaceSync(rules);
      document.adoptedStyleSheets.push(sheet);
    },

    // How far right the picture has any green, even a faint one, or null if it has none.
    async rightmostGreenIn(png) {
      const { data, width, height } = await pixelsOf(png);
      for (let x = width - 1; x >= 0; x--) {
        for (let at = 4 * x; at < 4 * width * height; at += 4 * width) {
          if (data[at + 1] > Math.max(data[at], data[at + 2]) + 30) return x;
        }
      }
      return null;
    },

    // A crossing is "-" if it looks just as it does in `bare`, a picture with no lattice.
    async latticeIn(png, bare, width) {
      const [pixels, barePixels] = [await pixelsOf(png), await pixelsOf(bare)];
      return chartOf(width, document.querySelector(".pastry"), (position) => (position - (width - 1) / 2) * 100, 22, (point) =>
        areAlike(colorAt(pixels, point), colorAt(barePixels, point)) ? "-" : doughOf(colorAt(pixels, point)),
      );
    },

    async swatchIn(png, width) {
      const pixels = await pixelsOf(png);
      return chartOf(width, document.querySelector(".lesson .swatch"), (position) => position * 10 + 5, 1.5, (point) =>
        doughOf(colorAt(pixels, point)),
      );
    },

    // Reads each crossing a little off its middle, to miss the fold and any hatching.
    async boardIn(png, width) {
      const pixels = await pixelsOf(png);
      const marks = [...document.querySelectorAll(".crossing")].map((crossing) => {
        const { x, y, width, height } = crossing.getBoundingClientRect();
        return doughOf(colorAt(pixels, { x: x + (width * 3) / 8, y: y + (height * 3) / 8 }));
      });
      return marks.join("").match(new RegExp(`.{${width}}`, "g")).join(" ");
    },

    async differingCount(png, otherPng) {
      const [one, other] = [await pixelsOf(png), await pixelsOf(otherPng)];
      let count = 0;
      for (let y = 0; y < one.height; y++) {
        for (let x = 0; x < one.width; x++) {
          if (!areAlike(colorAt(one, { x, y }), colorAt(other, { x, y }))) count++;
        }
      }
      return count;
    },

    // Those of these elements in which at least this share of the pixels plainly differ.
    async plainlyDiffering(png, otherPng, selector, share) {
      const [one, other] = [await pixelsOf(png), await pixelsOf(otherPng)];
      return [...document.querySelectorAll(selector)].filter((element) => {
        const { left, right, top, bottom, width, height } = element.getBoundingClientRect();
        let count = 0;
        for (let y = Math.round(top); y < Math.round(bottom); y++) {
          for (let x = Math.round(left); x < Math.round(right); x++) {
            if (areFarApart(colorAt(one, { x, y }), colorAt(other, { x, y }))) count++;
          }
        }
        return count >= share * width * height;
      }).map((element) => element.dataset.crossing ?? element.textContent);
    },

    focus: (selector) => document.querySelector(selector).focus({ focusVisible: true }),

    removeClasses(...names) {
      for (const element of document.querySelectorAll("*")) element.classList.remove(...names);
    },

    // Starts the strips, and plays each change of the button at its time from then, with a frame every 97 ms.
    async play(device, changes) {
      await find("#hold");
      const start = frameTime;
      await setButton(device, true, start);
      await setButton(device, false, start);
      for (const { time, isDown } of changes) {
        while (frameTime + 97 < start + time) await runFrame(frameTime + 97);
        await setButton(device, isDown, start + time);
      }
    },

    // All but stops each CSS animation as it begins. Pausing it or slowing the page's timeline wouldn't
    // do, since Chromium then paints it by other means, and not always in the same place.
    slowAnimations() {
      new MutationObserver(() => {
        for (const animation of document.getAnimations()) animation.playbackRate = 1e-5;
      }).observe(document.body, { subtree: true, childList: true, attributes: true });
    },

    // Moves the game and its slowed animations on together.
    async pass(time) {
      for (let left = time; left > 0; left -= 100) {
        const step = Math.min(left, 100);
        for (const animation of document.getAnimations()) animation.currentTime += step;
        await runFrame(frameTime + step);
      }
    },

    // Taps every 400 ms for this long. The page hears it all at once, as it does after a stall.
    async tapThroughStall(device, length) {
      for (let time = 0; time < length; time += 400) {
        sendEvent(device, true, frameTime + time);
        sendEvent(device, false, frameTime + time + 200);
      }
      await runFrame(frameTime + length);
    },
  };
})();
