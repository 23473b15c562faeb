// Plays the page with made-up events, whose times go by the clock in clock.js. For events that the
// browser itself sends, there's ../hands.mjs.
(() => {
  const { frameTime, nextRealFrame, runFrame, sleep } = clock;
  const { find } = elements;

  const keyEvent = (key, code) => (isDown) => new KeyboardEvent(isDown ? "keydown" : "keyup", { key, code, bubbles: true });
  const events = {
    space: keyEvent(" ", "Space"),
    enter: keyEvent("Enter", "Enter"),
    mouse: (isDown) => new PointerEvent(isDown ? "pointerdown" : "pointerup", { pointerId: 1, bubbles: true }),
  };

  function sendEvent(device, isDown, time) {
    const event = Object.defineProperty(events[device](isDown), "timeStamp", { value: time });
    document.querySelector("#hold")?.dispatchEvent(event);
  }

  async function setButton(device, isDown, time) {
    sendEvent(device, isDown, time);
    await sleep(0);
  }

  async function click(selector, words) {
    (await find(selector, words)).click();
    await sleep(0);
  }

  window.player = {
    click,
    clickButton: (words) => click("button", words),

    // The time from a click until its result has been drawn.
    async timeButton(words) {
      const button = await find("button", words);
      const start = performance.now();
      button.click();
      await nextRealFrame();
      return performance.now() - start;
    },

    async drawOnBoard(overs) {
      const size = await find(".tools select");
      size.value = Math.sqrt(overs.length);
      size.dispatchEvent(new Event("change", { bubbles: true }));
      for (const [at, isOver] of overs.entries()) {
        await sleep(0);
        const crossing = await find(`#crossing-${at}`);
        if (crossing.classList.contains("over") !== isOver) crossing.click();
      }
    },

    focus: (selector) => document.querySelector(selector).focus({ focusVisible: true }),

    // Starts the strips, and plays each change of the button at its time from then, with a frame every 97 ms.
    async play(device, changes) {
      await find("#hold");
      const start = frameTime();
      await setButton(device, true, start);
      await setButton(device, false, start);
      for (const { time, isDown } of changes) {
        while (frameTime() + 97 < start + time) await runFrame(frameTime() + 97);
        await setButton(device, isDown, start + time);
      }
    },

    // Taps every 400 ms for this long. The page hears it all at once, as it does after a stall.
    async tapThroughStall(device, length) {
      for (let time = 0; time < length; time += 400) {
        sendEvent(device, true, frameTime() + time);
        sendEvent(device, false, frameTime() + time + 200);
      }
      await runFrame(frameTime() + length);
    },
  };
})();
