// Sets the times of the page's frames, so that a test can put a press between two of them, however
// slow the machine is. Timers keep real time, and so do CSS animations unless they're slowed.
(() => {
  const nextRealFrame = requestAnimationFrame.bind(window);
  const frameCallbacks = new Map();
  let frameTime = 0;

  function runCallback(id) {
    const callback = frameCallbacks.get(id);
    frameCallbacks.delete(id);
    callback?.(frameTime);
  }

  window.requestAnimationFrame = (callback) => {
    const id = nextRealFrame(() => runCallback(id));
    frameCallbacks.set(id, callback);
    return id;
  };

  const sleep = (milliseconds) => new Promise((wake) => setTimeout(wake, milliseconds));

  async function runFrame(time) {
    frameTime = time;
    [...frameCallbacks.keys()].forEach(runCallback);
    await sleep(0);
  }

  window.clock = {
    sleep,
    runFrame,
    frameTime: () => frameTime,
    nextRealFrame: () => new Promise(nextRealFrame),

    // Ends the steam and the like. A falling strip is left alone, since it should be gone by itself.
    settle() {
      for (const animation of document.getAnimations()) {
        if (!animation.effect.target.closest(".dropped")) animation.finish();
      }
    },

    // All but stops each CSS animation as it begins. Pausing it or slowing the page's timeline wouldn't
    // do, since Chromium then paints it by other means, and not always in the same place.
    slowAnimations() {
      new MutationObserver(() => {
        for (const animation of document.getAnimations()) animation.playbackRate = 1e-5;
      }).observe(document.body, { subtree: true, childList: true, attributes: true });
    },

    // Moves the game and its slowed animations on together.
    async pass(time) {
      for (let left = time; left > 0; left -= 100) {
        const step = Math.min(left, 100);
        for (const animation of document.getAnimations()) animation.currentTime += step;
        await runFrame(frameTime + step);
      }
    },
  };
})();
