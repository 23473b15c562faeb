// Finds the page's elements, reads them, and restyles them for a picture.
(() => {
  // Waits for the first element that matches, and that shows just these words if any are given.
  async function find(selector, words) {
    for (let tries = 0; tries < 1200; tries++) {
      const element = [...document.querySelectorAll(selector)].find((match) => !words || match.textContent.trim() === words);
      if (element) return element;
      await clock.sleep(50);
    }
    throw new Error(`nothing matches ${selector} ${words ?? ""}`);
  }

  window.elements = {
    find,

    async waitFor(selector) {
      await find(selector);
    },

    texts: (selector) => [...document.querySelectorAll(selector)].map((element) => element.textContent),

    attributes: (selector, name) => [...document.querySelectorAll(selector)].map((element) => element.getAttribute(name)),

    async centerOf(selector) {
      const { x, y, width, height } = (await find(selector)).getBoundingClientRect();
      return { x: x + width / 2, y: y + height / 2 };
    },

    setStyle(selector, property, value) {
      for (const element of document.querySelectorAll(selector)) element.style[property] = value;
    },

    addStyle(rules) {
      const sheet = new CSSStyleSheet();
      sheet.replaceSync(rules);
      document.adoptedStyleSheets.push(sheet);
    },

    removeClasses(...names) {
      for (const element of document.querySelectorAll("*")) element.classList.remove(...names);
    },
  };
})();
