// Reads screenshots, which are PNGs in base64. The page's elements only say where to look.
(() => {
  async function pixelsOf(png) {
    const bitmap = await createImageBitmap(new Blob([Uint8Array.from(atob(png), (byte) => byte.charCodeAt(0))]));
    const context = new OffscreenCanvas(bitmap.width, bitmap.height).getContext("2d");
    context.drawImage(bitmap, 0, 0);
    return context.getImageData(0, 0, bitmap.width, bitmap.height);
  }

  const colorAt = (pixels, { x, y }) => {
    const at = 4 * (Math.round(y) * pixels.width + Math.round(x));
    return [...pixels.data.slice(at, at + 3)];
  };

  const areAlike = (one, other) => one.every((level, i) => level === other[i]);
  const areFarApart = (one, other) => one.some((level, i) => Math.abs(level - other[i]) > 50);

  // A row is light dough, and an upright is brown.
  function doughOf([red, green, blue]) {
    if (red > 220 && green > 180) return "o";
    return red > green + 30 && green > blue + 20 && green > 70 ? "." : "?";
  }

  // Reads each crossing at four points, and goes by three of them, since one may be a fleck.
  function chartOf(width, element, centerOf, reach, markAt) {
    const toScreen = element.getScreenCTM();
    const positions = [...Array(width).keys()];
    const crossing = (row, column) => {
      const marks = [[-1, -1], [-1, 1], [1, -1], [1, 1]].map(([right, down]) =>
        markAt(new DOMPoint(centerOf(column) + right * reach, centerOf(row) + down * reach).matrixTransform(toScreen)),
      );
      return marks.find((mark) => marks.filter((other) => other === mark).length >= 3) ?? "?";
    };
    return positions.map((row) => positions.map((column) => crossing(row, column)).join("")).join(" ");
  }

  window.pixels = {
    // How far right the picture has any green, even a faint one, or null if it has none.
    async rightmostGreenIn(png) {
      const { data, width, height } = await pixelsOf(png);
      for (let x = width - 1; x >= 0; x--) {
        for (let at = 4 * x; at < 4 * width * height; at += 4 * width) {
          if (data[at + 1] > Math.max(data[at], data[at + 2]) + 30) return x;
        }
      }
      return null;
    },

    // A crossing is "-" if it looks just as it does in `bare`, a picture with no lattice.
    async latticeIn(png, bare, width) {
      const [pixels, barePixels] = [await pixelsOf(png), await pixelsOf(bare)];
      return chartOf(width, document.querySelector(".pastry"), (position) => (position - (width - 1) / 2) * 100, 22, (point) =>
        areAlike(colorAt(pixels, point), colorAt(barePixels, point)) ? "-" : doughOf(colorAt(pixels, point)),
      );
    },

    async swatchIn(png, width) {
      const pixels = await pixelsOf(png);
      return chartOf(width, document.querySelector(".lesson .swatch"), (position) => position * 10 + 5, 1.5, (point) =>
        doughOf(colorAt(pixels, point)),
      );
    },

    // Reads each crossing a little off its middle, to miss the fold and any hatching.
    async boardIn(png, width) {
      const pixels = await pixelsOf(png);
      const marks = [...document.querySelectorAll(".crossing")].map((crossing) => {
        const { x, y, width, height } = crossing.getBoundingClientRect();
        return doughOf(colorAt(pixels, { x: x + (width * 3) / 8, y: y + (height * 3) / 8 }));
      });
      return marks.join("").match(new RegExp(`.{${width}}`, "g")).join(" ");
    },

    async differingCount(png, otherPng) {
      const [one, other] = [await pixelsOf(png), await pixelsOf(otherPng)];
      let count = 0;
      for (let y = 0; y < one.height; y++) {
        for (let x = 0; x < one.width; x++) {
          if (!areAlike(colorAt(one, { x, y }), colorAt(other, { x, y }))) count++;
        }
      }
      return count;
    },

    // Those of these elements in which at least this share of the pixels plainly differ.
    async plainlyDiffering(png, otherPng, selector, share) {
      const [one, other] = [await pixelsOf(png), await pixelsOf(otherPng)];
      return [...document.querySelectorAll(selector)].filter((element) => {
        const { left, right, top, bottom, width, height } = element.getBoundingClientRect();
        let count = 0;
        for (let y = Math.round(top); y < Math.round(bottom); y++) {
          for (let x = Math.round(left); x < Math.round(right); x++) {
            if (areFarApart(colorAt(one, { x, y }), colorAt(other, { x, y }))) count++;
          }
        }
        return count >= share * width * height;
      }).map((element) => element.dataset.crossing ?? element.textContent);
    },
  };
})();
