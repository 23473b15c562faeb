// Works the keyboard and the mouse through the browser, which decides what events the page gets.
const keys = {
  Enter: { key: "Enter", windowsVirtualKeyCode: 13 },
  NumpadEnter: { key: "Enter", windowsVirtualKeyCode: 13 },
};

const mouseBits = { left: 1, right: 2 };

// Returns a function that puts one input down or up, with the mouse at `point`.
export function handsOn(page, point) {
  const down = new Set();
  return (input, isDown) => {
    if (isDown) down.add(input);
    else down.delete(input);

    if (input in keys) {
      return page.input("dispatchKeyEvent", { type: isDown ? "keyDown" : "keyUp", code: input, ...keys[input] });
    }

    const buttons = [...down].reduce((bits, other) => bits | (mouseBits[other] ?? 0), 0);
    const type = isDown ? "mousePressed" : "mouseReleased";
    return page.input("dispatchMouseEvent", { type, ...point, button: input, buttons, clickCount: 1 });
  };
}
