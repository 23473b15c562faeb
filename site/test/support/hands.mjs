// Works keys, the mouse and a finger through the browser, which decides what events the page gets.
const keys = {
  Space: { key: " ", windowsVirtualKeyCode: 32 },
  Enter: { key: "Enter", windowsVirtualKeyCode: 13 },
  NumpadEnter: { key: "Enter", windowsVirtualKeyCode: 13 },
  ShiftLeft: { key: "Shift", windowsVirtualKeyCode: 16 },
  KeyA: { key: "a", windowsVirtualKeyCode: 65 },
};

const mouseBits = { left: 1, right: 2, middle: 4 };
const shiftBit = 8;

// Returns a function that puts one input down or up, at `home` unless it's given another point.
export function handsOn(page, home) {
  const down = new Set();
  return (input, isDown, point = home) => {
    if (isDown) down.add(input);
    else down.delete(input);

    const modifiers = down.has("ShiftLeft") ? shiftBit : 0;
    if (input in keys) {
      return page.input("dispatchKeyEvent", { type: isDown ? "keyDown" : "keyUp", code: input, modifiers, ...keys[input] });
    }

    if (input === "finger") {
      return page.input("dispatchTouchEvent", { type: isDown ? "touchStart" : "touchEnd", modifiers, touchPoints: isDown ? [point] : [] });
    }

    const buttons = [...down].reduce((bits, other) => bits | (mouseBits[other] ?? 0), 0);
    const type = isDown ? "mousePressed" : "mouseReleased";
    return page.input("dispatchMouseEvent", { type, ...point, button: input, buttons, modifiers, clickCount: 1 });
  };
}
