// These run in the page, so each can use nothing else from this file.

// Waits for an element, and then may click it, enter text in it, follow a link or fill the storage.
export async function act({ find, click, enter, fragment, fillStorage }) {
  const deadline = Date.now() + 60_000;
  while (!document.querySelector(find)) {
    if (Date.now() > deadline) throw new Error(`${find} never appeared`);
    await new Promise((resolve) => setTimeout(resolve, 20));
  }

  const element = document.querySelector(find);
  if (click) element.click();
  if (fragment) location.hash = fragment;
  for (let size = fillStorage ? 2 ** 22 : 0; size >= 1; size /= 2) {
    try {
      localStorage.setItem(`filler ${size}`, "x".repeat(size));
    } catch {
      // That much didn't fit, and half of it may.
    }
  }

  if (enter) {
    element.value = enter;
    element.dispatchEvent(new Event("input", { bubbles: true }));
    element.dispatchEvent(new Event("change", { bubbles: true }));
  }
}

// Describes each text that shows, apart from a disabled button's. Colors are [red, green, blue].
export function measureTexts(screenWidth) {
  for (const animation of document.getAnimations()) animation.cancel();

  // Painting the colors over each other leaves it to the browser to read and blend them.
  const pixel = new OffscreenCanvas(1, 1).getContext("2d", { willReadFrequently: true });
  function paint(color, opacity) {
    Object.assign(pixel, { fillStyle: color, globalAlpha: opacity }).fillRect(0, 0, 1, 1);
    return [...pixel.getImageData(0, 0, 1, 1).data.slice(0, 3)];
  }

  function textNodes(element) {
    return [...element.childNodes].filter((node) => node.nodeType === Node.TEXT_NODE);
  }

  function ownText(element) {
    if (element.matches("input:not([type=range])")) return element.value;
    return textNodes(element).map((node) => node.data).join("").trim();
  }

  function kindOf(element) {
    if (element.matches(".size strong")) return "number";
    if (element.closest(".rollout, .to-rollout")) return "rollout";
    if (element.matches(".room, .assumes")) return "room";
    return element.matches(".reason, .no-size") ? "sentence" : "other";
  }

  // Gives the place where each digit is drawn, in the order that they're written.
  function digitBoxes(element) {
    return textNodes(element).flatMap((node) => [...node.data.matchAll(/\d/g)].map(({ index }) => {
      const range = new Range();
      range.setStart(node, index);
      range.setEnd(node, index + 1);
      return range.getBoundingClientRect();
    }));
  }

  const isAfter = (box, earlier) => box.top > earlier.top + 1 || box.left > earlier.left;

  function measure(element) {
    const layers = [];
    for (let at = element; at; at = at.parentElement) layers.unshift(getComputedStyle(at));

    let paper = paint("white", 1), opacity = 1;
    for (const layer of layers) {
      opacity *= Number(layer.opacity);
      paper = paint(layer.backgroundColor, opacity);
    }

    const style = layers.at(-1);
    const { left, right } = element.getBoundingClientRect();
    return {
      words: ownText(element),
      kind: kindOf(element),
      size: parseFloat(style.fontSize),
      weight: Number(style.fontWeight),
      paper,
      ink: paint(style.color, opacity),
      isPlain: layers.every((layer) => layer.backgroundImage === "none" && layer.filter === "none"),
      isInOrder: digitBoxes(element).every((box, at, all) => at === 0 || isAfter(box, all[at - 1])),
      fits: left >= 0 && right <= screenWidth && element.scrollWidth <= element.clientWidth + 1,
    };
  }

  // Text that's only for screen readers is a pixel wide.
  return [...document.body.querySelectorAll("*")]
    .filter((element) => ownText(element) && element.getBoundingClientRect().width > 1)
    .filter((element) => !element.closest(":disabled"))
    .map(measure);
}
