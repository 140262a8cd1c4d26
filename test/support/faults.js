// Runs in the page, and gives a list of what's wrong with its layout.
(() => {
  const shown = selector => [...document.querySelectorAll(selector)].filter(it => it.checkVisibility());
  const box = element => element.getBoundingClientRect();
  const whole = new DOMRect(0, 0, innerWidth, innerHeight);
  const isWithin = (a, b) => a.left >= b.left && a.right <= b.right && a.top >= b.top && a.bottom <= b.bottom;
  const overlap = (a, b) => a.left < b.right && b.left < a.right && a.top < b.bottom && b.top < a.bottom;
  const faults = [];

  const textBox = element => {
    const range = document.createRange();
    range.selectNodeContents(element);
    return range.getBoundingClientRect();
  };

  // A heading fits on one line, and other text averages at least three words to a line.
  const isOrdinary = element => {
    const lines = Math.round(textBox(element).height / parseFloat(getComputedStyle(element).lineHeight));
    return lines <= Math.max(1, Math.ceil(element.textContent.split(" ").length / 3));
  };

  const panels = shown(".panel:not(.no-gpu)");
  if (panels.length < 4) faults.push("a panel is missing");
  for (const [k, panel] of panels.entries()) {
    if (!isWithin(box(panel), whole)) faults.push(`${panel.className} leaves the window`);
    for (const other of panels.slice(0, k)) {
      if (overlap(box(panel), box(other))) faults.push(`${panel.className} overlaps ${other.className}`);
    }
  }

  for (const text of shown(".title :is(h1, p, li)")) {
    if (!isWithin(textBox(text), box(text.closest(".title")))) faults.push("words run out of the title");
    if (!isOrdinary(text)) faults.push("the title's lines are too short");
  }

  // The camera keeps a door or an ant in the clearing. A door's wedges span just under 22.7% of the
  // window's shorter side, which is twice `gauge_end` (art/doorway.stet) over `visiting_span`
  // (session.stet).
  const clearing = box(document.querySelector("#clearing"));
  const share = Math.min(clearing.width, clearing.height) / Math.min(innerWidth, innerHeight);
  const isVisiting = shown(".inspector, .ant").length > 0;
  if (isVisiting && share < 0.227) faults.push("the clearing is too small");

  for (const message of shown(".toast")) {
    const at = box(message);
    if (!isWithin(at, whole) || !isWithin(at, box(message.parentNode))) faults.push("a message is cut off");
    if (![...message.children].every(part => isWithin(box(part), at))) faults.push("a message spills");
    if (!isOrdinary(message.firstElementChild)) faults.push("a message's lines are too short");
    if (overlap(at, box(document.querySelector(".take-back")))) faults.push("a message hides taking back");
    if (isVisiting && overlap(at, clearing)) faults.push("a message is in the clearing");
  }

  return [...new Set(faults)];
})()
