// When a browser's graphics restart, it wipes each canvas and its pen, and sends "contextrestored".
// This does the same, and expects the same pictures to come back. wiped_canvases.py runs it.
const sleep = (ms) => new Promise((resolve) => setTimeout(resolve, ms));
const all = (selector) => [...document.querySelectorAll(selector)];

async function until(what, condition) {
  for (let tries = 0; !condition(); tries++) {
    if (tries === 300) throw new Error(`It never happened that ${what}.`);
    await sleep(100);
  }
}

async function expectPicturesBack(screen, selector) {
  const pictures = () => all(selector).map((canvas) => canvas.toDataURL());
  const before = pictures();
  for (const canvas of all(selector)) {
    canvas.getContext("2d").reset();
    canvas.dispatchEvent(new Event("contextrestored"));
  }

  await until(`the pictures came back ${screen}`, () => `${pictures()}` === `${before}`);
}

async function check() {
  await until("the page opened", () => all(".paper").length > 0);
  await sleep(1000);
  await expectPicturesBack("on the map", ".paper canvas:first-child");
}

const verdict = await check().then(() => "ok", (error) => error.message);
await fetch("/verdict", { method: "POST", body: verdict });
