// When a browser's graphics restart, it wipes each canvas and its pen, and sends "contextrestored".
// This does the same, and expects the same pictures to come back. wiped_canvases.py runs it.
const sleep = (ms) => new Promise((resolve) => setTimeout(resolve, ms));
const all = (selector) => [...document.querySelectorAll(selector)];

async function until(what, condition) {
  for (let tries = 0; !condition(); tries++) {
    if (tries === 600) throw new Error(`It never happened that ${what}.`);
    await sleep(100);
  }
}

async function click(label) {
  const find = () => all("button:enabled").find((button) => button.textContent.startsWith(label));
  await until(`"${label}" showed`, find);
  find().click();
}

const pictures = () => `${all("canvas").map((canvas) => canvas.toDataURL())}`;

// Waits for her eyes to finish opening, or whatever else is still moving.
async function stillPictures() {
  for (;;) {
    const before = pictures();
    for (let frame = 0; frame < 5; frame++) await new Promise(requestAnimationFrame);
    if (pictures() === before) return before;
  }
}

async function expectPicturesBack(screen, count) {
  const before = await stillPictures();
  if (all("canvas").length !== count) throw new Error(`There aren't ${count} canvases ${screen}.`);
  for (const canvas of all("canvas")) {
    canvas.getContext("2d").reset();
    canvas.dispatchEvent(new Event("contextrestored"));
  }

  await until(`the pictures came back ${screen}`, () => pictures() === before);
}

async function check() {
  await until("the page opened", () => all(".paper").length > 0);
  await expectPicturesBack("before the ride", 3);

  for (const label of ["Shut your eyes", "Peek", "Pause"]) await click(label);
  await expectPicturesBack("during a peek", 5);

  for (const label of ["Settle down", "Watch the replay"]) await click(label);
  await expectPicturesBack("in the replay", 4);
}

const verdict = await check().then(() => "ok", (error) => error.message);
await fetch("/verdict", { method: "POST", body: verdict });
