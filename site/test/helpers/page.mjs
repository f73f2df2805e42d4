// What the scripts know of the page, and how they work it.

// The race that site/src/screens/known_race.tests calls `fox_finished`.
export const fox = "?race=2027-fox-18-abandon.boar-swim-rescue.duck-push.boar-rescue.frog-ride.boar";

// This is sent to the page as text and runs there, so it can't use anything from outside itself.
export function pageTools() {
  const all = (selector) => [...document.querySelectorAll(selector)];
  const texts = (selector) => all(selector).map((it) => it.textContent);
  const drawn = () => new Promise((done) => requestAnimationFrame(() => setTimeout(done)));

  // Presses the button or link with just this label, and waits until the page has been drawn.
  const press = (label) => {
    all("button, a").find((it) => (it.ariaLabel ?? it.textContent) == label).click();
    return drawn();
  };

  return { all, texts, drawn, press };
}
