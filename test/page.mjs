// These run in the page. browser.mjs sends them along with any code that a script runs there, so that it can call them.
export function textsOf(selector) {
  return [...document.querySelectorAll(selector)].map((element) => element.textContent);
}

export function click(label) {
  [...document.querySelectorAll("button, .option .name")].find((control) => control.textContent === label).click();
}

export function nextFrame() {
  return new Promise((resolve) => requestAnimationFrame(resolve));
}

export function storeTraverse(traverse) {
  localStorage.setItem("traverse", JSON.stringify(traverse));
}
