// What the scripts beside this file put in the register, and read from it.
export function station(number, readings, position = "unknown") {
  return { number, label: "", notes: { readings, surface: "fresh" }, position };
}

// Station 3 is open, and is the Sootwell Coal. Station 2 is the Lantern Shale, by position.
export const threeStations = {
  stations: [station(1, ["coarse", "buff"]), station(2, [], "directly_below"), station(3, ["black", "plants"])],
  open_index: 2,
};

// These two run in the page.
export function click(label) {
  [...document.querySelectorAll("button, .option .name")].find((control) => control.textContent === label).click();
}

export function readRegister() {
  const texts = (selector) => [...document.querySelectorAll(selector)].map((element) => element.textContent);
  return {
    stations: [...document.querySelectorAll("#stations option")].map((option) => option.value).join(" "),
    open: texts("#open-station").join(""),
    ticked: texts(".option:not(.untried) input:checked + .name").join(", "),
    units: texts(".candidate .code").length,
    advice: texts("#advice h2").join(""),
    notice: texts(".toast").join(""),
    question: texts("dialog").join(""),
    address: location.search,
  };
}
