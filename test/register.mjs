// What the scripts beside this file put in the register, and read from it.
import { textsOf } from "./page.mjs";

export function station(number, readings, position = "unknown") {
  return { number, label: "", notes: { readings, surface: "fresh" }, position };
}

// Station 3 is open, and is the Sootwell Coal. Station 2 is the Lantern Shale, by position.
export const threeStations = {
  stations: [station(1, ["coarse", "buff"]), station(2, [], "directly_below"), station(3, ["black", "plants"])],
  open_index: 2,
};

// This runs in the page.
export function readRegister() {
  return {
    stations: [...document.querySelectorAll("#stations option")].map((option) => option.value).join(" "),
    open: textsOf("#open-station").join(""),
    ticked: textsOf(".option:not(.untried) input:checked + .name").join(", "),
    units: textsOf(".candidate .code").length,
    advice: textsOf("#advice h2").join(""),
    notice: textsOf(".toast").join(""),
    question: textsOf("dialog").join(""),
    address: location.search,
  };
}
