// Each address is in the query, so that any static host can serve the page from any folder.
import ./rules/unit { Unit }

pub fn sheet(unit: Unit) -> Href { "?unit={unit.code}" }

pub fn log() -> Href { "?page=log" }

pub fn register() -> Href { "./" }
