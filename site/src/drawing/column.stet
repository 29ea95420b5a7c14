// A sheet's hatched column. The whole succession is drawn to scale on the left, and the unit is
// enlarged beside it, between its neighbors.
import ../district/catalog
import ../links
import ../rules/field_tests { FieldTest }
import ../rules/unit { Contact, Unit }
import ./hatching { Hatched }

const column_top = 10
const column_height = 400
const neighbor_height = 110
const unit_top = column_top + neighbor_height
const unit_base = column_top + column_height - neighbor_height
const strip_left = 48
const strip_right = 72
const block_left = 108
const label_left = 240

// A block's width is a whole number of these, so that a wavy contact ends on a whole wave.
const wave = 15

pub view Column(unit: Unit) {
  <figure>
    <svg viewBox="0 0 385 420" role="group" aria-label="Stratigraphic column">
      <Succession marked={unit}/>
      if catalog.above(unit) is some(younger) {
        <Block class="above" unit={younger} top={column_top} base={unit_top} caption="Above"/>
        <ContactLabel contact={younger.base} y={unit_top}/>
      } else {
        <text class="contact-label" x={label_left} y={unit_top}>"Top removed by erosion"</text>
      }
      <Block class="subject" unit={unit} top={unit_top} base={unit_base} caption="This unit"/>
      <ContactLabel contact={unit.base} y={unit_base}/>
      if catalog.below(unit) is some(older) {
        <Block
          class="below"
          unit={older}
          top={unit_base}
          base={unit_base + neighbor_height}
          caption="Below"
        />
      }
    </svg>
    <figcaption>
      "Left, the district's whole column, to scale. Right, this part of it, not to scale. "
      "A wider block has coarser grains."
    </figcaption>
  </figure>
}

view Succession(marked: Unit) {
  for meters in 0..=catalog.total_meters by 500 {
    <text class="tick" x={strip_left - 8} y={y_at(meters)}>"{meters} m"</text>
    <path class="guide" d="M{strip_left - 5} {y_at(meters)}h5"/>
  }
  for unit in catalog.units {
    (top, base) = span(unit)
    <g stroke-width="0.5">
      <Hatched unit={unit} outline="M{strip_left} {top}H{strip_right}V{base}H{strip_left}z"/>
    </g>
  }

  (from, to) = span(marked)

  <path
    class="guide enlargement"
    d="M{strip_right} {from}L{block_left} {unit_top}V{unit_base}L{strip_right} {to}z"
  />
}

fn y_at(depth: Int) -> F64 {
  (F64(column_top) + F64(column_height * depth) / F64(catalog.total_meters)).round_to(1)
}

fn span(unit: Unit) -> (F64, F64) {
  depth = catalog.meters_above(unit)
  (y_at(depth), y_at(depth + unit.meters))
}

view Block(unit: Unit, top: Int, base: Int, caption: Str, ...g) {
  live width = block_width(unit)
  live roof = catalog.above(unit)?.base else Contact.unconformity
  live top_edge = "M{block_left} {top}{edge(@roof, @width)}"
  live base_edge = edge(unit.base, -@width)
  live middle = (top + base) / 2

  <g ...>
    <g stroke-width="0"><Hatched unit={unit} outline="{@top_edge}V{base}{@base_edge}z"/></g>
    <path class="edge" d="M{block_left} {top}V{base}m{@width} 0V{top}"/>
    <path class="edge top {@roof.name}" d={@top_edge}/>
    <path class="edge base {unit.base.name}" d="M{block_left} {base}{edge(unit.base, @width)}"/>
    <text class="caption" x={label_left} y={@middle - 10}>"{caption} · {unit.meters} m"</text>
    <a href={links.sheet(unit)}>
      <text class="name" x={label_left} y={@middle + 8}>{unit.name}</text>
    </a>
  </g>
}

view ContactLabel(contact: Contact, y: Int) {
  <text class="contact-label" x={label_left} y={y}>{contact.label}</text>
}

fn block_width(unit: Unit) -> Int {
  coarsest = FieldTest.grain.readings().find_last_where(grain => unit.profile.allows(grain))
  wave * (4 + (coarsest else panic("a record allows some reading")))
}

// A negative length runs from right to left.
fn edge(contact: Contact, length: Int) -> Text {
  if contact != :unconformity { return "h{length}" }
  one_wave = if length > 0 { "q3.75 -6 7.5 0t7.5 0" } else { "q-3.75 6 -7.5 0t-7.5 0" }
  one_wave.repeat(length.abs() / wave)
}
