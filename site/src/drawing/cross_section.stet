// A section across the district, on which the units that are ruled out fade.
import ../rules/unit { Unit }
import ../views/sheet_link { open_without_link }
import ./hatching { Hatched, PeriodKey }
import ./section_shapes { bands, height, width }

pub view CrossSection(units: [Unit], candidates: [Unit]) {
  <figure>
    <svg
      viewBox="0 0 {width} {height}"
      role="img"
      aria-label="A section across the district, with the candidates in color"
    >
      for band in bands(units) key band.unit.code {
        // A click is a shortcut for the unit's link in the list, which the keyboard can reach.
        <g
          class="band"
          role="presentation"
          class.faded={not candidates.has(band.unit)}
          on.click={open_without_link(band.unit)}
        >
          <g transform="rotate(45)"><Hatched unit={band.unit} outline={band.outline()}/></g>
          <polygon points={band.target()} fill="transparent" data-tip={band.unit.name}/>
          <text x={band.crest.x} y={band.crest.y - 10} data-tip={band.unit.name}>
            {band.unit.code}
          </text>
        </g>
      }
    </svg>
    <figcaption>
      <span>
        "From the Hoarstones east to Saltcote, not to scale. Units are tinted by age, and fade as you rule them out."
      </span>
      <PeriodKey/>
    </figcaption>
  </figure>
}
