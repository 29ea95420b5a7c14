// The survey's conventions: a tint for each period, and a hatching for each kind of rock.
import ../rules/unit { Period, Rock, Unit }

table tint(period: Period) -> Literal {
  :permian       => "#edb79c"
  :carboniferous => "#a9c9d8"
  :devonian      => "#e6cf8e"
  :silurian      => "#b7d3ab"
  :ordovician    => "#cdbbd9"
}

// Each of these paths repeats on a tile that's 24 by 16.
table hatch(rock: Rock) -> Literal {
  :mudstone     => "M2 4h6M14 12h6"
  :shale        => "M1 2h9m3 0h9M0 6h4m3 0h9m3 0h5M1 10h9m3 0h9M0 14h4m3 0h9m3 0h5"
  :slate        => "M0 4h24M0 12h24M3 7l4-6M6 7l4-6M15 15l4-6M18 15l4-6"
  :siltstone    => "M1 4h9m5 0h.4m4 0h.4M3 12h.4m4 0h.4M13 12h9"
  :sandstone    => "M2 3h.4M10 2h.4M18 4h.4M6 8h.4M14 7h.4M22 9h.4M2 13h.4M10 12h.4M17 14h.4"
  :grit         => "M4 3h1v1h-1zM15 11h1v1h-1zM12 4h.4M20 3h.4M3 12h.4M9 10h.4M22 13h.4"
  :conglomerate => "M2 5a4 3 0 1 0 0-.1M14 12a3 2 0 1 0 0-.1M17 4h.4M7 13h.4M22 7h.4"
  :breccia      => "M2 7l3-6 5 5zM14 9l8 1-5 5zM17 3h.4M7 12h.4"
  :limestone    => "M0 .5h24M0 8.5h24M6 .5v8M18 8.5v8"
  :dolostone    => "M0 .5h24M0 8.5h24M9 .5l-5 8M21 8.5l-5 8"
  :chert        => "M3 6l3-4 3 4zM5 5h2M15 14l3-4 3 4zM17 13h2M13 4h9M1 12h9"
  :coal         => "M0 1h24v1h-24v1h24v1h-24v1h24v1h-24v1h24M0 9h24v1h-24v1h24v1h-24v1h24v1h-24v1h24"
  :lava         => "M3 2l3 5 3-5M15 10l3 5 3-5"
  :tuff         => "M4 6l2-3 2 3M16 14l2-3 2 3M15 4h.4M20 5h.4M3 12h.4M8 13h.4"
  :quartzite    => "M4 2l4 4m0-4l-4 4M16 10l4 4m0-4l-4 4M18 4h.4M6 12h.4"
}

// A style can't have a hole inside a url(), so each one is written out.
table hatch_fill(rock: Rock) -> Literal {
  :mudstone     => "url(#hatch-mudstone)"
  :shale        => "url(#hatch-shale)"
  :slate        => "url(#hatch-slate)"
  :siltstone    => "url(#hatch-siltstone)"
  :sandstone    => "url(#hatch-sandstone)"
  :grit         => "url(#hatch-grit)"
  :conglomerate => "url(#hatch-conglomerate)"
  :breccia      => "url(#hatch-breccia)"
  :limestone    => "url(#hatch-limestone)"
  :dolostone    => "url(#hatch-dolostone)"
  :chert        => "url(#hatch-chert)"
  :coal         => "url(#hatch-coal)"
  :lava         => "url(#hatch-lava)"
  :tuff         => "url(#hatch-tuff)"
  :quartzite    => "url(#hatch-quartzite)"
}

// The page draws this once, and every drawing refers to it.
pub view Hatchings() {
  <svg width="0" height="0" style.position="absolute" aria-hidden="true">
    for rock in Rock.all {
      <pattern id="hatch-{rock.name}" width="24" height="16" patternUnits="userSpaceOnUse">
        <path d={hatch(rock)} class="hatch"/>
      </pattern>
    }
  </svg>
}

// Fills an outline with a unit's tint and hatching.
pub view Hatched(unit: Unit, outline: Str) {
  <path d={outline} fill={tint(unit.period)}/>
  <path d={outline} fill={hatch_fill(unit.rock)} class="outline"/>
}

pub view Swatch(unit: Unit) {
  <svg class="swatch" viewBox="0 0 49 33" aria-hidden="true">
    <Hatched unit={unit} outline="M.5 .5h48v32h-48z"/>
  </svg>
}

pub view PeriodKey() {
  <ul class="period-key">
    for period in reverse Period.all {
      <li><span style.background-color={tint(period)}></span>{period.label}</li>
    }
  </ul>
}
