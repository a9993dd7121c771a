// A picture of the envelope as it should be handed over, with the inner one and its notes behind.
import ../rules/amounts { Yen }
import ../rules/customs { Occasion }
import ../rules/etiquette { Knot, formal_amount, notes_for }
import ../rules/glyphs { Glyph, spell }

const max_notes_drawn = 10

pub view Envelope(occasion: Occasion, amount: Yen?) {
  live wrapping = etiquette.wrapping(occasion)
  live inside = amount.map(it => ", and inside it {spell(formal_amount(it))}") else ""

  <svg
    class="envelope"
    viewBox="0 0 300 290"
    role="img"
    aria-label="An envelope marked {spell(@wrapping.inscription)}{@inside}"
    data-cord={@wrapping.cord}
  >
    if amount is some(sum) { <Inner amount={sum}/> }
    <g transform="translate(92 148) rotate(-3)">
      <rect class="paper" x="-75" y="-128" width="150" height="256" rx="2"/>
      <path class="fold" d="M-75 -128H-59V128H-75Z"/>
      <path class="trim" d="M-59 -128V128"/>
      if occasion.mood == :celebration { <Noshi/> }
      if occasion.mood == :condolence { <Lotus/> }
      <Column
        class="inscription"
        glyphs={@wrapping.inscription}
        top={-114.0}
        height={108.0}
        largest={54.0}
      />
      <Cords knot={@wrapping.knot}/>
    </g>
  </svg>
}

view Inner(amount: Yen) {
  live values =
    notes_for(amount).flat_map(it => List.filled(min(it.count, max_notes_drawn), it.value))
  live drawn = @values[..min(@values.size, max_notes_drawn)]

  <g transform="translate(218 170) rotate(6)">
    for i, value in @drawn key i {
      <g
        class="note"
        data-value="{value}"
        transform="rotate({3.4 * (F64(i) - F64(@drawn.size - 1) / 2.0)} 0 30)"
      >
        <rect x="-38" y="-146" width="76" height="150" rx="1.5"/>
        <rect x="-32" y="-140" width="64" height="138" rx="6"/>
        <circle cy="-116" r="13"/>
      </g>
    }
    <rect class="paper" x="-56" y="-100" width="112" height="204" rx="2"/>
    <Column class="sum" glyphs={formal_amount(amount)} top={-84.0} height={172.0} largest={32.0}/>
  </g>
}

// Characters from top to bottom, as large as there is room for.
view Column(glyphs: List<Glyph>, top: F64, height: F64, largest: F64, ...g) {
  live size = min(largest, height / F64(glyphs.size))
  live start = top + (height - @size * F64(glyphs.size)) / 2.0

  <g ...>
    for i, glyph in glyphs key i {
      <path
        class="ink"
        d={glyph.strokes}
        transform="translate(0 {@start + @size * F64(i)}) scale({@size / 108.0}) translate(-50 4)"
      />
    }
  </g>
}

// The two halves of the knot mirror each other, and the darker cord is always on the right.
view Cords(knot: Knot) {
  <g transform="translate(0 38)" data-knot={knot}>
    <g class="left" transform="scale(-1 1)"><Cord knot={knot}/></g>
    <g class="right"><Cord knot={knot}/></g>
  </g>
}

// Lines of four widths, one over another, look like three strands side by side.
view Cord(knot: Knot) {
  for layer in 1..=4 {
    <path class="strand layer-{layer}" d={cord_path(knot)}/>
  }
}

table cord_path(knot: Knot) -> Literal {
  :bow   => "M75 0H0C14 -36 58 -34 46 -14C38 -3 14 -4 0 0C6 12 16 30 28 48"
  :fixed => "M75 0H38C20 0 14 24 -8 24C-34 24 -38 -5 -18 -4C2 -2 28 -10 46 -38"
}

// The folded ornament in the corner, which only a celebration has.
view Noshi() {
  <g transform="translate(52 -96)">
    <path class="noshi" d="M0 -22L12 -12L5 26H-5L-12 -12Z"/>
    <path class="noshi-fold" d="M-12 -12L3 2L5 26H-5ZM12 -12L-1 2L-5 26H5Z"/>
    <path class="abalone" d="M0 -17V31M-7 12H7"/>
  </g>
}

view Lotus() {
  <path
    class="lotus"
    transform="translate(0 112)"
    d="M0 0C-14 -12 -10 -28 0 -38C10 -28 14 -12 0 0C-18 -2 -28 -14 -28 -30C-14 -26 -6 -16 0 0C6 -16 14 -26 28 -30C28 -14 18 -2 0 0C-16 6 -32 2 -42 -10M0 0C16 6 32 2 42 -10"
  />
}
