// A block of flats, painted in a scheme's colors.
import colors
import ../../share/scheme { Design, Paint, Paints }

pub fn color_of(paint: Paint) -> colors.Color {
  colors.parse(paint) else panic("a Paint is a hex color")
}

// The picture's words are beside it wherever it's drawn, so screen readers skip it.
pub view Facade(paints: Paints) {
  (trim, doors) = (color_of(paints.trim), color_of(paints.doors))

  <svg class="facade" viewBox="0 0 320 220" aria-hidden="true">
    <Street/>
    <rect x="218" y="16" width="16" height="16" fill="{color_of(paints.base)}"/>
    <rect class="walls" x="56" y="34" width="208" height="118" fill="{color_of(paints.walls)}"/>
    <rect class="base" x="56" y="152" width="208" height="48" fill="{color_of(paints.base)}"/>
    <path d="M56 37h208v3H56zM56 154h208v2H56z" fill="#0002"/>
    <path class="trim" d="M50 29h220v8H50zM54 150h212v4H54zM142 163h36v37h-36z" fill="{trim}"/>
    for y in [48, 82, 116, 165] {
      for x in [70, 108, 150, 192, 230] if (x, y) != (150, 165) {
        <g transform="translate({x} {y})">
          <path d="M0 0h20v22h2v3H-2v-3h2z" fill="{trim}"/>
          <path d="M2.5 2.5H9V21H2.5zM11 2.5h6.5V21H11z" fill="#46596b"/>
        </g>
      }
    }
    <g class="doors" fill="{doors}">
      <path d="M146 167h13.5v33H146zM160.5 167H174v33h-13.5zM137 159h46v5h-46z"/>
      for y in [63, 97, 131] { <rect x="139" y={y} width="42" height="13" rx="1"/> }
    </g>
    <path d="M149 171h7v12h-7zM164 171h7v12h-7z" fill="#fff6"/>
  </svg>
}

// The same quiet surroundings for every scheme, so that none is flattered.
view Street() {
  <rect width="320" height="220" fill="#dde8ee"/>
  <path d="M0 104h42v96H0zM278 88h42v112h-42z" fill="#ccd8df"/>
  <rect y="200" width="320" height="20" fill="#b9b7b0"/>
  <path d="M27 168h4v34h-4zM291 176h3v26h-3z" fill="#75634f"/>
  <g fill="#86a07a">
    <circle cx="29" cy="156" r="19"/>
    <circle cx="31" cy="137" r="13"/>
    <circle cx="292" cy="168" r="15"/>
  </g>
}

// A scheme's picture, name, description and paints, and then any buttons.
pub view SchemeCard(design: Design, children: view(), ...li) {
  <li class="scheme" ...>
    <Facade paints={design.paints}/>
    <div class="words">
      <h3>{design.name}</h3>
      <p class="muted">{design.description}</p>
      <Swatches paints={design.paints}/>
      children()
    </div>
  </li>
}

pub view Swatches(paints: Paints) {
  <div class="swatches">
    <Swatch label="Walls" paint={paints.walls}/>
    <Swatch label="Base" paint={paints.base}/>
    <Swatch label="Trim" paint={paints.trim}/>
    <Swatch label="Doors" paint={paints.doors}/>
  </div>
}

view Swatch(label: Str, paint: Paint) {
  <span><i style.background-color="{color_of(paint)}"></i>"{label} " <small>{paint}</small></span>
}

// A scheme's name, after a dab of its colors.
pub view Chip(design: Design) {
  <span class="scheme-chip">
    <svg viewBox="0 0 20 20" aria-hidden="true">
      <rect width="20" height="20" fill="{color_of(design.paints.walls)}"/>
      <rect y="13" width="20" height="7" fill="{color_of(design.paints.base)}"/>
      <rect x="7" y="10" width="6" height="10" fill="{color_of(design.paints.doors)}"/>
    </svg>
    {design.name}
  </span>
}
