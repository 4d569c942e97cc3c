// A lid as it's painted, and the same marks as a line of text.
import ../rules/lid { Lid, Slot }
import ../rules/marks { Mark }

// Each sorter looks for one color: red for a station, blue for a round, and green for a door.
pub type Paint = red | blue | green | black

pub table paint_of(slot: Slot) -> Paint {
  :home_station or :office_station => :red
  :home_round or :office_round     => :blue
  :home or :office                 => :green
  :tin                             => :black
}

// The middle of each mark, and the height of its letters.
table place_of(slot: Slot) -> (Int, Int, Int) {
  :home_station   => (36, 32, 14)
  :home_round     => (61, 32, 14)
  :home           => (85, 32, 14)
  :office_station => (60, 61, 30)
  :office_round   => (35, 87, 14)
  :office         => (60, 87, 14)
  :tin            => (85, 87, 14)
}

// The `lit` marks stand out, and the others fade.
pub view LidArt(lid: Lid?, lit: List<Slot> = []) {
  <svg
    class="lid"
    class.has-lit={not lit.is_empty()}
    viewBox="0 0 120 120"
    role="img"
    aria-label={if lid is some(painted) { "Lid {painted.code()}" } else { "A bare lid" }}
  >
    <circle class="groove" cx="60" cy="60" r="54.5"/>
    <circle class="shine" cx="60" cy="60" r="53"/>
    if lid is some(painted) {
      <path class="stroke" d="M22 44.5Q60 42 98 44.5"/>
      for slot in Slot.all {
        <PaintedMark mark={painted.mark(slot)} slot={slot} is_lit={lit.has(slot)}/>
      }
    }
  </svg>
}

view PaintedMark(mark: Mark, slot: Slot, is_lit: Bool) {
  (x, y, height) = place_of(slot)

  // A mark of more than two letters shrinks to the width of two.
  size = height * 2 / max(mark.char_count(), 2)

  <g class="paint-{paint_of(slot).name}" class.lit={is_lit}>
    if is_lit {
      <ellipse cx={x} cy={y} rx={height * 5 / 6 + 1} ry={height / 2 + 2}/>
    }
    <text x={x} y={y} font-size={size}>{mark}</text>
  </g>
}

// With no room for one line, it breaks after a sign, which shows that there's more to come.
pub view Code(lid: Lid?, lit: List<Slot> = []) {
  if lid is some(painted) {
    <span class="code">
      for slot in Slot.all {
        if slot is not :home_station {
          <i class.slash={slot is :office_station}>
            if slot is :office_station { "/" } else { "-" }
          </i>
          <wbr/>
        }
        <b class="paint-{paint_of(slot).name}" class.lit={lit.has(slot)}>{painted.mark(slot)}</b>
      }
    </span>
  } else {
    <span class="muted">"No code yet"</span>
  }
}

// One mark by itself, beside the name of what it stands for.
pub view Chip(mark: Str, paint: Paint) { <b class="mark paint-{paint.name}">{mark}</b> }
