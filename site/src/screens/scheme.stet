// How to read a lid, and the alphabet for each of its marks.
import icons { Icon }
import ../forms/editor
import ../layout { Layout }
import ../parts/lid_art { Chip, Code, LidArt }
import ../rules/lid { Half, Lid, Slot }
import ../rules/scheme { Kind, Scheme }
import ../state
import ../words
import ./backups { Backups }

table slot_of(kind: Kind) -> Slot {
  :station      => :office_station
  :home_round   => :home_round
  :home         => :home
  :office_round => :office_round
  :office       => :office
  :tin          => :tin
}

table purpose(kind: Kind) -> Str {
  :station      => "Read on every platform: the large one going out, and the small one coming back."
  :home_round   => "Read in the home station's yard, coming back."
  :home         => "Read along the home round, coming back."
  :office_round => "Read in the office station's yard."
  :office       => "Read along the office round."
  :tin          => "Read in the office's lobby."
}

// A made-up lid, as the scheme would mark it today.
fn specimen(scheme: Scheme) -> Lid {
  first_station = scheme.alphabet(:station).first_free("Andheri", [])
  Lid {
    home: Half {
      station: first_station,
      round: scheme.alphabet(:home_round).first_free("Versova", []),
      door: scheme.alphabet(:home).first_free("Sea Breeze", []),
    },
    office: Half {
      station: scheme.alphabet(:station).first_free("Church Gate", [first_station]),
      round: scheme.alphabet(:office_round).first_free("Nariman Point", []),
      door: scheme.alphabet(:office).first_free("Express Towers", []),
    },
    tin: scheme.alphabet(:tin).first_free("Asha Joshi", []),
  }
}

view SchemeScreen() at "/scheme" in Layout {
  var pointed_at: Kind? = none
  live lid = specimen(state.book.scheme)
  live lit: List<Slot> = match @pointed_at {
    none => []
    some(:station) => [:home_station, :office_station]
    some(kind) => [slot_of(kind)]
  }

  <title>"Marking scheme"</title>
  <header>
    <hgroup>
      <h1>"Marking scheme"</h1>
      <p>
        "Below the line is the way to the office, and above it is the way home. Any one mark can also be picked by hand, where its station, round or door is edited."
      </p>
    </hgroup>
  </header>
  <div class="scheme">
    <figure>
      <LidArt lid={@lid} lit={@lit}/><figcaption><Code lid={@lid} lit={@lit}/></figcaption>
    </figure>
    <ul class="list" on.pointerleave={@pointed_at = none}>
      for kind in Kind.all {
        <li
          on.pointerenter={@pointed_at = kind}
          on.focusin={@pointed_at = kind}
          on.focusout={@pointed_at = none}
        >
          <Chip mark={@lid.mark(slot_of(kind))} paint={lid_art.paint_of(slot_of(kind))}/>
          <div class="kind"><strong>{kind.label}</strong><small>{purpose(kind)}</small></div>
          <button
            class="small"
            aria-label="Change marks for {kind.label}"
            on.click={editor.open(:alphabet(kind))}
          >
            {words.describe_alphabet(state.book.scheme.alphabet(kind))}<Icon name={icons.pencil}/>
          </button>
        </li>
      }
    </ul>
  </div>
  <Backups/>
}
