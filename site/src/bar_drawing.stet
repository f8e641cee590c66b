// Draws a kind of work as a bar that's divided among the people who did it.
import ../../share/bar { Bar }
import ../../share/chart { are_workers_named, Chart }
import ../../share/hours { Hours, in_words }
import ../../share/percent { percent }

// The member whom the pointer is on. Their pieces stand out in every bar.
var pointed_at: Text? = none

pub fn point_at(take member_id: Text?) { @pointed_at = member_id }

// One member's piece of a bar. `start` is the hours that are drawn before it.
pub data Piece {
  key member_id: Text,
  name: Text,
  hours: Hours,
  is_away: Bool,
  is_mainstay: Bool,
  start: Hours = 0,
}

// The largest comes first, so it crosses the halfway mark just when the work is fragile. Those who
// are away go last, so that the bar is seen to shrink.
pub fn pieces_of(bar: Bar, chart: Chart, absent: Set<Text>) -> List<Piece> {
  proved require are_workers_named(bar, chart.members)

  mainstay = bar.rests_on()
  var pieces = bar.hours.map((member_id, hours) => {
    Piece {
      member_id,
      name: chart.member(member_id).name,
      hours,
      is_away: absent.has(member_id),
      is_mainstay: mainstay == member_id,
    }
  })

  pieces.sort_by(piece => (piece.is_away, -piece.hours.units, piece.name[..]))
  var drawn: Hours = 0
  for edit piece in pieces {
    piece.start = drawn
    drawn += piece.hours
  }

  pieces
}

// With `has_tab_stops`, the keyboard can show each piece's tooltip. That's for a bar with no table.
pub view BarDrawing(pieces: [Piece], label: Str, has_tab_stops: Bool = false) {
  live total = pieces.sum(piece => piece.hours)

  if pieces.is_empty() {
    <p class="bar no-hours">"No hours reported"</p>
    return
  }

  <ul class="bar" aria-label={label}>
    for piece in pieces {
      who = if piece.is_away { "{piece.name} (away)" } else { copy piece.name }
      description = "{who}: {in_words(piece.hours)}, {percent(piece.hours, @total)}"
      <li
        class="piece"
        class.mainstay={piece.is_mainstay}
        class.away={piece.is_away}
        class.pointed-at={@pointed_at == piece.member_id}
        style.inset-inline-start="{length(piece.start, @total)}%"
        style.width="{length(piece.hours, @total)}%"
        tabindex={if has_tab_stops { 0 }}
        aria-label={description}
        data-tip="{description}"
        on.pointerenter={point_at(piece.member_id)}
        on.pointerleave={point_at(none)}
      >
        <span class="who">{piece.name}</span>
        <span class="share">{percent(piece.hours, @total)}</span>
      </li>
    }
  </ul>
}

// As a percentage of the bar's length, to two places.
fn length(hours: Hours, total: Hours) -> F64 { F64(hours.units * 10_000 / total.units) / 100.0 }
