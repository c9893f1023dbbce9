// One loading's reactions, on the sketch and in a list under it.
import ../engine/balance { Reaction }
import ../engine/beam { Beam }
import ../engine/response { is_uplift }
import ../sheet/plot { percent, room_at }
import ../sheet/wording { figure, place }
import ./sketch { At }

// A label is drawn only where it clears its neighbours and the edges of the drawing.
pub view Reactions(beam: Beam, reactions: [Reaction]) {
  for reaction in reactions key reaction.x {
    label =
      "{if is_uplift(reaction.force) { "↓" } else { "↑" }} {figure(:reaction, reaction.force)}"
    <At beam={beam} x={reaction.x} class="reaction" class.uplift={is_uplift(reaction.force)}>
      <text
        y="71"
        style.--room={room_at(beam, reaction.x, reactions.map(it => it.x))}
        style.--inset={percent(beam, min(reaction.x, beam.length() - reaction.x))}
        style.--characters={label.char_count()}
      >
        {label}
      </text>
    </At>
  }
}

// This goes under the sketch, and wraps, so it has room for every support at any width.
pub view ReactionList(beam: Beam, reactions: [Reaction]) {
  <div class="reactions">
    <span>"Reactions, kN"</span>
    <ul>
      for reaction in reactions key reaction.x {
        <li class.holds-down={is_uplift(reaction.force)}>
          "{place(beam, reaction.x)} "<b>{figure(:reaction, reaction.force)}</b>
        </li>
      }
    </ul>
  </div>
}
