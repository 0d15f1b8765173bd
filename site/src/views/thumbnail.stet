// A sheet's title, with a small silhouette of its pot.
import ../drawing/frame { Frame }
import ../rules/plan { Plan, drawn }
import ../rules/profile { Ring, highest, widest }
import ../rules/sheet { Sheet }

pub view ThumbnailOf(text: Str) {
  <Thumbnail plan={drawn(Sheet.read(text))}/>
}

pub view Thumbnail(plan: Plan?) {
  <span class="thumbnail">
    if plan is some(found) { <Silhouette plan={found}/> }
    <span>{plan?.sheet.title() else "Unfinished sheet"}</span>
  </span>
}

view Silhouette(plan: Plan) {
  pot = plan.design.pot
  body = pot.body.section()
  lid = pot.lid_section()
    .map(ring => Ring { ..ring, height: ring.height + pot.sizes.seat_height() })
  box = Frame {
    axis: 12.0,
    zero: 23.0,
    scale: 22.0 / F64(max(widest(body + lid), highest(body + lid))),
  }

  <svg class="clay-{plan.clay.likeness().name}" viewBox="0 0 24 24" aria-hidden="true">
    for at, rings in [body, pot.body.hollow(), lid] key at {
      <polygon points={box.polygon(rings)}/>
    }
  </svg>
}
