// Her record of each material, in the order in which she would choose them.
import ../play
import ../rules/record { Material, Record }
import ./swatch { Swatch }

pub view RecordPanel() {
  live record = play.game.record()
  live known = play.game.known_materials()

  <section class="record sheet">
    <hgroup>
      <h2>"What {play.game.bird().label} remembers"</h2>
      <p>
        "She doesn’t know what’s strong. She takes whatever has held most reliably, and counts "
        "anything new as never having failed. In a tie, she likes the gaudiest. To change her "
        "mind, keep her favorite off the tray."
      </p>
    </hgroup>
    <Ranking title="Fibers" record={@record} materials={@known.filter(it => it is :fiber(_))}/>
    <Ranking title="Leaves" record={@record} materials={@known.filter(it => it is :leaf(_))}/>
  </section>
}

view Ranking(title: Str, record: Record, materials: [Material]) {
  <div>
    <h3>"{title}, first choice first"</h3>
    <ol aria-label={title}>
      for material in materials key material.label() {
        tally = record.tally(material)
        <li class.untried={tally.tried == 0}>
          <Swatch material={material}/>
          <b class="material">{material.label()}</b>
          <div class="running-stitch"><div style.width="{record.trust(material)}%"></div></div>
          <small>
            if tally.tried == 0 { "new to her" } else { "{tally.held} of {tally.tried} held" }
          </small>
        </li>
      }
    </ol>
  </div>
}
