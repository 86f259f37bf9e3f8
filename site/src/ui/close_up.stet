// One nest from the sampler, with the measurements of each of its stitches.
import fields
import extra/data_table
import extra/zoomable { Zoomable }
import widgets/dialog
import widgets/tabs
import ../art/cradle { Cradle }
import ../art/markings { GapMark, StitchNumbers }
import ../art/pouch { Pouch }
import ../play
import ../rules/calendar { date_of }
import ../rules/gaps { Gap, gaps_in }
import ../rules/materials { Leaf }
import ../rules/nest { Nest }
import ../rules/seam { Seam }
import ../rules/strength
import ../story/captions
import ../story/review
import ./figures { Figures }

table Occasion | label: Str {
  finished     | "As she finished it"
  left         | "As she left it"
}

data StitchRow { number: Int, fiber: Text, length: Int, span: Int, state: Text, grip: Int }
pub StitchRow is fields.Fields

pub view CloseUp(nest: Nest, turn: Size, on.close) {
  var occasion = Occasion.finished
  live seam = if @occasion == :finished { nest.cradle } else { nest.remains }
  live pouch = Pouch(@seam)
  live open_gaps = gaps_in(@seam)

  fn watch_again() {
    play.replay(nest, turn)
    on.close()
  }

  <dialog.Dialog class="close-up" aria-label="The nest of {date_of(turn)}" on.close={on.close()}>
    <hgroup>
      <h2>"{date_of(turn)}: {review.verdict(nest)}"</h2>
      <p>"Sewn in {nest.leaf.label}. {captions.ending(nest.outcome, nest.eggs, nest.remains)}"</p>
      if nest.visit is some(visit) { <p>"{visit.mother.label} sewed stitch 1."</p> }
    </hgroup>
    <tabs.Tabs
      id="occasions"
      aria-label="When"
      items={Occasion.all}
      selected={@occasion}
      on.select={@occasion = value}
    >
      view label(tab) { {tab.label} }
    </tabs.Tabs>
    <tabs.Panel id="occasions" class="specimen">
      <Zoomable class="mount" label="The nest">
        <svg viewBox="-70 -76 140 196" role="img" aria-label={describe(@open_gaps)}>
          <Cradle seam={@seam} leaf={nest.leaf} pouch={@pouch}/>
          for gap in @open_gaps { <GapMark gap={gap}/> }
          <StitchNumbers seam={@seam} pouch={@pouch}/>
        </svg>
      </Zoomable>
      <div>
        <Figures seam={@seam} leaf={nest.leaf}/>
        <StitchTable seam={@seam} leaf={nest.leaf}/>
      </div>
    </tabs.Panel>
    <footer>
      <button on.click={watch_again()}>"Watch it again"</button>
      <button class="primary" on.click={on.close()}>"Close"</button>
    </footer>
  </dialog.Dialog>
}

fn describe(open_gaps: [Gap]) -> Text {
  if open_gaps.is_empty() { return "The stitched leaf" }
  "The stitched leaf, with {open_gaps.map(gap => "a gap of {gap.label()}").join(" and ")}"
}

view StitchTable(seam: Seam, leaf: Leaf) {
  live rows = List.filled_by(seam.stitches.size, at => measure(seam, leaf, at))
  live columns = [
    data_table.column("number", "No.", numeric: true),
    data_table.column("fiber", "Stitch"),
    data_table.column("state", "State"),
    data_table.column("length", "Strand, mm", numeric: true),
    data_table.column("span", "Span, mm", numeric: true),
    data_table.column("grip", "Holds, g", numeric: true),
  ]
  live table = data_table.table(@rows, row => "{row.number}", @columns)

  <data_table.Table
    class="stitches"
    table={@table}
    label="Stitches"
    cards={false}
    empty="She didn’t manage a single stitch."
  />
}

fn measure(seam: Seam, leaf: Leaf, at: Int) -> StitchRow {
  stitch = seam.stitches[at]
  StitchRow {
    number: at + 1,
    fiber: stitch.pass.strand.fiber.label,
    length: stitch.pass.strand.length,
    span: seam.span(stitch.pass),
    state: stitch.state.label,
    grip: strength.grip(seam, leaf, stitch),
  }
}
