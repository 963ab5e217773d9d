// The last screen, which shows the shed that the Full Council voted for, and the score.
import extra/term_ui as ui
import ./agenda
import ./palette
import ./score { Award }
import ./sheds { CostStep, Shed }

data Roof { material: Text, tile: Text }

table roof_for(cost: CostStep) -> Roof {
  0..=3  => Roof { material: "tarpaulin", tile: "~" }
  4..=7  => Roof { material: "corrugated iron", tile: "|" }
  8..=11 => Roof { material: "clay tiles", tile: "u" }
  else   => Roof { material: "thatch", tile: "W" }
}

table thanks_for(total: Int) -> Str {
  400..=500 => "The Cycling Club makes you its life president."
  250..=399 => "The Cycling Club sends a card."
  else      => "The Cycling Club will go on using the hedge."
}

// A bigger shed is drawn wider, and a dearer one has a finer roof. The lines are to be centered.
fn picture(shed: Shed) -> List<Text> {
  racks = shed.bicycles().ceil_div(5)
  inside = 7 * racks
  tile = roof_for(shed.cost).tile
  [
    "_".repeat(inside),
    "/{tile.repeat(inside)}\\",
    "/{tile.repeat(inside + 2)}\\",
    "|{" ".repeat(inside)}|",
    "|{" ,__7  ".repeat(racks)}|",
    "|{" O\\/O  ".repeat(racks)}|",
    "\"".repeat(inside + 8),
  ]
}

pub fn show(shed: Shed, defeats: Size, awards: [Award]) {
  ui.spacer()
  ui.column(gap: 1, () => {
    ui.column(() => for line in picture(shed) { ui.label(line, align: :center) })
    ui.column(() => resolution(shed, defeats))
    ui.column(() => committees(awards))
    ui.column(() => reckoning(score.total(awards)))
  })

  ui.spacer()
}

fn resolution(shed: Shed, defeats: Size) {
  capacity = shed.bicycles().with_noun("bicycle", "bicycles")
  price = "£{shed.pounds().with_commas()}"
  resolved = "RESOLVED: a shed for {capacity}, under {roof_for(shed.cost).material}, at {price}."
  ui.label(resolved, style: palette.heading, align: :center)

  record = if defeats == 0 {
    "without a single defeat"
  } else {
    "after {defeats.with_noun("defeat", "defeats")}"
  }

  ui.label("You got it through {record}.", align: :center)
  ui.label("The council will now consider what color to paint it.", align: :center)
}

fn committees(awards: [Award]) {
  for number, award in awards {
    body = agenda.stages[number].body.pad_end(24)
    points = "{award.points()} points".pad_start(12)
    ui.label("{body}{award.shed.description().pad_start(16)}{points}", align: :center)
  }
}

fn reckoning(total: Int) {
  best = score.full_points * agenda.stages.size
  ui.label("Score {total} out of {best}", style: palette.heading, align: :center)
  ui.label(thanks_for(total), align: :center)
}
