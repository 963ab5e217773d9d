// The last screen, which shows the shed that the Full Council voted for.
import extra/term_ui as ui
import ./palette
import ./sheds { CostStep, Shed }

data Roof { material: Text, tile: Text }

table roof_for(cost: CostStep) -> Roof {
  0..=3  => Roof { material: "tarpaulin", tile: "~" }
  4..=7  => Roof { material: "corrugated iron", tile: "|" }
  8..=11 => Roof { material: "clay tiles", tile: "u" }
  else   => Roof { material: "thatch", tile: "W" }
}

// A bigger shed is drawn wider, and a dearer one has a finer roof. The lines are to be centered.
fn picture(shed: Shed) -> List<Text> {
  racks = shed.bicycles().ceil_div(5)
  inside = 7 * racks
  tile = roof_for(shed.cost).tile
  [
    "_".repeat(inside),
    "/{tile.repeat(inside)}\\",
    "/{tile.repeat(inside + 2)}\\",
    "|{" ".repeat(inside)}|",
    "|{" ,__7  ".repeat(racks)}|",
    "|{" O\\/O  ".repeat(racks)}|",
    "\"".repeat(inside + 8),
  ]
}

pub fn show(shed: Shed, defeats: Size) {
  ui.spacer()
  for line in picture(shed) { ui.label(line, align: :center) }

  ui.column(gap: 1, padding: (0, 1), () => {
    capacity = shed.bicycles().with_noun("bicycle", "bicycles")
    price = "£{shed.pounds().with_commas()}"
    resolution =
      "RESOLVED: a shed for {capacity}, under {roof_for(shed.cost).material}, at {price}."
    ui.label(resolution, style: palette.heading, align: :center)

    record = if defeats == 0 {
      "without a single defeat"
    } else {
      "after {defeats.with_noun("defeat", "defeats")}"
    }

    ui.label("You got it through {record}.", align: :center)
    ui.label("The council will now consider what color to paint it.", align: :center)
  })

  ui.spacer()
}
