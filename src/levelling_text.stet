// What the report says of levelling: in its verdict, in the calendar's last row, and below that.
part of report

fn levelling_clause(levelling: Levelling) -> Text {
  verb = if levelling.work is :held_back(_, _) { "can't" } else { "can" }
  "The fill {verb} be levelled to {levelling.level_m} m"
}

// Such as "0.315 m (1,890 m³)".
fn amount_text(site: Site, thickness_m: Metres) -> Text {
  "{thickness_m} m ({volume_text(site.fill.sand_for(thickness_m).units)} m³)"
}

// What follows the date and the day in the calendar's last row.
fn levelling_cells(site: Site, levelling: Levelling) -> List<Text> {
  work = match levelling.work {
    :remove(thickness_m) => "Remove {amount_text(site, thickness_m)}"
    :top_up(thickness_m) => "Top up {amount_text(site, thickness_m)}"
    :leave | :held_back(_, _) => "Leave as it is"
  }

  [work, "{levelling.height_m}"]
}

// The report's last section has the last day's figures, so those aren't repeated here.
fn allowance_lines(site: Site, allowance: Allowance, last_day: Size) -> Text {
  var text = ""
  if allowance.plate_lead_mm > 0 {
    text.add("The height allows for the plate's lead of {allowance.plate_lead_mm} mm.\n")
  }

  if allowance.day > last_day {
    text.add("The height allows for {allowance.settlement_mm} mm settled and ")
    text.add("{allowance.still_to_come_mm} mm to come on {day_text(site, allowance.day)}.\n")
  }

  text
}

fn obstacle_text(top_up_m: Metres, obstacle: Obstacle) -> Text {
  why = match obstacle {
    :short_of_sand(missing) => "it needs {volume_text(missing)} m³ more sand than there is"
    :too_weak(factor) => "it would have a safety factor of {factor}"
  }

  "The top-up of {top_up_m} m can't go on: {why}.\n"
}

fn levelling_lines(site: Site, levelling: Levelling, last_day: Size) -> Text {
  var text = allowance_lines(site, levelling.allowance, last_day)
  if levelling.work is :held_back(top_up_m, obstacles) {
    for obstacle in obstacles { text.add(obstacle_text(top_up_m, obstacle)) }
  }

  text
}
