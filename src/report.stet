// The report on a campaign.
import unicode
import ./campaign { Cases, LayoutTotals, Plan, Totals }
import ./flight
import ./heap { Fault }
import ./mission { Settings }
import ./radiation { Shape }
import ./vote { Votes }

pub fn text(plan: Plan, totals: Totals) -> Text {
  heading = "{Int(plan.missions).with_noun("mission")}, starting from seed {plan.first_seed}"
  sections: List<Text> = [
    "{heading}\n{describe(plan.settings)}\n",
    votes_table(totals, has_radiation: plan.settings.bursts > 0),
    missions_table(totals, has_repair: plan.settings.repair_after is not none),
    findings(totals),
    replays(plan.settings, totals),
  ]
  sections.filter(section => not section.is_empty()).join("\n")
}

pub fn describe(settings: Settings) -> Text {
  size = "{flight.heap_bytes(settings.slack).with_noun("byte")} (slack {settings.slack})"
  cycles = Int(settings.cycles).with_noun("cycle")
  bursts = settings.bursts.digits().with_commas()
  noun = if settings.bursts == 1 { "burst" } else { "bursts" }
  outline = "{cycles} and {bursts} {noun} per mission, in heaps of {size}"
  limit = settings.repair_after else return outline
  "{outline}\nReplicas are repaired after {Int(limit).with_noun("missed vote")}."
}

fn votes_table(totals: Totals, has_radiation: Bool) -> Text {
  var rows: List<List<Text>> = [
    ["Bursts", "Layouts", "Correct", "Deadlocked", "Wrong won", "Failed"],
  ]
  shapes =
    Shape.all.filter(shape => has_radiation and totals.scattered.by_shape[Int(shape)].total() > 0)
  for shape in shapes {
    rows.push(votes_row(shape.name, "scattered", totals.scattered.by_shape[Int(shape)]))
    rows.push(votes_row("", "matching", totals.matching.by_shape[Int(shape)]))
  }

  if shapes.size != 1 {
    rows.push(
      votes_row(if has_radiation { "all" } else { "none" }, "scattered", totals.scattered.votes())
    )
    rows.push(votes_row("", "matching", totals.matching.votes()))
  }

  unicode.format_table(rows, [:left, :left, :right, :right, :right, :right])
}

fn votes_row(bursts: Str, layouts: Str, votes: Votes) -> List<Text> {
  [
    bursts,
    layouts,
    votes.correct.with_commas(),
    votes.deadlocked.with_commas(),
    votes.wrong.with_commas(),
    percent(votes.failed(), votes.total()),
  ]
}

// A share that's almost none or almost all mustn't be rounded to exactly that.
fn percent(part: Int, whole: Int) -> Text {
  rounded = (100.0 * F64(part) / F64(whole)).to_fixed(2)
  if rounded == "0.00" and part > 0 { return "<0.01%" }
  if rounded == "100.00" and part < whole { return ">99.99%" }
  "{rounded}%"
}

fn missions_table(totals: Totals, has_repair: Bool) -> Text {
  var rows: List<List<Text>> = [
    ["", "Scattered", "Matching"],
    compare("Missions with every vote correct", totals, layout => layout.flawless_missions),
    compare("Missions where a wrong answer won", totals, layout => layout.missions_with_wrong_win),
  ]
  for fault in Fault.all {
    label = "Replicas that {fault.description}"
    rows.push(compare(label, totals, layout => layout.replicas_lost[Int(fault)]))
  }

  if has_repair {
    rows.push(compare("Repairs of a stopped replica", totals, layout => layout.stopped_repairs))
    rows.push(compare("Repairs of an outvoted replica", totals, layout => layout.outvoted_repairs))
  }

  unicode.format_table(rows, [:left, :right, :right])
}

fn compare(label: Str, totals: Totals, count: fn(LayoutTotals) -> Int) -> List<Text> {
  [label, count(totals.scattered).with_commas(), count(totals.matching).with_commas()]
}

fn findings(totals: Totals) -> Text {
  scattered = totals.scattered.votes()
  matching = totals.matching.votes()
  if scattered.failed() == 0 and matching.failed() == 0 { return "Every vote was correct.\n" }

  helped = totals.helped.count.with_noun("mission")
  hurt = totals.hurt.count.with_commas()
  """
    Wrong answers that won: {change(matching.wrong, scattered.wrong)}
    Deadlocked votes: {change(matching.deadlocked, scattered.deadlocked)}
    Scattering gained correct votes in {helped}, and lost some in {hurt}.

    """
}

fn change(matching: Int, scattered: Int) -> Text {
  if scattered == matching { return "scattering made no difference." }
  if matching == 0 { return "they only happened with scattering." }
  direction = if scattered < matching { "fewer" } else { "more" }
  "{percent((scattered - matching).abs(), matching)} {direction} with scattering."
}

// Names the first mission of each kind, with all the options that it needs to come out the same.
fn replays(settings: Settings, totals: Totals) -> Text {
  bursts = settings.bursts.digits()
  var options = "--cycles {settings.cycles} --bursts {bursts} --slack {settings.slack}"
  if settings.shape is some(shape) { options.add(" --shape {shape.name}") }
  if settings.repair_after is some(limit) { options.add(" --repair {limit}") }

  kinds: List<(Str, Cases)> = [
    ("Scattering helped:", totals.helped),
    ("Scattering hurt:", totals.hurt),
    ("A wrong answer won anyway:", totals.fooled),
  ]
  var rows = List<List<Text>>()
  for (label, cases) in kinds {
    if cases.first_seed is some(seed) { rows.push([label, "heaps replay {seed} {options}"]) }
  }

  unicode.format_table(rows, [])
}
