// A scheme as plain text, with a line for each step under its season.
import printf
import ./pedigree { Lot }
import ./scheme { Run, Scheme, Step }
import ./season

pub fn render(scheme: Scheme) -> Text {
  var lines = List<Text>()
  var current: (Int, Int)? = none
  for id, lot in scheme.lots {
    step = scheme.steps[id] else continue
    if current != season.order_of(lot.season) {
      current = season.order_of(lot.season)
      lines.push(lot.season?.label else "Undated")
    }

    note = if lot.note.is_empty() { "" } else { "  ({lot.note})" }
    lines.push("  {lot.name} = {describe(scheme.lots, step)}{note}")
  }

  lines.map(line => printf.replace_control_chars(line) + "\n").join("")
}

// Whether the text begins as every outline does, with a heading and a founder.
pub fn is_outline(text: Str) -> Bool {
  (heading, some(rest)) = text.cut('\n') else return false
  (first_step, _) = rest.cut('\n')
  (heading == "Undated" or season.parse(heading) is not none)
    and first_step.starts_with("  ")
    and first_step.contains(" = founder")
}

fn describe(lots: [Lot], step: Step) -> Text {
  match step {
    :founder => "founder"
    :open(seed) => "{lots[seed].name} × unknown pollen"
    :cross(seed, pollen) if seed == pollen => "{lots[seed].name} × its sibling"
    :cross(seed, pollen) => "{lots[seed].name} × {lots[pollen].name}"
    :run(run) => describe_run(lots, run)
  }
}

fn describe_run(lots: [Lot], run: Run) -> Text {
  start = lots[run.start].name
  action = match run.method {
    :selfing => "{start} selfed"
    :backcross(recurrent, :seed) =>
      "{lots[recurrent].name} × {start}, backcrossed to {lots[recurrent].name}"
    :backcross(recurrent, :pollen) =>
      "{start} × {lots[recurrent].name}, backcrossed to {lots[recurrent].name}"
  }

  hidden = run.made[1..].reversed().map(id => lots[id].name).join(", ")
  through = if hidden.is_empty() { "" } else { ", through {hidden}" }
  "{action} for {run.generations().with_noun("generation", "generations")}{through}"
}
