// A scheme as plain text, with a line for each step under its season.
import printf
import ./direction
import ./makeup { Makeup }
import ./scheme { Run, Scheme, Step }
import ./season
import ./wording

pub fn render(scheme: Scheme, makeup: Makeup? = none) -> Text {
  names = scheme.lots.map(lot => name_in_step(lot.name))
  var lines = List<Text>()
  var current: (Int, Int)? = none
  for id, lot in scheme.lots {
    step = scheme.steps[id] else continue
    if current != season.order_of(lot.season) {
      current = season.order_of(lot.season)
      lines.push(wording.heading_for(lot.season))
    }

    label = if makeup?.label_of(id) is some(text) { " [{text}]" } else { "" }
    note = if lot.note.is_empty() { "" } else { "  ({printable(lot.note)})" }
    lines.push("  {printable(lot.name)}{label} = {describe(names, step)}{note}")
  }

  if makeup is some(added) { lines.append(describe_makeup(added, scheme)) }
  lines.map(line => line + "\n").join("")
}

fn describe_makeup(makeup: Makeup, scheme: Scheme) -> List<Text> {
  var lines: List<Text> = [wording.makeup_of + printable(scheme.chosen_name())]
  for share in makeup.shares {
    lines.push("  {share.part.percent()} {printable(share.name_in(scheme.lots))}")
  }

  lines.push("  {wording.cytoplasm_from}{printable(scheme.lots[makeup.cytoplasm].name)}")
  lines
}

fn printable(text: Str) -> Text { direction.fenced(printf.replace_control_chars(text)) }

// Without brackets, "A × B × C" wouldn't say whether the seed parent is A or A × B.
fn name_in_step(name: Str) -> Text {
  if looks_like_cross(name) { "({printable(name)})" } else { printable(name) }
}

fn looks_like_cross(name: Str) -> Bool {
  name.contains("×") or name.contains(" x ") or name.contains(" X ")
}

fn describe(names: [Text], step: Step) -> Text {
  match step {
    :founder => "founder"
    :open(seed) => "{names[seed]} × {wording.unknown_pollen}"
    :sibling_cross(parent) => "{names[parent]} × {wording.its_sibling}"
    :cross(seed, pollen) => "{names[seed]} × {names[pollen]}"
    :run(run) => describe_run(names, run)
  }
}

fn describe_run(names: [Text], run: Run) -> Text {
  start = names[run.start]
  action = match run.method {
    :selfing => "{start} selfed"
    :inbreeding => "{start} inbred"
    :backcross(recurrent, :seed) =>
      "{names[recurrent]} × {start}, backcrossed to {names[recurrent]}"
    :backcross(recurrent, :pollen) =>
      "{start} × {names[recurrent]}, backcrossed to {names[recurrent]}"
  }

  count = run.generations().with_noun("generation", "generations")
  siblings = if run.method is :inbreeding { ", {run.sibling_crosses_text()}" } else { "" }
  hidden = run.made[1..].reversed().map(id => names[id]).join(", ")
  through = if hidden.is_empty() { "" } else { ", through {hidden}" }
  "{action} for {count}{siblings}{through}"
}
