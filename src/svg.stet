// Draws a scheme as an SVG picture.
import markup
import ./direction
import ./figure { Shape }
import ./label { Label, Line }
import ./layout { Layout }
import ./makeup { Makeup }
import ./page { Page, header_height, key_spacing, margin }
import ./panel { Panel }
import ./scheme { Scheme }

const style: Html = embed "style.html"
const makeup_style: Html = embed "makeup_style.html"
const inbred_style: Html = embed "inbred_style.html"
const tint_count = 6  // The stylesheet has this many.
const corner = 8      // The radius of a line's turn.

pub fn render(scheme: Scheme, makeup: Makeup? = none) -> Text { draw_picture(scheme, makeup).xml() }

fn draw_picture(scheme: Scheme, makeup: Makeup?) -> Html {
  chart = layout.of(scheme, makeup)
  shares = makeup.map(added => panel.of(added, scheme))
  Page { title, summary, key, width, height, root_x, panel_top, key_top } =
    page.of(scheme, chart, shares)
  drawn_panel: Html = if shares is some(content) { draw_panel(content, panel_top) } else { "" }
  """
    <svg xmlns="http://www.w3.org/2000/svg" width="{width}" height="{height}" viewBox="0 0 {width} {height}">
    <title>{title.text}</title>
    {styles_for(scheme, makeup)}<rect class="paper" width="{width}" height="{height}"/>
    {draw_text(title, margin, 20, "start")}
    {draw_text(summary, margin, 52, "start")}
    <g transform="translate(0 {header_height})">
    {draw_rows(chart, width)}<g transform="translate({root_x} 0)">
    {draw_lines(chart)}{draw_figures(chart, scheme)}</g>
    </g>
    {drawn_panel}{draw_key(key, key_top)}</svg>

    """
}

// A picture has the styles for a makeup or an inbred step only if it shows one.
fn styles_for(scheme: Scheme, makeup: Makeup?) -> List<Html> {
  var styles: List<Html> = [style]
  if makeup is not none { styles.push(makeup_style) }
  if scheme.steps.any(step => step?.is_inbred() == true) { styles.push(inbred_style) }
  styles
}

fn draw_key(lines: [Line], top: Int) -> List<Html> {
  var parts = List<Html>()
  for at, line in lines {
    parts.push("{draw_text(line, margin, top + at * key_spacing, "start")}\n")
  }

  parts
}

fn draw_panel(content: Panel, top: Int) -> Html {
  var rows = List<Html>(), y = top + panel.padding + panel.row_height
  for row in content.rows {
    rows.push(draw_share(row, y))
    y += panel.row_height
  }

  """
    <g class="makeup"><rect class="panel" x="{margin}" y="{top}" width="{content.width}" height="{content.height}" rx="4"/>
    {draw_text(content.title, margin + panel.padding, top + panel.padding, "start")}
    {rows}{draw_text(content.cytoplasm, margin + panel.padding, y + 2, "start")}</g>

    """
}

fn draw_share(row: panel.ShareRow, top: Int) -> Html {
  percent = draw_text(row.percent, margin + panel.percent_right, top + 2, "end")
  name = draw_text(row.name, margin + panel.name_left, top + 2, "start")
  (x, y) = (margin + panel.bar_left, top + 4)
  kind = if row.is_unknown { "bar pollen" } else { "bar" }
  """
    {percent}<rect class="track" x="{x}" y="{y}" width="{panel.whole_bar_width}" height="12"/><rect class="{kind}" x="{x}" y="{y}" width="{row.bar_width}" height="12"/>{name}

    """
}

fn draw_rows(chart: Layout, width: Int) -> List<Html> {
  var parts = List<Html>()
  for at, row in chart.rows {
    shade = if at % 2 == 0 { "band" } else { "paper" }
    heading = draw_text(Line { text: row.heading, style: :name }, margin, row.top + 14, "start")
    parts.push("""
      <g class="season"><rect class="{shade}" y="{row.top}" width="{width}" height="{row.bottom - row.top}"/>{heading}</g>

      """)
  }

  parts
}

fn draw_lines(chart: Layout) -> List<Html> {
  proved require chart.keeps_sides()

  var parts = List<Html>()
  for at, each in chart.figures {
    next = each.leads_to else continue
    (x, y, next_x, next_y) = (chart.xs[at], chart.ys[at], chart.xs[next], chart.ys[next])
    reach = chart.labels[next].half_width
    parts.push(match each.side {
      :above =>
        draw_arrow(x, y + chart.labels[at].height / 2, next_y - chart.labels[next].height / 2)
      :left => draw_arm(x, y, next_x - reach, next_y, "seed", "♀")
      :right => draw_arm(x, y, next_x + reach, next_y, "pollen", "♂")
    })
  }

  parts
}

fn draw_arrow(x: Int, top: Int, tip: Int) -> Html {
  """
    <path class="line" d="M{x} {top}V{tip - 6}"/><path class="arrow" d="M{x} {tip}l-4 -8h8z"/>

    """
}

// The line from a parent to the edge of its cross, with the sign of the parent's role. It begins at
// the parent's center, and the parent is drawn over it.
fn draw_arm(x: Int, y: Int, cross_x: Int, cross_y: Int, role: Str, sign: Str) -> Html {
  // ♀ is only ever drawn on the left of a cross, and ♂ on the right.
  proved require (x < cross_x and role == "seed" and sign == "♀")
    or (x > cross_x and role == "pollen" and sign == "♂")

  inward = (cross_x - x).sign()
  turn = if y == cross_y { "" } else { "V{cross_y - corner}q0 {corner} {inward * corner} {corner}" }

  // U+FE0E asks for the plain sign, and not the emoji.
  """
    <path class="line {role}" d="M{x} {y}{turn}H{cross_x}"/><text class="{role}" x="{cross_x - inward * 12}" y="{cross_y - 5}" font-size="14" text-anchor="middle">{sign}&#xFE0E;</text>

    """
}

fn draw_figures(chart: Layout, scheme: Scheme) -> List<Html> {
  tints = tints_of_repeated_lots(chart)
  var parts = List<Html>()
  for at, each in reverse chart.figures {
    (x, y) = (chart.xs[at], chart.ys[at])
    var kind = "{kind_of(each.shape, scheme)}"
    if each.shape is :lot(id) | :repeat(id) and tints.get(id) is some(tint) {
      kind.add(" tint{tint}")
    }

    body: Html = match each.shape {
      :cross(_) => draw_cross(x, y)
      :run(id) => draw_run(chart.labels[at], x, y, scheme.names_in(scheme.run_of(id)))
      :lot(_) | :repeat(_) | :unknown_pollen => draw_box(chart.labels[at], x, y, radius: 4)
    }

    parts.push("<g class=\"{kind}\">{body}</g>\n")
  }

  parts
}

// The colors only help the eye, so they can come round again. A lot's name is what identifies it.
fn tints_of_repeated_lots(chart: Layout) -> Map<Int, Int> {
  var tints = Map<Int, Int>()
  for each in chart.figures {
    if each.shape is :repeat(id) and not tints.has(id) { tints[id] = tints.size % tint_count }
  }

  tints
}

// The figure's class in the stylesheet.
fn kind_of(shape: Shape, scheme: Scheme) -> Str {
  match shape {
    :lot(id) => if id == scheme.chosen() { "lot chosen" } else { "lot" }
    :repeat(_) => "repeat"
    :unknown_pollen => "unknown"
    :cross(_) => "cross"
    :run(id) => match scheme.run_of(id).method {
      :selfing => "selfing"
      :inbreeding => "inbreeding"
      :backcross(_, _) => "backcross"
    }
  }
}

// Don't put a circle around this, since ⊗ is the breeder's sign for selfing.
fn draw_cross(x: Int, y: Int) -> Html {
  """
    <path d="M{x} {y}m-6 -6l12 12m0 -12l-12 12"/>
    """
}

// A browser shows the title when the pointer is over the step.
fn draw_run(content: Label, x: Int, y: Int, names: [Text]) -> Html {
  tooltip = names.map(name => direction.fenced(name)).join(" → ")
  "<title>{tooltip}</title>{draw_box(content, x, y, radius: 15)}"
}

fn draw_box(content: Label, x: Int, y: Int, radius: Int) -> Html {
  top = y - content.height / 2
  var texts = List<Html>(), line_top = top + label.padding_down
  for line in content.lines {
    texts.push(draw_text(line, x, line_top, "middle"))
    line_top += line.style.line_height
  }

  """
    <rect x="{x - content.half_width}" y="{top}" width="{2 * content.half_width}" height="{content.height}" rx="{radius}"/>{texts}
    """
}

fn draw_text(line: Line, x: Int, top: Int, anchor: Str) -> Html {
  weight = if line.style.is_bold { "bold" } else { "normal" }
  size = line.style.font_size
  """
    <text class="{line.style.name}" x="{x}" y="{top + size}" font-size="{size}" font-weight="{weight}" text-anchor="{anchor}">{line.text}</text>
    """
}
