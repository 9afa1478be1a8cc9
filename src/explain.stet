// Words the findings at one size, with the rows that show each of them.
import extra/tui
import ./compare { Stretch }
import ./judge { Difference, Finding, Problem, is_unrepeatable }
import ./plan { Scene }
import ./regions { Region, is_changeable }
import ./routes { Route }
import ./screen { Screen }
import ./trial { Stop }

const changeable_mark = "░"

// Words the findings on one screen. Those on a further screen are indented under its name.
pub fn section(found: [Finding], scene: Scene) -> Text {
  text = findings(found, scene.changeable)
  name = scene.name else return text
  if found.is_empty() { return "" }
  "  then {name}\n  {text.trim_suffix("\n").replace("\n", "\n  ")}\n"
}

// Routes that led to the same problem share one explanation.
fn findings(found: [Finding], changeable: [Region]) -> Text {
  hides_resizing = is_unrepeatable(found)
  var routes_by_problem = Map<Text, List<Text>>()
  for Finding { route, problem } in found {
    if hides_resizing and problem is :differs(_) and not route.way.is_fresh { continue }
    routes_by_problem.get_or_insert(describe(problem, changeable), []).push(name(route))
  }

  var text = ""
  for problem, routes in routes_by_problem {
    for route in routes { text.add("  {route}\n") }
    text.add(problem)
  }

  if hides_resizing {
    text.add(
      "  Two fresh starts differ, so resizing wasn't compared. Mark those cells changeable.\n"
    )
  }

  text
}

fn name(route: Route) -> Text {
  if route.way.is_fresh { return route.way.description }
  "{route.way.description}: {route.windows.map(window => window.text()).join(" > ")}"
}

fn describe(problem: Problem, changeable: [Region]) -> Text {
  match problem {
    :stopped(reason) => stop(reason, changeable)
    :differs(found) => difference(found, changeable)
    :breaks(rule, breach, screen) => {
      "    {rule.source}: {breach.reason}\n" + evidence(screen, breach.places, changeable)
    }
  }
}

pub fn stop(reason: Stop, changeable: [Region]) -> Text {
  Stop { cause, after, screen } = reason
  headline = match cause {
    :restless(_) => "the screen never settled after {after}, and these cells changed last"
    :changed_late(_) => "the screen changed after it had seemed settled, so mark these cells changeable or raise quiet"
    :blank => "the screen stayed blank, outside any changeable regions, after {after}"
    :unfinished_frame => "a synchronized update never ended after {after}"
    :label_missing(label) => "\"{label}\" never appeared after {after}"
    :ended(:exited(code)) => "the program exited with code {code} after {after}"
    :ended(:killed(signal)) => "the program was killed by signal {signal} after {after}"
  }

  "    {headline}\n" + match cause {
    :restless(cells) | :changed_late(cells) => evidence(screen, cells, changeable)
    :ended(_) => whole(screen, [])  // Its last words may be anywhere.
    :blank | :unfinished_frame | :label_missing(_) => whole(screen, changeable)
  }
}

fn difference(found: Difference, changeable: [Region]) -> Text {
  count = found.cells.sum(stretch => stretch.columns.last - stretch.columns.first + 1)
  var text = "    differs from a fresh start in {count.with_noun("cell", "cells")}\n"
  for cells in found.cells.chunks_by(stretch => stretch.row) {
    text.add("    {place(cells)}\n")
    text.add(line("fresh", picture(found.fresh, cells[0].row, cells, changeable)))
    text.add(line("here", picture(found.other, cells[0].row, cells, changeable)))
    text.add(pointers(cells))
    if restyling(found, cells) is some(note) { text.add("      {note}\n") }
  }

  text
}

// Describes the first of a row's cells that differs only in style, which its text can't show.
fn restyling(found: Difference, cells: [Stretch]) -> Text? {
  for Stretch { row, columns } in cells {
    for column in columns.first..=columns.last {
      fresh = found.fresh.cell(row, column)
      other = found.other.cell(row, column)
      if fresh.text == other.text and fresh.style != other.style {
        return "column {column} is {style_name(fresh.style)} when fresh, and {style_name(other.style)} here"
      }
    }
  }

  none
}

fn style_name(style: tui.Style) -> Text {
  flags = [
    ("bold", style.bold),
    ("dim", style.dim),
    ("italic", style.italic),
    ("underlined", style.underline),
    ("reversed", style.reverse),
    ("struck", style.strike),
  ]

  var words: List<Text> = flags.filter(flag => flag.1).map(flag => "{flag.0}")
  if style.color != :usual { words.push(color_name(style.color)) }
  if style.background != :usual { words.push("on {color_name(style.background)}") }
  if words.is_empty() { "plain" } else { words.join(" ") }
}

fn color_name(color: tui.Color) -> Text {
  match color {
    :numbered(number) => "color {number}"
    :rgb(red, green, blue) => "#{red.hex(2)}{green.hex(2)}{blue.hex(2)}"
    else => "{color}"
  }
}

// Shows the rows that have these places, or the whole screen if there's no place to point to.
fn evidence(screen: Screen, places: [Stretch], changeable: [Region]) -> Text {
  if places.is_empty() { return whole(screen, changeable) }

  var text = ""
  in_order = places.sorted_by(stretch => (stretch.row, stretch.columns.first))
  for cells in in_order.chunks_by(stretch => stretch.row) {
    text.add("    {place(cells)}\n")
    text.add(line("", picture(screen, cells[0].row, cells, changeable)))
    text.add(pointers(cells))
  }

  text
}

// Shows the rows that aren't blank, with their numbers.
pub fn whole(screen: Screen, changeable: [Region]) -> Text {
  var text = ""
  for row in 1..=screen.window.rows {
    shown = picture(screen, row, [], changeable)
    if not shown.is_blank() { text.add(line("{row}", shown)) }
  }

  text
}

// Names cells that are all in one row.
fn place(cells: [Stretch]) -> Text {
  is_single = cells.size == 1 and cells[0].columns.first == cells[0].columns.last
  columns = cells.map(stretch => stretch.columns.text()).join(", ")
  "row {cells[0].row}, {if is_single { "column" } else { "columns" }} {columns}"
}

// Returns a row with its changeable cells hidden, apart from those that are being pointed to.
fn picture(screen: Screen, row: Int, pointed: [Stretch], changeable: [Region]) -> Text {
  var text = "", covered = 0
  for index, cell in screen.lines[row - 1] {
    column = index + 1
    if column <= covered { continue }  // The wide character before it took this cell too.
    is_hidden = is_changeable(changeable, screen.window, row, column)
      and not pointed.any(stretch => stretch.columns.has(column))
    if is_hidden or cell.is_right_half {
      text.add(changeable_mark)
    } else {
      text.add(cell.text)
      covered = if screen.lines[row - 1].get(column)?.is_right_half == true {
        column + 1
      } else {
        column
      }
    }
  }

  text
}

fn line(label: Str, picture: Str) -> Text { "{label.pad_start(11)} |{picture}|\n" }

fn pointers(cells: [Stretch]) -> Text {
  var marks = ""
  for Stretch { columns, .. } in cells {
    while marks.size < columns.last {
      marks.push(if marks.size + 1 < columns.first { ' ' } else { '^' })
    }
  }

  "{" ".repeat(13)}{marks}\n"
}
