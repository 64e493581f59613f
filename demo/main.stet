// Plays some gestures on an editor's menu, and prints an SVG storyboard of what the user would see.

import markingmenu { Menu, Outcome, Point, Ring, Sample, Screen, View, Wedge, command, submenu }
import markup

fn editor_menu() -> Menu {
  var menu = Menu([
    command("save", "Save"),
    submenu("edit", "Edit", [
      command("paste", "Paste"),
      command("copy", "Copy"),
      command("cut", "Cut", :northeast),
    ]),
    submenu("zoom", "Zoom", [command("in", "In", :east), command("out", "Out", :west)]),
    command("undo", "Undo"),
    command("print", "Print", :northwest),
  ])

  menu.set_enabled("print", false)
  menu
}

// Each gesture begins with a press, and ends with a release after its last step.
type Step = go(F64, F64) | wait

data Scene { title: Text, x: F64 = 150.0, y: F64 = 210.0, steps: List<Step> }

const scenes: List<Scene> = [
  Scene { title: "A beginner waits for the ring", steps: [:wait, :go(60.0, 10.0)] },
  Scene {
    title: "and pauses on Edit to open it",
    steps: [:wait, :go(90.0, 0.0), :wait, :go(-8.0, -60.0)],
  },
  Scene { title: "An expert draws the same path", steps: [:go(90.0, 0.0), :go(-8.0, -60.0)] },
  Scene { title: "Halfway between Copy and Cut", steps: [:go(90.0, 0.0), :go(41.0, -99.0)] },
  Scene {
    title: "A ring slides out of the corner",
    x: 370.0,
    y: 370.0,
    steps: [:wait, :go(-40.0, -40.0)],
  },
  Scene { title: "Back to the center", steps: [:wait, :go(-10.0, -55.0), :go(18.0, 50.0)] },
]

const side = 400.0

// Returns the last thing that was shown, and how the gesture ended. A real program would make these
// calls from its pointer events and its frame loop.
fn play(edit menu: Menu, scene: Scene) -> (View, Outcome) {
  var last = Sample(scene.x, scene.y, 0s)
  menu.press(last, Screen(0.0, 0.0, side, side))
  for step in scene.steps {
    match step {
      :go(dx, dy) => for _ in 0..10 {
        last = Sample(last.at.x + dx / 10.0, last.at.y + dy / 10.0, last.time + 8ms)
        menu.move_to(last)
      }
      :wait => {
        last = Sample(last.at.x, last.at.y, last.time + 500ms)
        menu.tick(last.time)
      }
    }
  }

  shown = menu.view() else panic("the pointer is still down")
  (shown, menu.release(last))
}

fn describe(outcome: Outcome) -> Text {
  match outcome {
    :chosen(id) => "chooses {id}"
    :canceled => "chooses nothing"
    :disabled(id) => "finds {id} disabled"
    :unfinished(id) => "stops short, at {id}"
    :ambiguous(a, b) => "is refused: {a} or {b}?"
    :missed => "fits no item"
    :pending => "leaves it open"
  }
}

// The last ring is drawn in full. The earlier ones are just their centers, which are the way back.
fn draw(shown: View) -> List<Html> {
  var shapes = List<Html>()
  if shown.rings.last() is some(ring) {
    for wedge in ring.wedges {
      shapes.push(draw_wedge(ring, wedge, shown.highlighted == wedge))
    }
  }

  for Ring { center, inner_radius, .. } in shown.rings {
    shapes.push("""
      <circle cx="{center.x}" cy="{center.y}" r="{inner_radius}" fill="white" stroke="#2b313a"/>
      """)
  }

  trail = shown.trail.map(point => pair(point)).join(" ")
  shapes.push("""
    <polyline points="{trail}" fill="none" stroke="#f2a020" stroke-width="4"/>
    <circle cx="{shown.pointer.x}" cy="{shown.pointer.y}" r="6" fill="#f2a020"/>
    """)

  shapes
}

fn draw_wedge(ring: Ring, wedge: Wedge, is_highlighted: Bool) -> Html {
  color = if not wedge.is_enabled {
    "#9ba0a8"
  } else if is_highlighted {
    "#1f6fe0"
  } else {
    "#2b313a"
  }

  label = if wedge.is_submenu { "{wedge.label}..." } else { wedge.label }
  (from, to, radius) = (rim(ring, wedge.from), rim(ring, wedge.to), ring.outer_radius)
  outline = "M {pair(ring.center)} L {pair(from)} A {radius} {radius} 0 0 1 {pair(to)} Z"
  """
    <path d="{outline}" fill="{color}"/>
    <text x="{wedge.label_at.x}" y="{wedge.label_at.y + 5.0}" fill="white">{label}</text>
    """
}

fn rim(ring: Ring, degrees: F64) -> Point {
  radians = degrees.to_radians()
  ring.center + Point { x: radians.sin(), y: -radians.cos() } * ring.outer_radius
}

fn pair(point: Point) -> Text { "{point.x.to_fixed(1)},{point.y.to_fixed(1)}" }

fn storyboard() -> Html {
  var menu = editor_menu(), panels = List<Html>()
  for at, scene in scenes {
    (shown, outcome) = play(edit menu, scene)
    panels.push("""
      <g transform="translate({at % 3 * 410 + 10} {at / 3 * 410 + 10})">
        <rect width="{side}" height="{side}" fill="#efede6"/>
        <text x="200" y="24" font-weight="bold">{scene.title}</text>
        <text x="200" y="46">Letting go {describe(outcome)}</text>
        {draw(shown)}
      </g>
      """)
  }

  """
    <svg xmlns="http://www.w3.org/2000/svg" width="1240" height="830">
      <g font-family="sans-serif" font-size="14" text-anchor="middle">{panels}</g>
    </svg>
    """
}

fn main() { Console.print(storyboard().text()) }
