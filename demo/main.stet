// Plays some gestures, clicks and keys on an editor's menu, and prints an SVG storyboard of what
// the user would see.

import markingmenu { Menu, MenuKey, Options, Outcome, Point, Ring, Sample, Screen, View, Wedge }
import markingmenu { Item, command, submenu }
import markup

fn editor_menu(options: Options) -> Menu {
  items: List<Item> = [
    command("save", "Save"),
    submenu("edit", "Edit", [
      command("paste", "Paste"),
      command("copy", "Copy"),
      command("cut", "Cut", :northeast),
    ]),
    submenu("zoom", "Zoom", [command("in", "In", :east), command("out", "Out", :west)]),
    command("undo", "Undo"),
    command("print", "Print", :northwest),
  ]

  var menu = Menu(items, options)
  menu.set_enabled("print", false)
  menu
}

// A scene begins with a press, a click or the Menu key, and has its ending after its last step.
table Input | ending: Str {
  stroke    | "Letting go"
  clicks    | "A click"
  keys      | "Enter"
}

type Step = go(F64, F64) | wait | click | key(MenuKey)

data Scene {
  title: Text,
  input: Input = :stroke,
  x: F64 = 150.0,
  y: F64 = 210.0,
  steps: List<Step>,
}

const scenes: List<Scene> = [
  Scene { title: "A beginner waits for the ring", steps: [:wait, :go(60.0, 10.0)] },
  Scene {
    title: "and pauses on Edit to open it",
    steps: [:wait, :go(90.0, 0.0), :wait, :go(-8.0, -60.0)],
  },
  Scene { title: "An expert draws the same path", steps: [:go(90.0, 0.0), :go(-8.0, -60.0)] },
  Scene { title: "Halfway between Copy and Cut", steps: [:go(90.0, 0.0), :go(41.0, -99.0)] },
  Scene {
    title: "A ring slides out of the corner",
    x: 370.0,
    y: 370.0,
    steps: [:wait, :go(-40.0, -40.0)],
  },
  Scene { title: "Back to the center", steps: [:wait, :go(-10.0, -55.0), :go(18.0, 50.0)] },
  Scene {
    title: "A click in the corner leaves a ring open",
    input: :clicks,
    x: 370.0,
    y: 370.0,
    steps: [:go(-90.0, -145.0)],
  },
  Scene {
    title: "A click on Edit opens its ring there",
    input: :clicks,
    steps: [:go(90.0, 0.0), :click, :go(0.0, 55.0)],
  },
  Scene {
    title: "The Menu key, South, Enter and Next",
    input: :keys,
    x: 200.0,
    y: 180.0,
    steps: [:key(:toward(:south)), :key(:enter), :key(:next)],
  },
]

const side = 400.0

fn screen() -> Screen { Screen(0.0, 0.0, side, side) }

// Returns the last thing that was shown, and how the scene ended. A real program would make these
// calls from its pointer and key events, and its frame loop.
fn play(scene: Scene) -> (View, Outcome) {
  var menu = editor_menu(Options { stays_open: scene.input == :clicks })
  var last = Sample(scene.x, scene.y, 0s)
  match scene.input {
    :stroke => menu.press(last, screen())
    :clicks => _ = click(edit menu, last)
    :keys => menu.open_at(scene.x, scene.y, screen())
  }

  for step in scene.steps {
    match step {
      :go(dx, dy) => for _ in 0..10 {
        last = Sample(last.at.x + dx / 10.0, last.at.y + dy / 10.0, last.time + 8ms)
        menu.move_to(last)
      }
      :wait => {
        last = Sample(last.at.x, last.at.y, last.time + 500ms)
        menu.tick(last.time)
      }
      :click => _ = click(edit menu, last)
      :key(key) => _ = menu.press_key(key)
    }
  }

  shown = menu.view() else panic("the menu is still open")
  match scene.input {
    :stroke => (shown, menu.release(last))
    :clicks => (shown, click(edit menu, last))
    :keys => (shown, menu.press_key(:enter))
  }
}

fn click(edit menu: Menu, sample: Sample) -> Outcome {
  menu.press(sample, screen())
  menu.release(sample)
}

fn describe(outcome: Outcome) -> Text {
  match outcome {
    :chosen(id) => "chooses {id}"
    :canceled => "chooses nothing"
    :disabled(id) => "finds {id} disabled"
    :unfinished(id) => "stops short, at {id}"
    :ambiguous(a, b) => "is refused: {a} or {b}?"
    :missed => "fits no item"
    :pending => "leaves it open"
  }
}

// Each ring covers those before it, and all but the last are faded.
fn draw_open(shown: View) -> List<Html> {
  var shapes = List<Html>()
  for ring in shown.rings {
    wedges = ring.wedges.map(wedge => draw_wedge(ring, wedge, shown.highlighted == wedge))
    shapes.push("""
      <g opacity="{if ring.opened is none { 1.0 } else { 0.3 }}">
        {draw_circle(ring.center, ring.outer_radius)}
        {wedges}
        {draw_circle(ring.center, ring.inner_radius)}
      </g>
      """)
  }

  shapes
}

// The last ring is drawn in full. The earlier ones are just their centers, which are the way back.
fn draw_gesture(shown: View) -> List<Html> {
  var shapes = List<Html>()
  if shown.rings.last() is some(ring) {
    for wedge in ring.wedges {
      shapes.push(draw_wedge(ring, wedge, shown.highlighted == wedge))
    }
  }

  for ring in shown.rings { shapes.push(draw_circle(ring.center, ring.inner_radius)) }

  trail = shown.trail.map(point => pair(point)).join(" ")
  shapes.push("""
    <polyline points="{trail}" fill="none" stroke="#f2a020" stroke-width="4"/>
    <circle cx="{shown.pointer.x}" cy="{shown.pointer.y}" r="6" fill="#f2a020"/>
    """)

  shapes
}

fn draw_circle(center: Point, radius: F64) -> Html {
  """
    <circle cx="{center.x}" cy="{center.y}" r="{radius}" fill="white" stroke="#2b313a"/>
    """
}

fn draw_wedge(ring: Ring, wedge: Wedge, is_highlighted: Bool) -> Html {
  color = if not wedge.is_enabled {
    "#9ba0a8"
  } else if is_highlighted {
    "#1f6fe0"
  } else {
    "#2b313a"
  }

  label = if wedge.is_submenu { "{wedge.label}..." } else { wedge.label }
  (from, to, radius) = (rim(ring, wedge.from), rim(ring, wedge.to), ring.outer_radius)
  outline = "M {pair(ring.center)} L {pair(from)} A {radius} {radius} 0 0 1 {pair(to)} Z"
  """
    <path d="{outline}" fill="{color}"/>
    <text x="{wedge.label_at.x}" y="{wedge.label_at.y + 5.0}" fill="white">{label}</text>
    """
}

fn rim(ring: Ring, degrees: F64) -> Point {
  radians = degrees.to_radians()
  ring.center + Point { x: radians.sin(), y: -radians.cos() } * ring.outer_radius
}

fn pair(point: Point) -> Text { "{point.x.to_fixed(1)},{point.y.to_fixed(1)}" }

fn storyboard() -> Html {
  var panels = List<Html>()
  for at, scene in scenes {
    (shown, outcome) = play(scene)
    panels.push("""
      <g transform="translate({at % 3 * 410 + 10} {at / 3 * 410 + 10})">
        <rect width="{side}" height="{side}" fill="#efede6"/>
        <text x="200" y="24" font-weight="bold">{scene.title}</text>
        <text x="200" y="46">{scene.input.ending} {describe(outcome)}</text>
        {if shown.is_staying_open { draw_open(shown) } else { draw_gesture(shown) }}
      </g>
      """)
  }

  """
    <svg xmlns="http://www.w3.org/2000/svg" width="1240" height="1240">
      <g font-family="sans-serif" font-size="14" text-anchor="middle">{panels}</g>
    </svg>
    """
}

fn main() { Console.print(storyboard().text()) }
