// Plays a whole gesture, for the laws in this folder. A law is a function that makes the calls that
// a program would, and claims what comes of them. It's only here for its proof.

part of markingmenu

import ../src/stroke { Leg, Stroke }

// What can happen between a press and its release.
type Step = move(Sample) | tick(Duration) | warp(Sample) | set_enabled(Text, Bool)

// What the hand has done, which is the pointer's path without its warps. It's given no times.
type Hand { path: Stroke, warp: Point }

fn Hand.new(start: Point, dead_zone: F64) -> Hand {
  Hand { path: Stroke(start, dead_zone), warp: Point { x: 0.0, y: 0.0 } }
}

fn Hand.path_to(take self, at: Point) -> Stroke { @path.extended(at - @warp) }

fn Hand.follow(edit self, step: Step) {
  match step {
    :move(sample) => @path.extend(sample.at - @warp)
    :warp(sample) => {
      @warp = sample.at - @path.tip
      @path.extend(sample.at - @warp)
    }
    :tick(_) | :set_enabled(_, _) => {}
  }
}

spec fn Menu.is_following(self, hand: Hand) -> Bool {
  @state is :drawing(active)
    and active.root() == 0
    and gesture.are_in_step(active.stroke, hand.path)
    and (identical(active.whole_stroke(), hand.path) or active.has_gone_back_to_press())
    and identical(active.warp, hand.warp)
}

spec fn enables(step: Step, id: Str) -> Bool { step is :set_enabled(named, true) and named == id }

fn Menu.play(edit self, step: Step) {
  claim identical((@layout, @options), (old @layout, old @options))
  claim every id: Text {
    if (old @disabled).has(id) and not enables(step, id) { @disabled.has(id) }
  }

  match step {
    :move(sample) => @move_to(sample)
    :tick(now) => @tick(now)
    :warp(sample) => @warp_to(sample)
    :set_enabled(id, is_enabled) => @set_enabled(id, is_enabled) catch _ {}
  }
}

fn Menu.play_with(edit self, edit hand: Hand, step: Step) {
  proved require @is_following(hand)
  claim @is_following(hand)

  @play(step)
  hand.follow(step)
  prove @state is :drawing(active) and active.root() == 0 and identical(active.warp, hand.warp)
  prove @state is :drawing(active) and gesture.are_in_step(active.stroke, hand.path)
}

// Plays a gesture up to its release, and returns what the hand did.
fn Menu.play_from(edit self, screen: Screen, first: Sample, steps: [Step]) -> Hand {
  proved require @state is not :open(_)
  claim @is_following(result) and identical((@layout, @options), (old @layout, old @options))
  spec is_repeat = (old self).is_repeat(first)
  claim @state is :drawing(active)
    and identical((active.screen, active.is_repeat), (screen, is_repeat))
  claim identical((result.path.start, result.path.dead_zone), (first.at, old @options.dead_zone))
  claim every id: Text {
    if (old @disabled).has(id) and every step in steps { not enables(step, id) } {
      @disabled.has(id)
    }
  }

  var hand = Hand(first.at, @options.dead_zone)
  @press(first, screen)
  for at, step in steps {
    invariant every id: Text {
      if (old @disabled).has(id) and every done in 0..at { not enables(steps[done], id) } {
        @disabled.has(id)
      }
    }

    // Each step leaves the same gesture following the same hand.
    invariant @is_following(hand) and identical((@layout, @options), (old @layout, old @options))
    invariant @state is :drawing(active)
      and identical((active.screen, active.is_repeat), (screen, is_repeat))

    @play_with(edit hand, step)
  }

  hand
}
