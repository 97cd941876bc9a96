// What the end of a swing does: it may steer the torch, add to the record, or end the pass.

part of welder

fn Welder.end_swing(edit self, swing: Swing, position: Position) fails Fault {
  proved require @phase is :welding
  spec is_sound = (steering.is_good_swing(swing, old @settings)
      or steering.is_at_fill_height(swing, old @settings))
    and position - old @pass.swing_start <= old @settings.max_steps_per_swing
    and not (old @settings).is_too_slow(position - old @pass.swing_start)

  // Only a good or a blind swing adds to the record, and the bead starts afresh after a bad one, so
  // that no later swing can add its steps either.
  claim every at: Int {
    if @record.is_good_at(at) and not (old @record).is_good_at(at) {
      is_sound and (old self).bead_start() <= at and (at < position or (old self).is_bridging(at))
    }
  }

  claim if succeeds and @phase is :welding {
    position < @bead_start() or is_sound and @bead_start() >= (old self).bead_start()
  }

  claim if (old self).has_short_bridge() {
    @kept_blind_rules(old self, (old self).trail(), swing, position)
  }

  claim if succeeds and @phase is :welding {
    @trail() == (old self).trail().after(swing, position, @settings) and @has_short_bridge()
  }

  claim if not (old @record).is_interrupted() { @kept_lift_rules(old self) }

  start = replace(edit @pass.swing_start, position)
  crossed = @pass.bridge.take()
  match @pass.judge_swing(swing, position - start, @settings) {
    :good(profile) => @accept_swing(profile, crossed, start, position)
    :on_fill(profile) | :on_edge(profile) =>
      @hold_line(extended(crossed, start, position, @measure(profile)))
    :bad(profile, flaw) => {
      @steer(profile)
      @reject_swing(flaw, position)
    }
    :unreadable => @reject_swing(:unsteady_arc, position)
  }
}

// Records a good swing, along with the bridge that it ends if there is one.
fn Welder.accept_swing(
  edit self,
  profile: Profile,
  crossed: Bridge?,
  start: Position,
  end: Position,
) fails Fault {
  proved require @phase is :welding

  // The record gets the center that the swing was welded about, so this comes before the steering.
  measured = @measure(profile)

  // The good swing that ends a bridge may still have been partly on the fill, so it doesn't steer.
  if crossed is none { @steer(profile) }

  is_recorded = (crossed is not some(bridge) or @record_bridge(bridge))
    and @record.add_good_weld(start, end, measured)
  if not is_recorded {
    @interrupt(:missed_overlap)
  } else if @is_bead_done() and end >= @good_from() {
    @enter(:burning_back)
  }
}

// A pass may begin with some bad swings, while the torch finds the seam.
fn Welder.reject_swing(edit self, flaw: Interruption, position: Position) {
  proved require @phase is :welding

  if @record.latest_pass().good is not none or position >= @good_from() { @interrupt(flaw) }
}

fn Welder.steer(edit self, profile: Profile) fails Fault {
  @center = steering.steer(@center, profile, @settings)
}

// What the record's sectors keep of a swing.
fn Welder.measure(self, profile: Profile) -> Sector {
  mean_mv = profile.mean() / fine_per_mv
  Sector { low_mv: mean_mv, high_mv: mean_mv, center: @center }
}

fn Welder.is_bead_done(self) -> Bool {
  @record.covered is some(covered) and @is_whole_bead(covered)
}

// Whether this much good weld closes the seam, and runs over every earlier pass's crater.
fn Welder.is_whole_bead(self, good: Interval) -> Bool {
  if @pass.crater_to_cover is some(crater) and crater >= good.to { return false }
  good.closes(@settings.steps_per_turn, @settings.overlap_steps)
}
