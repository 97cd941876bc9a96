// What an interruption does: it lifts the torch, and the tank backs up for the next pass.

part of welder

fn Welder.interrupt(edit self, interruption: Interruption) {
  proved require @phase.arc is not :off

  @record.interrupt_pass(interruption)
  if @record.has_room() { @enter(:cooling) } else { @give_up(:out_of_restarts(interruption)) }
  if @settings.lift_um > 0 {
    @is_lifted = true
    @lowering = OnDelay.new(@settings.periods(@settings.lower_ms))
  }
}

fn Welder.purge_again(edit self) {
  proved require @phase is :cooling | :backing_up

  @is_lifted = false
  @enter(:purging)
}

// Where the weld has to be good from: the end of what's good so far, or at first one overlap past
// the first strike.
fn Welder.good_from(self) -> Int {
  proved require @record.passes().size > 0

  if @record.covered is some(covered) { return covered.to }
  @record.passes()[0].struck_at + @settings.overlap_steps
}

fn Welder.restart_at(self) -> Int {
  proved require @record.passes().size > 0

  @good_from() - @settings.overlap_steps
}
