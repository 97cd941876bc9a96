// Decides which voltage samples can be trusted, and when the arc has been lost.

import ./on_delay { OnDelay }
import ./settings { Millivolts, Settings }

pub type ArcState = steady(Millivolts) | disturbed | lost(Disturbance)
pub type Disturbance = short_circuit | open_circuit

pub type ArcMonitor {
  pub readonly recovery: OnDelay,
  pub readonly ride_through: OnDelay,
  last_disturbance: Disturbance = :open_circuit,
}

pub fn ArcMonitor.new(settings: Settings) -> ArcMonitor {
  ArcMonitor {
    recovery: OnDelay.new(settings.periods(settings.recovery_ms)),
    ride_through: OnDelay.new(settings.periods(settings.ride_through_ms)),
  }
}

pub fn ArcMonitor.observe(edit self, arc_mv: i32, settings: Settings) -> ArcState {
  is_burning = settings.short_mv < arc_mv < settings.open_mv
  if not is_burning {
    @last_disturbance = if arc_mv <= settings.short_mv { :short_circuit } else { :open_circuit }
  }

  // Recovery counts as trouble, so that an arc which keeps flickering is lost too.
  is_steady = @recovery.has_held(is_burning)
  if @ride_through.has_held(not is_steady) { return :lost(@last_disturbance) }
  if is_steady { :steady(Millivolts(arc_mv)) } else { :disturbed }
}
