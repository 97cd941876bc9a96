// A driver for a welding head that stands beside a turning tank.

pub module

import ./src/settings

pub type SettingsError = settings.SettingsError

pub type Millivolts = settings.Millivolts

pub type Milliseconds = settings.Milliseconds

pub type GasFlow = settings.GasFlow

pub type Hertz = settings.Hertz

pub type Settings = settings.Settings
