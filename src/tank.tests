// A tank as the releases before broods had numbers saved it, and as this one reads it.
pub fn old_tank(entries: [Entry], has_stopped: Bool, resumed_by: [Report]) -> Tank {
  Tank.upgrade(TankV1 { arrivals: entries, has_stopped, resumed_by })
}
