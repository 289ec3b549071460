// The state of the interface, and what the technician can do to it.
import ./roller { Roller }

pub type App { pub readonly roller: Roller = Roller {} }

pub fn App.new() -> App { App {} }
