// All that the page shows. Nothing here is on the GPU, so the world goes on if that's lost.
import ./map/globe { View }

// `seconds` is the time that the page has been open, for the waves and the clouds.
pub type World { pub view: View = View {}, pub readonly seconds: F64 = 0.0 }

pub fn World.new() -> World { World {} }

pub fn World.step(edit self, seconds: F64) { @seconds += seconds }
