// The plantation's cableway, and its rules. Nothing here waits or reads the clock.
import server/store

pub type Yard { pub readonly hour: Size = 0 }

pub Yard is store.Row

pub fn Yard.new() -> Yard { Yard {} }

pub fn Yard.pass_hour(edit self) { @hour += 1 }
