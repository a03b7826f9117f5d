// A tiny queue that merges tile and palette writes into cheap bursts, and fits them into the pause
// between frames.

pub module

import ./src/commands
import ./src/video

pub const columns = video.columns
pub const tile_rows = video.tile_rows
pub const palette_size = video.palette_size
pub const palette_start = video.palette_start
pub const memory_size = video.memory_size
pub const capacity = commands.capacity

pub type Column = video.Column
pub type Row = video.Row
pub type PaletteSlot = video.PaletteSlot
pub type Address = video.Address
pub type Memory = video.Memory
pub type Write = video.Write
pub type Kind = commands.Kind
pub type Cost = commands.Cost
pub type Costs = commands.Costs
pub type Command = commands.Command
pub type CommandList = commands.CommandList
pub type CommandReader = commands.CommandReader
