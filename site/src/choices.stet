// The tool, Slopes and Pause. They're no part of a moon, so they stay when one is brought back.
import ./hand { Tool }

pub var tool = Tool.scoop
pub var shows_slopes = false
pub var is_paused = false

pub fn set_tool(chosen: Tool) { @tool = chosen }
pub fn toggle_slopes() { @shows_slopes = not @shows_slopes }
pub fn toggle_pause() { @is_paused = not @is_paused }
pub fn end_pause() { @is_paused = false }
